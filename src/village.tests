import ./samples { village_at }

fn leaders_along(steps: [Int], meters: Meters) -> List<Size> {
  find_leaders(steps.map(step => village_at(step)), meters)
}

test "villages are nearby up to exactly the distance" {
  expect leaders_along([0, 10], 1_110) == [0, 0]
  expect leaders_along([0, 10], 1_109) == [0, 1]
  expect leaders_along([0, 1, 0], 0) == [0, 1, 0]
  expect leaders_along([], 1_000).is_empty()
}

test "a village between two groups joins them" {
  expect leaders_along([0, 100, 18, 105], 1_000) == [0, 1, 2, 1]
  expect leaders_along([0, 100, 18, 105, 9], 1_000) == [0, 1, 0, 1, 0]
}

test "opposite corners of Kenya aren't nearby" {
  a = Profile { ..village_at(0).profile, latitude: -5, longitude: 33.5 }
  expect not are_nearby(a, Profile { ..a, latitude: 5.5, longitude: 42 }, 100_000)
}

fn radians(degrees: Degrees) -> F64 { (F64(degrees.units) / 1e6).to_radians() }

fn great_circle_meters(a: Profile, b: Profile) -> F64 {
  north = (radians(a.latitude - b.latitude) / 2.0).sin().powi(2)
  east = (radians(a.longitude - b.longitude) / 2.0).sin().powi(2)
  haversine = north + radians(a.latitude).cos() * radians(b.latitude).cos() * east
  2.0 * 6_371_000.0 * haversine.sqrt().asin()
}

test "distances are within half a percent of those on a globe" (a: Profile, north: i16, east: i16) {
  latitude = Latitude.of(a.latitude + Degrees.units(Int(north) * 10)) else return
  longitude = Longitude.of(a.longitude + Degrees.units(Int(east) * 10)) else return
  b = Profile { ..a, latitude, longitude }
  meters = great_circle_meters(a, b)
  expect are_nearby(a, b, (meters * 1.005).ceil().to_int() else panic("it's finite"))
  expect a == b or not are_nearby(a, b, (meters * 0.995).floor().to_int() else panic("it's finite"))
}
