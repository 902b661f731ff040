// Tests of accounts, and of appointing them as officers.
import server/scenarios { anonymous, as_user, kill, start }
import ./scenes { announce, enter, log_in_coordinator, open_lottery, sign_up, with_server }

with scenarios

test "a name and a password can be sent as a form" {
  with_server(() => {
    for path in ["/join", "/login"] {
      entered = anonymous().post(path, "name=ann&password=a+long+phrase", :form)
      expect as_user("ann").with_login(entered).post("/logout", "").status() == 204
    }

    expect anonymous().post("/login", "name=bo&password=a+long+phrase", :form).status() == 401
  })
}

test "logging out ends just that token, for good" {
  with_server(() => {
    roster = "{open_lottery().siaya}/officers"
    (first, second) = (log_in_coordinator(), log_in_coordinator())
    expect second.post("/logout", "").status() == 204
    expect second.get(roster).status() == 401 and first.get(roster).status() == 200

    kill()
    start([])
    expect second.get(roster).status() == 401 and first.get(roster).status() == 200
  })
}

test "an email address is refused as a name, since its account could never be appointed" {
  with_server(() => {
    expect enter("/join", "otieno@example.org").status() == 400
    expect enter("/login", "otieno@example.org").status() == 401
    expect enter("/join", "otieno").status() == 200
  })
}

test "a coordinator appoints and dismisses a county's officers" {
  with_server(() => {
    (coordinator, ann) = (log_in_coordinator(), sign_up("ann"))
    lottery = announce(coordinator)
    roster = "{lottery}/counties/siaya/officers"
    expect ann.put("{roster}/ann", "").status() == 403
    expect coordinator.put("{roster}/nobody", "").status() == 404
    expect coordinator.put("{lottery}/counties/kitui/officers/ann", "").status() == 404

    expect coordinator.put("{roster}/ann", "").status() == 204
    expect coordinator.get(roster).json_at("items") == `[{"name":"ann"}]`
    expect coordinator.get("{lottery}/counties/busia/officers").int_at("items.size") == 0
    expect ann.get(roster).status() == 403 and ann.delete("{roster}/ann").status() == 403

    expect coordinator.delete("{roster}/ann").status() == 204
    expect coordinator.delete("{roster}/ann").status() == 404
    expect coordinator.get(roster).int_at("items.size") == 0
  })
}

test "whoever can sign up can be appointed and dismissed by that name" {
  with_server(() => {
    coordinator = log_in_coordinator()
    roster = "{announce(coordinator)}/counties/siaya/officers"
    for mark in " !\"#$%&'()*+,-./0:;<=>?@A[\\]^_`\{|\}~ũ＠".chars {
      for name in ["{mark}", "{mark}b", "c{mark}", "d{mark}e", "f{mark}example.org"] {
        status = enter("/join", name).status()
        if status == 400 {
          expect mark is '/' | '@' or name != name.trim() or name == "."
          continue
        }

        officer = "{roster}/{name.percent_encode()}"
        expect (name, status, coordinator.put(officer, "").status()) == (name, 200, 204)
        expect coordinator.delete(officer).status() == 204
      }
    }
  })
}
