// Lets whoever starts the service shut out anyone who has a coordinator's password or token.
import error
import settings
import system
import unicode
import server/members
import server/rules
import ./state { coordinator_role, database }

pub type Reset { name: system.Setting, password: settings.Secret }

// Returns none unless COORDINATOR_RESET is 1.
pub fn Reset.from_settings() -> Reset? {
  if try Env.get("COORDINATOR_RESET") != "1" { return none }
  name = settings.text("COORDINATOR_NAME")
    else fail settings.invalid("COORDINATOR_NAME", "a reset needs it")
  password = settings.secret("COORDINATOR_PASSWORD") else fail bad_password("a reset needs it")
  Reset { name, password }
}

// Sets the coordinator's password and ends their sessions, in one change.
pub fn Reset.apply(self) {
  coordinator = database.members().by_name(@name) else fail no_such_coordinator()
  if coordinator.role < coordinator_role { fail no_such_coordinator() }

  // Joining has these two rules too, and `hash_password` checks only the others.
  password = @password.expose().exact_bytes().into_text() else fail bad_password("it isn't UTF-8")
  if unicode.equals_no_case(unicode.nfc(password), unicode.nfc(coordinator.name)) {
    fail bad_password("it can't be the coordinator's name")
  }

  hash = members.hash_password(password, database) catch error.Error { status: 400, reason, .. } {
    fail bad_password(reason)
  }

  database.change(rules.no_caller(), (_, tx) => {
    members.set_password(edit tx, coordinator.id, hash, members.allowed_by_app(), database)
  })

  Log.line("reset the password of {coordinator.name}, and signed them out everywhere")
}

fn bad_password(reason: LogLine) -> settings.Invalid {
  settings.invalid("COORDINATOR_PASSWORD", reason)
}

fn no_such_coordinator() -> settings.Invalid {
  settings.invalid("COORDINATOR_NAME", "no coordinator has that name")
}
