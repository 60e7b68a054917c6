// Who may do what.
import error
import ./records { Role }

pub type Action = admit_people | add_standard

table may(role: Role, action: Action) -> Bool {
  :manager | :admit_people or :add_standard => true
  _        | _                              => false
}

// Fails with 403 unless the role that sign-in gave, as `level`, may take the action.
internal fn permit(level: Int, action: Action) {
  if not may(role_at(level), action) { fail error.forbidden(code: "not_allowed") }
}

fn role_at(level: Int) -> Role {
  claim result.level == level

  Role.all.first_where(role => role.level == level) else panic("sign-in only gives a Role's level")
}
