// Who may do what.
import error
import server/http { SignedIn }
import server/saved_state { Tx }
import ./records { Certificate, Role }

pub type Action =
  | admit_people
  | add_standard
  | record_outside
  | record_check
  | review_flag
  | acknowledge_for_another
  | issue

table may(role: Role, action: Action) -> Bool {
  :manager    | :admit_people            => true
  :manager    | :add_standard            => true
  :manager    | :record_outside          => true
  :manager    | :record_check            => true
  :manager    | :review_flag             => true
  :manager    | :acknowledge_for_another => true
  :technician | :issue                   => true
  _           | _                        => false
}

// Fails with 403 unless the role that sign-in gave, as `level`, may take the action.
internal fn permit(level: Int, action: Action) {
  if not may(role_at(level), action) { fail error.forbidden(code: "not_allowed") }
}

fn role_at(level: Int) -> Role {
  claim result.level == level

  Role.all.first_where(role => role.level == level) else panic("sign-in only gives a Role's level")
}

// Who is reading. Only a caller who has signed in can be made into one.
pub check Viewer { pub readonly id: Text, pub readonly role: Role }

pub fn viewer_for(caller: SignedIn<Text>) -> Viewer {
  claim result.id == caller.id and result.role.level == caller.role

  Viewer { id: caller.id, role: role_at(caller.role) }
}

// Whoever a change is made for.
internal fn writer_for(tx: Tx) -> Viewer {
  claim result.id == tx.user_id and result.role.level == tx.role

  Viewer { id: tx.user_id, role: role_at(tx.role) }
}

internal fn Viewer.may_read(self, certificate: Certificate) -> Bool {
  match @role {
    :manager | :technician => true
    :customer => certificate.subject is :instrument(instrument) and instrument.customer == @id
  }
}
