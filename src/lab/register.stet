// The register of the lab's people.
import error
import server/http { Staff }
import server/saved_state { Tx }
import server/store { Page }
import ../paging { Paging }
import ./access
import ./records { Person }
import ./state { State }

// Returns the new person's id.
pub fn add_person(edit state: State, edit tx: Tx, take person: Person) -> Text {
  access.permit(tx.role, :admit_people)
  id = tx.new_id()
  state.people.insert(id, person)
  id
}

// Ends the person's old token, if they had one. They stay in the register even with no token,
// since certificates name them.
pub fn set_token(edit state: State, tx: Tx, id: Str, token_hash: Text?) {
  access.permit(tx.role, :admit_people)
  if not state.people.update(id, person => person.token_hash = token_hash) {
    fail error.not_found()
  }
}

pub fn people(state: State, _reader: Staff<Text>, paging: Paging) -> Page<(Text, Person)> {
  state.people.all().page<(Text, Person)>(paging.from, paging.limit, (id, person) => (id, person))
}
