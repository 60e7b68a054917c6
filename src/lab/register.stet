// The register of the lab's people and standards. Any of its staff may read both.
import error
import server/http { Staff }
import server/saved_state { Tx }
import server/store { Page }
import ../paging { Paging }
import ./access
import ./records { Name, Person, Standard }
import ./state { State }

// Returns the new person's id.
pub fn add_person(edit state: State, edit tx: Tx, take person: Person) -> Text {
  access.permit(tx.role, :admit_people)
  id = tx.new_id()
  state.people.insert(id, person)
  id
}

// Ends the person's old token, if they had one. They stay in the register even with no token,
// since certificates name them.
pub fn set_token(edit state: State, tx: Tx, id: Str, token_hash: Text?) {
  access.permit(tx.role, :admit_people)
  if not state.people.update(id, person => person.token_hash = token_hash) {
    fail error.not_found()
  }
}

pub fn people(state: State, _reader: Staff<Text>, paging: Paging) -> Page<(Text, Person)> {
  state.people.all().page<(Text, Person)>(paging.from, paging.limit, (id, person) => (id, person))
}

// Returns the new standard's id.
pub fn add_standard(edit state: State, edit tx: Tx, name: Name) -> Text {
  access.permit(tx.role, :add_standard)
  id = tx.new_id()
  state.standards.insert(id, Standard { name })
  id
}

pub fn standard(state: State, _reader: Staff<Text>, id: Str) -> Standard {
  error.found(state.standards.get(id))
}

pub fn standards(state: State, _reader: Staff<Text>, paging: Paging) -> Page<(Text, Standard)> {
  state.standards.all().page<(Text, Standard)>(paging.from, paging.limit, (id, row) => (id, row))
}
