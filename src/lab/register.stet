// The register of the lab's people.
import server/saved_state { Tx }
import ./access
import ./records { Person }
import ./state { State }

// Returns the new person's id.
pub fn add_person(edit state: State, edit tx: Tx, take person: Person) -> Text {
  access.permit(tx.role, :admit_people)
  id = tx.new_id()
  state.people.insert(id, person)
  id
}
