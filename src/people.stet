// The routes for technicians, customers and their tokens.
import codec
import json { Json }
import server/auth
import server/http { Created, Reply, Request, Response, Staff }
import server/verbs { Verbs }
import ./lab/records { Name, Person, Role }
import ./lab/register
import ./lab/state { database }

pub fn add_routes(edit router: http.Router<Text>) { router.write("POST /people", add) }

data PersonView is Json { id: Text, name: Text, role: Role, has_token: Bool }

fn view(id: Str, person: Person) -> PersonView {
  PersonView { id, name: person.name, role: person.role, has_token: person.token_hash is not none }
}

type GivenRole = Role where it is not :manager, "must be technician or customer"
data NewPerson is Json { name: Name, role: GivenRole }

// The token is shown once, and only its hash is kept.
fn add(caller: Staff<Text>, request: Request, new: NewPerson) -> Response {
  token = auth.new_token()
  person = Person { name: new.name, role: new.role, token_hash: codec.hex(token.hash) }
  response = database.write(request, caller, (state, tx) => {
    id = register.add_person(edit state, edit tx, person)
    Created(view(id, person)).respond()
  })

  response.with_token("token", token)
}
