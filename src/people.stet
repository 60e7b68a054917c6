// The routes for technicians, customers and their tokens.
import codec
import json { Json }
import server/auth
import server/http { Created, Reply, Request, Response, Staff }
import server/verbs { Verbs }
import ./lab/records { Name, Person, Role }
import ./lab/register
import ./lab/state { database }
import ./paging { Listing, Paging, listing }

pub fn add_routes(edit router: http.Router<Text>) {
  router.read("GET /people", list)
  router.write("POST /people", add)
  router.write("POST /people/:id/token", replace_token)
  router.write("DELETE /people/:id/token", revoke_token)
}

data PersonView is Json { id: Text, name: Text, role: Role, has_token: Bool }

fn view(id: Str, person: Person) -> PersonView {
  PersonView { id, name: person.name, role: person.role, has_token: person.token_hash is not none }
}

fn list(caller: Staff<Text>, request: Request, paging: Paging) -> Listing<PersonView> {
  database.read(request, state => listing(register.people(state, caller, paging), view))
}

type GivenRole = Role where it is not :manager, "must be technician or customer"
data NewPerson is Json { name: Name, role: GivenRole }

// The token is shown once, and only its hash is kept.
fn add(caller: Staff<Text>, request: Request, new: NewPerson) -> Response {
  token = auth.new_token()
  person = Person { name: new.name, role: new.role, token_hash: codec.hex(token.hash) }
  response = database.write(request, caller, (state, tx) => {
    id = register.add_person(edit state, edit tx, person)
    Created(view(id, person)).respond()
  })

  response.with_token("token", token)
}

fn replace_token(caller: Staff<Text>, request: Request, id: Str) -> Response {
  token = auth.new_token()
  response = database.write(request, caller, (state, tx) => {
    register.set_token(edit state, tx, id, codec.hex(token.hash))
    http.json(201, json.object().put("id", id).finish())
  })

  response.with_token("token", token)
}

fn revoke_token(caller: Staff<Text>, request: Request, id: Str) -> Response {
  database.write(request, caller, (state, tx) => {
    register.set_token(edit state, tx, id, none)
    http.empty(204)
  })
}
