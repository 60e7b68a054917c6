// The routes for the lab's reference standards, which only its staff can see.
import json { Json }
import server/http { Created, Reply, Request, Response, Staff }
import server/verbs { Verbs }
import ./lab/records { Name, Standard }
import ./lab/register
import ./lab/state { database }
import ./paging { Listing, Paging, listing }

pub fn add_routes(edit router: http.Router<Text>) {
  router.read("GET /standards", list)
  router.read("GET /standards/:id", show)
  router.write("POST /standards", add)
}

data StandardView {
  id: Text,
  name: Text,
  certificate: Text?,
  last_good_check: Text?,
  is_in_service: Bool,
}

StandardView is Json { writes_null = true }

fn view(id: Str, standard: Standard) -> StandardView {
  Standard { name, certificate, last_good_check, is_in_service } = standard
  StandardView { id, name, certificate, last_good_check, is_in_service }
}

fn list(caller: Staff<Text>, request: Request, paging: Paging) -> Listing<StandardView> {
  database.read(request, state => listing(register.standards(state, caller, paging), view))
}

fn show(caller: Staff<Text>, request: Request, id: Str) -> StandardView {
  database.read(request, state => view(id, register.standard(state, caller, id)))
}

data NewStandard is Json { name: Name }

fn add(caller: Staff<Text>, request: Request, new: NewStandard) -> Response {
  database.write(request, caller, (state, tx) => {
    id = register.add_standard(edit state, edit tx, new.name)
    Created(view(id, register.standard(state, caller, id))).respond()
  })
}
