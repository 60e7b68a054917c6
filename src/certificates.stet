// The routes that issue and show certificates.
import json { Json }
import server/http { Created, Reply, Request, Response, SignedIn, Staff }
import server/saved_state
import server/verbs { Verbs }
import ./lab/access
import ./lab/issuing { Draft, OutsideDraft }
import ./lab/reading { Issued }
import ./lab/records { Certificate }
import ./lab/refusals { Refusal }
import ./lab/state { State, database }
import ./paging { Listing, Paging, listing }
import ./views { CertificateView }

pub fn add_routes(edit router: http.Router<Text>) {
  router.read("GET /certificates", list)
  router.read("GET /certificates/:id", show)
  router.write("POST /certificates", issue)
  router.write("POST /standards/:id/outside-certificates", add_outside)
}

data Filter is http.Query { subject: Text? }

fn list(
  caller: SignedIn<Text>,
  request: Request,
  filter: Filter,
  paging: Paging,
) -> Listing<CertificateView> {
  database.read(request, state => {
    page = reading.certificates(state, access.viewer_for(caller), filter.subject, paging)
    listing(page, views.certificate)
  })
}

fn show(caller: SignedIn<Text>, request: Request, id: Str) -> CertificateView {
  database.read(request, state => {
    views.certificate(id, reading.certificate(state, access.viewer_for(caller), id))
  })
}

fn issue(caller: Staff<Text>, request: Request, draft: Draft) -> Response {
  write_certificate(caller, request, (state, tx) => issuing.issue(edit state, edit tx, draft))
}

fn add_outside(caller: Staff<Text>, request: Request, id: Str, draft: OutsideDraft) -> Response {
  write_certificate(caller, request, (state, tx) => {
    issuing.record_outside(edit state, edit tx, id, draft)
  })
}

// Makes a change that saves a certificate, and replies with that or with why it was refused.
fn write_certificate(
  caller: Staff<Text>,
  request: Request,
  save: saved_state.Edit<State, (Text, Certificate), Refusal>,
) -> Response {
  response = database.write(request, caller, (state, tx) => {
    (id, certificate) = save(edit state, edit tx) catch Refusal(refusal) { return refuse(refusal) }
    Created(views.certificate(id, Issued { certificate })).respond()
  })

  upgrade_older_repeat(response)
}

// A repeated request gets its first reply, which an older release may have saved.
fn upgrade_older_repeat(take response: Response) -> Response {
  if not response.is_repeat or response.status != 201 { return response }
  saved = response.bytes()?.utf8() else panic("a certificate's reply is plain JSON")
  http.json(201, views.upgrade_older_reply(saved)).as_repeat()
}

data RefusalView is Json { error: Text, message: Text, about: Text? }

// It's shaped like the server's other errors, with the id of what's at fault added.
fn refuse(refusal: Refusal) -> Response {
  Refusal { reason, about } = refusal
  body = RefusalView { error: reason.name, message: reason.message, about }
  http.json(reason.status, json.encode(body))
}
