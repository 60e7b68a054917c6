// The routes that issue and show certificates.
import json { Json }
import time { Date }
import server/http { Created, Reply, Request, Response, SignedIn, Staff }
import server/verbs { Verbs }
import ./lab/access
import ./lab/issuing { Draft, OutsideDraft }
import ./lab/reading { Issued }
import ./lab/records { Measurement, Name, Outside, Unit }
import ./lab/refusals { Refusal }
import ./lab/state { database }
import ./lab/uncertainty { Uncertainty }
import ./paging { Listing, Paging, listing }
import ./views { CertificateView }

pub fn add_routes(edit router: http.Router<Text>) {
  router.read("GET /certificates", list)
  router.read("GET /certificates/:id", show)
  router.write("POST /certificates", issue)
  router.write("POST /standards/:id/outside-certificates", add_outside)
}

data Filter is http.Query { subject: Text? }

fn list(
  caller: SignedIn<Text>,
  request: Request,
  filter: Filter,
  paging: Paging,
) -> Listing<CertificateView> {
  database.read(request, state => {
    page = reading.certificates(state, access.viewer_for(caller), filter.subject, paging)
    listing(page, views.certificate)
  })
}

fn show(caller: SignedIn<Text>, request: Request, id: Str) -> CertificateView {
  database.read(request, state => {
    views.certificate(id, reading.certificate(state, access.viewer_for(caller), id))
  })
}

fn issue(caller: Staff<Text>, request: Request, draft: Draft) -> Response {
  response = database.write(request, caller, (state, tx) => {
    (id, certificate) = issuing.issue(edit state, edit tx, draft) catch Refusal(refusal) {
      return refuse(refusal)
    }

    Created(views.certificate(id, Issued { certificate })).respond()
  })

  up_to_date(response)
}

data NewOutsideCertificate is Json {
  lab: Name,
  number: Name,
  measurement: Measurement,
  unit: Unit,
  uncertainty: Uncertainty,
  valid_until: Date,
  corrects: Text?,
}

fn add_outside(
  caller: Staff<Text>,
  request: Request,
  id: Str,
  new: NewOutsideCertificate,
) -> Response {
  NewOutsideCertificate { lab, number, measurement, unit, uncertainty, valid_until, corrects } = new
  draft = OutsideDraft {
    outside: Outside { lab, number },
    measurement,
    unit,
    uncertainty,
    valid_until,
    corrects,
  }

  response = database.write(request, caller, (state, tx) => {
    (certificate_id, certificate) = issuing.record_outside(
      edit state,
      edit tx,
      id,
      draft,
    ) catch Refusal(refusal) {
      return refuse(refusal)
    }

    Created(views.certificate(certificate_id, Issued { certificate })).respond()
  })

  up_to_date(response)
}

// A repeated request gets its first reply, which an older build may have saved.
fn up_to_date(take response: Response) -> Response {
  if not response.is_repeat or response.status != 201 { return response }
  saved = response.bytes()?.utf8() else panic("a certificate's reply is plain JSON")
  http.json(201, views.with_expanded_uncertainty(saved)).as_repeat()
}

data RefusalView is Json { error: Text, message: Text, about: Text? }

// It's shaped like the server's other errors, with the id of what's at fault added.
fn refuse(refusal: Refusal) -> Response {
  Refusal { reason, about } = refusal
  body = RefusalView { error: reason.name, message: reason.message, about }
  http.json(reason.status, json.encode(body))
}
