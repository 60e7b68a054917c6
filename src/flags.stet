// The routes for reviewing flags.
import json { Json }
import server/http { Created, Reply, Request, Response, Staff }
import server/verbs { Verbs }
import ./lab/records { Decision, FlagKey, Justification, Subject }
import ./lab/reviewing { Unreviewed }
import ./lab/state { database }
import ./paging { Listing, Paging, listing }
import ./views

pub fn add_routes(edit router: http.Router<Text>) {
  router.read("GET /open-flags", list_open)
  router.write("POST /certificates/:id/flags/:check/review", review)
}

data OpenFlagView is Json {
  certificate: Text,
  subject: Subject,
  check: Text,
  standard: Text,
  raised_at: Moment,
}

fn view(key: FlagKey, open: Unreviewed) -> OpenFlagView {
  (certificate, check) = key
  Unreviewed { flag, subject } = open
  OpenFlagView { certificate, subject, check, standard: flag.standard, raised_at: flag.raised_at }
}

fn list_open(caller: Staff<Text>, request: Request, paging: Paging) -> Listing<OpenFlagView> {
  database.read(request, state => listing(reviewing.open_flags(state, caller, paging), view))
}

data NewReview is Json { decision: Decision, reason: Justification }

fn review(caller: Staff<Text>, request: Request, id: Str, check: Str, new: NewReview) -> Response {
  database.write(request, caller, (state, tx) => {
    flag = reviewing.review(edit state, tx, (id, check), new.decision, new.reason)
    Created(views.flag(check, flag)).respond()
  })
}
