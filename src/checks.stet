// The routes for checks of standards.
import json { Json }
import server/http { Created, Reply, Request, Response, Staff }
import server/verbs { Verbs }
import ./lab/checking
import ./lab/records { Check, Note, Outcome }
import ./lab/state { database }
import ./paging { Listing, Paging, listing }

// A failure may flag all of the lab's work, so the routes that raise or go through its flags get
// far more time and memory than others.
pub const failure_limits: http.Options = http.Options {
  cpu: 60s,
  time_limit: 120s,
  memory: 8 << 30,
}

pub fn add_routes(edit router: http.Router<Text>) {
  router.read("GET /standards/:id/checks", list)
  router.with(failure_limits, group => group.write("POST /standards/:id/checks", record))
}

data CheckView {
  id: Text,
  standard: Text,
  outcome: Outcome,
  note: Text,
  checked_at: Moment,
  checked_by: Text,
  certificates_flagged: Int,
  withdraws: Text?,
}

CheckView is Json { writes_null = true }

fn view(id: Str, check: Check) -> CheckView {
  Check { standard, outcome, note, checked_at, checked_by, certificates_flagged, withdraws } = check
  CheckView { id, standard, outcome, note, checked_at, checked_by, certificates_flagged, withdraws }
}

fn list(caller: Staff<Text>, request: Request, id: Str, paging: Paging) -> Listing<CheckView> {
  database.read(request, state => listing(checking.history(state, caller, id, paging), view))
}

data NewCheck is Json { outcome: Outcome, note: Note?, withdraws: Text? }

fn record(caller: Staff<Text>, request: Request, id: Str, new: NewCheck) -> Response {
  database.write(request, caller, (state, tx) => {
    (check_id, check) =
      checking.record(edit state, edit tx, id, new.outcome, new.note else "", new.withdraws)
    Created(view(check_id, check)).respond()
  })
}
