// The routes that follow a recall from its failed check to its close.
import error
import format
import json { Json }
import server/http { Created, Later, Reply, Request, Response, SignedIn, Staff }
import server/verbs { Verbs }
import ./checks
import ./lab/access
import ./lab/acknowledging
import ./lab/finding { Filter, Threshold }
import ./lab/recalling { Affected, Recall, Recalled }
import ./lab/records { Decision, Justification, Unit }
import ./lab/reviewing { BulkReview }
import ./lab/selecting { CountDiffers, Expected }
import ./lab/state { database }
import ./lab/statuses { Counts, Status }
import ./lab/uncertainty { Uncertainty }
import ./paging { Listing, Paging, listing }
import ./views { CertificateView }

pub fn add_routes(edit router: http.Router<Text>) {
  router.with(checks.failure_limits, group => {
    group.read("GET /recalls", list)
    group.read("GET /recalls/:id", show)
    group.read("GET /recalls/:id/certificates", list_certificates)
    group.read("GET /recalls/:id/customers", list_customers)
    group.write("POST /recalls/:id/reviews", review)
    group.write("POST /recalls/:id/acknowledgements", acknowledge)
  })
}

data RecallView is Json { id: Text, standard: Text, counts: Counts, is_closed: Bool }

fn view(id: Str, recall: Recall) -> RecallView {
  Recall { standard, counts } = recall
  RecallView { id, standard, counts, is_closed: counts.is_closed() }
}

fn list(caller: SignedIn<Text>, request: Request, paging: Paging) -> Listing<RecallView> {
  database.read(request, state => {
    listing(recalling.recalls(state, access.viewer_for(caller), paging), view)
  })
}

fn show(caller: SignedIn<Text>, request: Request, id: Str) -> RecallView {
  database.read(request, state => view(id, recalling.recall(state, access.viewer_for(caller), id)))
}

// An uncertainty means nothing without its unit, so half of the pair gets 400.
fn threshold(min_uncertainty: Uncertainty?, unit: Unit?) -> Threshold? {
  if min_uncertainty is none and unit is none { return none }
  Threshold {
    uncertainty: error.check_field("min_uncertainty", min_uncertainty, "is needed with unit"),
    unit: error.check_field("unit", unit, "is needed with min_uncertainty"),
  }
}

data Search is http.Query {
  status: Status?,
  subject: Text?,
  min_uncertainty: Uncertainty?,
  unit: Unit?,
}

data RecalledView is Json { certificate: format.Flat<CertificateView>, status: Status }

fn recalled_view(id: Str, recalled: Recalled) -> RecalledView {
  Recalled { issued, status } = recalled
  RecalledView { certificate: format.Flat(views.certificate(id, issued)), status }
}

fn list_certificates(
  caller: SignedIn<Text>,
  request: Request,
  id: Str,
  search: Search,
  paging: Paging,
) -> Listing<RecalledView> {
  Search { status, subject, min_uncertainty, unit } = search
  filter = Filter { status, subject, at_least: threshold(min_uncertainty, unit) }
  database.read(request, state => {
    page = recalling.certificates(state, access.viewer_for(caller), id, filter, paging)
    listing(page, recalled_view)
  })
}

data CustomerView is Json { id: Text, name: Text, counts: Counts }

fn customer_view(id: Str, affected: Affected) -> CustomerView {
  CustomerView { id, name: affected.name, counts: affected.counts }
}

fn list_customers(
  caller: Staff<Text>,
  request: Request,
  id: Str,
  paging: Paging,
) -> Listing<CustomerView> {
  database.read(request, state => {
    listing(recalling.customers(state, caller, id, paging), customer_view)
  })
}

// Reads a request to change many flags. The list of them takes its filters in the URL, so a caller
// may well put one there, and ignoring it would change the wrong flags for good.
fn body_alone<Body: http.Input>(request: Request, body: Later<Body>) -> Body {
  if request.target().cut('?') is (_, some(query)) and not query.is_empty() {
    fail error.bad_request("This route takes no query parameters: filters go in the body.")
  }

  body.read()
}

data CountView is Json { count: Int }

// It's shaped like the server's other errors, with the true count added.
data CountDiffersView is Json { error: Text, message: Text, count: Int }

// Makes a change to many flags, and replies with how many it changed or why it changed none.
fn respond_with_count(change: fn() -> Int fails CountDiffers | error.Error) -> Response {
  count = change() catch CountDiffers(found) {
    message = "A different number of flags match, so none was changed."
    body = CountDiffersView { error: "count_differs", message, count: found.count }
    return http.json(409, json.encode(body))
  }

  Created(CountView { count }).respond()
}

data NewReviews {
  decision: Decision,
  reason: Justification,
  expected: Expected,
  subject: Text?,
  min_uncertainty: Uncertainty?,
  unit: Unit?,
}

NewReviews is Json { expected as "expect" }

fn review(caller: Staff<Text>, request: Request, id: Str, new: Later<NewReviews>) -> Response {
  NewReviews { decision, reason, expected, subject, min_uncertainty, unit } =
    body_alone(request, new)
  at_least = threshold(min_uncertainty, unit)
  bulk = BulkReview { decision, reason, subject, at_least, expected }
  database.write(request, caller, (state, tx) => {
    respond_with_count(() => reviewing.review_all(edit state, tx, id, bulk))
  })
}

// The note is any text here, so that a customer who sends one gets 403 whatever it says.
data NewAcknowledgements { expected: Expected, subject: Text?, note: Text? }
NewAcknowledgements is Json { expected as "expect" }

fn acknowledge(
  caller: SignedIn<Text>,
  request: Request,
  id: Str,
  new: Later<NewAcknowledgements>,
) -> Response {
  NewAcknowledgements { expected, subject, note } = body_alone(request, new)
  database.write(request, caller, (state, tx) => {
    respond_with_count(() => acknowledging.acknowledge(edit state, tx, id, subject, note, expected))
  })
}
