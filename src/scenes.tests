// Helpers for the tests that run the real server on a simulated network, disk and clock.
import json { Json }
import server/scenarios { Reply, TestClient, as_user }
import ./lab/records { Contribution, Instrument, Name, OwnStandard, Subject }
import ./lab/uncertainty { Uncertainty }
import ./main

const manager_token = "the-quality-managers-token"

// The scene begins on 2027-03-01.
pub fn with_server(scene: fn()) {
  scenarios.run(main.main, settings: ["MANAGER_TOKENS=quinn:{manager_token}"], scene)
}

pub fn with_token(name: Str, token: Str) -> TestClient {
  as_user(name).with_header("authorization", "Bearer {token}")
}

pub fn manager() -> TestClient { with_token("quinn", manager_token) }

// Adds a field to the end of a JSON object. `value` is JSON too.
pub fn with_field(object: Str, name: Str, value: Str) -> Text {
  object.trim_suffix("}") + ",{json.quote(name)}:{value}" + `}`
}

pub data Admitted { id: Text, client: TestClient }

pub fn admit(name: Str, role: Str) -> Admitted {
  reply = manager().post("/people", json.object().put("name", name).put("role", role).finish())
  Admitted { id: reply.text_at("id"), client: with_token(name, reply.text_at("token")) }
}

// Returns the id of a new standard, which has no certificate yet.
pub fn add_standard(name: Str) -> Text {
  manager().post("/standards", json.object().put("name", name).finish()).text_at("id")
}

pub fn outside_body(
  uncertainty: Str = "3",
  valid_until: Str = "2099-01-01",
  unit: Str = "um",
) -> Text {
  json.object()
    .put("lab", "National Lab")
    .put("number", "N-1")
    .put("measurement", "10 mm + 2 um")
    .put("unit", unit)
    .put("uncertainty", uncertainty)
    .put("valid_until", valid_until)
    .finish()
}

pub fn record_outside(standard: Str, body: Str = outside_body()) -> Reply {
  manager().post("/standards/{standard}/outside-certificates", body)
}

// Returns the id of a new standard, which has an outside certificate.
pub fn certified_standard(uncertainty: Str = "3", valid_until: Str = "2099-01-01") -> Text {
  id = add_standard("reference")
  expect record_outside(id, outside_body(uncertainty, valid_until)).status() == 201
  id
}

pub fn certificate_of(standard: Str) -> Text {
  manager().get("/standards/{standard}").text_at("certificate")
}

pub fn correct_outside(standard: Str, original: Str, body: Str = outside_body()) -> Reply {
  record_outside(standard, with_field(body, "corrects", json.quote(original)))
}

pub fn of_standard(standard: Str) -> Subject { :standard(OwnStandard { standard }) }

pub fn of_customer(customer: Str, description: Name = "micrometer") -> Subject {
  :instrument(Instrument { customer, description })
}

// The body of a request for a certificate.
pub data Job is Json {
  subject: Subject,
  standards: List<Text>,
  measurement: Text = "reads 1 um high",
  unit: Text = "um",
  contributions: List<Contribution> = [Contribution { source: "repeatability", uncertainty: 4 }],
  valid_until: Text = "2099-01-01",
  corrects: Text? = none,
  measured_again: Bool? = none,
}

pub fn Job.send(self, by: TestClient) -> Reply { by.post("/certificates", json.encode(self)) }

// A technician and a customer.
pub data Lab { tom: TestClient, acme: Admitted }

pub fn Lab.new() -> Lab {
  Lab { tom: admit("tom", "technician").client, acme: admit("acme", "customer") }
}

// Tom calibrates an instrument of Acme's.
pub fn Lab.certify(self, take standards: List<Text>) -> Reply { @certify_for(@acme, standards) }

pub fn Lab.certify_for(self, customer: Admitted, take standards: List<Text>) -> Reply {
  Job { subject: of_customer(customer.id), standards }.send(@tom)
}

// Tom calibrates one of the lab's standards.
pub fn Lab.calibrate(self, standard: Str, take standards: List<Text>) -> Reply {
  Job { subject: of_standard(standard), standards }.send(@tom)
}

// Returns the id of a new standard, which Tom has calibrated against these.
pub fn Lab.standard_on(self, take standards: List<Text>) -> Text {
  id = add_standard("working standard")
  expect @calibrate(id, standards).status() == 201
  id
}

pub fn contributing(amount: Uncertainty) -> List<Contribution> {
  [Contribution { source: "repeatability", uncertainty: amount }]
}

// A short chain. Standard A has an outside certificate of 0.03, and has passed check P1. Standard B
// was then calibrated against A, giving B1 of 0.05, and Acme's certificate X of 0.13 was issued on
// B.
pub data Bench { lab: Lab, a: Text, b: Text, p1: Text, b1: Text, x: Text, b_job: Job, x_job: Job }

pub fn Bench.new() -> Bench {
  (lab, a, b) = (Lab(), certified_standard("0.03"), add_standard("working standard"))
  p1 = record_check(a, "passed").text_at("id")
  b_job = Job { subject: of_standard(b), standards: [a], contributions: contributing(0.04) }
  x_job = Job {
    subject: of_customer(lab.acme.id),
    standards: [b],
    contributions: contributing(0.12),
  }

  b1 = b_job.send(lab.tom).text_at("id")
  x = x_job.send(lab.tom).text_at("id")
  Bench { lab, a, b, p1, b1, x, b_job, x_job }
}

// Tom corrects a certificate, and doesn't say that he measured again.
pub fn Lab.amend(self, original: Str, job: Job) -> Reply {
  Job { ..job, corrects: original }.send(@tom)
}

// Tom measures again, and corrects a certificate with what he finds.
pub fn Lab.measure_again(self, original: Str, job: Job) -> Reply {
  Job { ..job, corrects: original, measured_again: true }.send(@tom)
}

pub fn expect_refusal(reply: Reply, status: Int, code: Str) {
  expect reply.status() == status and reply.text_at("error") == code
}

pub fn expect_refusal_about(reply: Reply, status: Int, code: Str, about: Str) {
  expect_refusal(reply, status, code)
  expect reply.text_at("about") == about
}

pub fn record_check(standard: Str, outcome: Str) -> Reply {
  reply =
    manager().post("/standards/{standard}/checks", json.object().put("outcome", outcome).finish())
  expect reply.status() == 201
  reply
}

pub fn withdraw(standard: Str, check: Str, outcome: Str = "failed") -> Reply {
  body = json.object().put("outcome", outcome).put("withdraws", check).finish()
  manager().post("/standards/{standard}/checks", body)
}

data OpenFlag is Json { certificate: Text, check: Text }

// The certificates that a check has just flagged, oldest first.
pub fn flagged_by(check: Reply) -> List<Text> {
  open = json.decode<List<OpenFlag>>(manager().get("/open-flags").json_at("items"))
  flagged = open.filter(it => it.check == check.text_at("id")).map(it => it.certificate)
  expect check.int_at("certificates_flagged") == flagged.size
  flagged
}

// The certificate that an earlier reply showed, as it stands now.
pub fn reread(issued: Reply) -> Reply { manager().get("/certificates/{issued.text_at("id")}") }

pub fn is_flagged(issued: Reply) -> Bool { reread(issued).json_at("is_flagged") == "true" }

pub fn review_flag(
  certificate: Str,
  check: Str,
  decision: Str,
  by: TestClient = manager(),
) -> Reply {
  body = json.object().put("decision", decision).put("reason", "The drift was measured.").finish()
  by.post("/certificates/{certificate}/flags/{check}/review", body)
}
