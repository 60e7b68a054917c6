// Helpers for the tests of recalls.
import json { Json }
import server/scenarios { Reply, TestClient }
import ./lab/statuses { Counts }
import ./scenes {
  Admitted, Bench, Job, Lab, admit, contributing, expect_refusal, manager, of_customer,
  record_check,
}

// The Bench, with two more certificates on B: Bolt's Y of 0.13, and Acme's Z of 1.201041215. Cole
// has none.
pub data Works {
  bench: Bench,
  acme: Admitted,
  bolt: Admitted,
  cole: Admitted,
  y: Text,
  z: Text,
  y_job: Job,
}

pub fn Works.new() -> Works {
  bench = Bench()
  Lab { tom, acme } = bench.lab
  (bolt, cole) = (admit("bolt", "customer"), admit("cole", "customer"))
  y_job = Job { ..bench.x_job, subject: of_customer(bolt.id) }
  y = y_job.send(tom).text_at("id")
  z = Job { ..bench.x_job, contributions: contributing(1.2) }.send(tom).text_at("id")
  Works { bench, acme, bolt, cole, y, z, y_job }
}

// Standard A fails a check. Returns the recall's id.
pub fn Works.fail_a(self) -> Text { record_check(@bench.a, "failed").text_at("id") }

pub fn counts(
  open: Int = 0,
  cleared: Int = 0,
  replaced: Int = 0,
  acknowledged: Int = 0,
  outstanding: Int = 0,
) -> Counts {
  Counts { open, cleared, replaced, acknowledged, outstanding }
}

pub fn counts_of(recall: Str, reader: TestClient = manager()) -> Counts {
  json.decode_strict<Counts>(reader.get("/recalls/{recall}").json_at("counts"))
}

pub fn is_closed(recall: Str, reader: TestClient = manager()) -> Bool {
  json.decode<Bool>(reader.get("/recalls/{recall}").json_at("is_closed"))
}

// The ids on the first page of a list.
pub fn ids_at(path: Str, reader: TestClient = manager()) -> List<Text> {
  page = reader.get(path)
  List.filled_by(page.int_at("items.size"), at => page.text_at("items.{at}.id"))
}

// The body of a bulk review.
pub data Verdict {
  decision: Text,
  expected: Int,
  reason: Text = "The drift was measured.",
  subject: Text? = none,
  min_uncertainty: Text? = none,
  unit: Text? = none,
}

pub Verdict is Json { expected as "expect" }

pub fn Verdict.send(self, recall: Str, by: TestClient = manager(), query: Str = "") -> Reply {
  by.post("/recalls/{recall}/reviews{query}", json.encode(self))
}

pub fn review_in_bulk(recall: Str, decision: Str, expected: Int) -> Reply {
  Verdict { decision, expected }.send(recall)
}

data Acknowledging { subject: Text?, note: Text?, expected: Int }
Acknowledging is Json { expected as "expect" }

pub fn acknowledge_for(
  recall: Str,
  subject: Str?,
  note: Str?,
  expected: Int,
  by: TestClient = manager(),
  query: Str = "",
) -> Reply {
  body = json.encode(Acknowledging { subject, note, expected })
  by.post("/recalls/{recall}/acknowledgements{query}", body)
}

pub fn acknowledge_own(recall: Str, customer: TestClient, expected: Int, query: Str = "") -> Reply {
  acknowledge_for(recall, none, none, expected, customer, query)
}

pub fn expect_changed(reply: Reply, count: Int) {
  expect reply.status() == 201 and reply.int_at("count") == count
}

pub fn expect_count_differs(reply: Reply, count: Int) {
  expect_refusal(reply, 409, "count_differs")
  expect reply.int_at("count") == count
}
