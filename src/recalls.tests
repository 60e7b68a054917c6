import json
import server/scenarios
import ./recall_scenes {
  Verdict, Works, acknowledge_own, counts, counts_of, expect_changed, ids_at, is_closed,
  review_in_bulk,
}
import ./scenes {
  Bench, Job, Lab, admit, certified_standard, manager, of_customer, record_check, record_outside,
  review_flag, with_field, with_server,
}

with scenarios

test "a failure is a recall, which a customer sees only as far as it flagged their own" {
  with_server(() => {
    works = Works()
    Works { bench, acme, cole, .. } = works
    k = works.fail_a()
    for staff in [manager(), bench.lab.tom] {
      expect ids_at("/recalls", staff) == [k]
      expect counts_of(k, staff) == counts(open: 4) and not is_closed(k, staff)
    }

    seen = acme.client.get("/recalls/{k}")
    expect seen.text_at("id") == k and seen.text_at("standard") == bench.a
    expect counts_of(k, acme.client) == counts(open: 2)
    expect acme.client.get("/recalls").json_at("items") == "[{seen.body}]"

    expect ids_at("/recalls", cole.client).is_empty()
    for path in ["", "/certificates"] {
      hidden = cole.client.get("/recalls/{k}{path}")
      expect hidden.status() == 404
      expect hidden.body == cole.client.get("/recalls/unknown{path}").body
    }
  })
}

test "a pass is no recall, and nor is a failure that flagged nothing" {
  with_server(() => {
    works = Works()
    k = works.fail_a()
    harmless = record_check(certified_standard(), "failed").text_at("id")
    for reader in [manager(), works.bench.lab.tom, works.acme.client] {
      expect ids_at("/recalls", reader) == [k]
      for id in [works.bench.p1, harmless] {
        for path in ["", "/certificates"] {
          expect reader.get("/recalls/{id}{path}").status() == 404
        }
      }
    }
  })
}

test "an upheld flag is outstanding until its certificate is corrected or its standard renewed" {
  with_server(() => {
    Bench { lab, a, b, b1, x, x_job, .. } = Bench()
    k = record_check(a, "failed").text_at("id")
    expect review_flag(x, k, "upheld").status() == 201
    expect counts_of(k) == counts(open: 1, outstanding: 1)

    // B1 is no longer B's certificate, but its flag still needs a review.
    expect record_outside(b).status() == 201
    expect counts_of(k) == counts(open: 1, outstanding: 1) and not is_closed(k, lab.acme.client)
    expect lab.measure_again(x, x_job).status() == 201
    expect counts_of(k) == counts(open: 1, replaced: 1)
    expect is_closed(k, lab.acme.client) and not is_closed(k)

    expect review_flag(b1, k, "upheld").status() == 201
    expect counts_of(k) == counts(replaced: 2) and is_closed(k)
  })
}

test "a recall lists its certificates as usual, with their statuses, and a customer's own for them" {
  with_server(() => {
    works = Works()
    Works { bench, acme, bolt, y, z, .. } = works
    k = works.fail_a()
    path = "/recalls/{k}/certificates"
    expect ids_at(path) == [bench.b1, bench.x, y, z]
    expect ids_at(path, acme.client) == [bench.x, z]
    expect ids_at("{path}?subject={bolt.id}", acme.client).is_empty()

    expect review_flag(bench.x, k, "upheld").status() == 201
    usual = acme.client.get("/certificates/{bench.x}").body
    expect acme.client.get(path).json_at("items.0") == with_field(usual, "status", `"outstanding"`)
  })
}

test "a recall's filters combine, and an uncertainty needs its unit" {
  with_server(() => {
    works = Works()
    Works { bench, bolt, y, z, .. } = works
    k = works.fail_a()
    path = "/recalls/{k}/certificates"
    expect ids_at("{path}?min_uncertainty=0.13&unit=um") == [bench.x, y, z]
    expect ids_at("{path}?min_uncertainty=0.13&unit=um&subject={bolt.id}") == [y]
    expect ids_at("{path}?min_uncertainty=0.130000001&unit=um") == [z]
    expect ids_at("{path}?min_uncertainty=0.13&unit=mm").is_empty()
    expect ids_at("{path}?subject={bench.b}") == [bench.b1]
    for query in [
      "min_uncertainty=0.13", "unit=um", "min_uncertainty=-1&unit=um", "status=upheld",
    ] {
      expect manager().get("{path}?{query}").status() == 400
    }

    expect review_flag(y, k, "cleared").status() == 201
    expect ids_at("{path}?status=cleared") == [y]
    expect ids_at("{path}?status=open&min_uncertainty=0.13&unit=um") == [bench.x, z]
  })
}

test "staff see whom a recall affects, in the order that the customers were added" {
  with_server(() => {
    works = Works()
    Works { bench, acme, bolt, .. } = works
    k = works.fail_a()
    path = "/recalls/{k}/customers"
    for staff in [manager(), bench.lab.tom] { expect ids_at(path, staff) == [acme.id, bolt.id] }

    listed = manager().get(path)
    expect listed.text_at("items.1.name") == "bolt"
    expect listed.json_at("items.0.counts") == json.encode(counts(open: 2))
    expect listed.json_at("items.1.counts") == json.encode(counts(open: 1))

    expect acme.client.get(path).status() == 403
    for id in [bench.p1[..], "unknown"] {
      expect manager().get("/recalls/{id}/customers").status() == 404
    }
  })
}

fn expect_query_refused(reply: scenarios.Reply) {
  expect reply.status() == 400 and reply.text_at("message").contains("filters go in the body")
}

test "a bulk review with a filter in its URL clears nobody's flag" {
  with_server(() => {
    (lab, bolt, a) = (Lab(), admit("bolt", "customer"), certified_standard("0.03"))
    _ = lab.certify([a])
    of_bolt = lab.certify_for(bolt, [a]).text_at("id")
    k = record_check(a, "failed").text_at("id")
    for query in [
      "?subject={lab.acme.id}",
      "?min_uncertainty=1&unit=um",
      "?subjet=x",
      "?subject=",
    ] {
      for expected in [2, 1] {
        reply = Verdict { decision: "cleared", expected }.send(k, query: query)
        expect counts_of(k) == counts(open: 2)
        expect_query_refused(reply)
      }
    }

    expect_changed(Verdict { decision: "cleared", expected: 1, subject: lab.acme.id }.send(k), 1)
    expect ids_at("/recalls/{k}/certificates?status=open") == [of_bolt]
  })
}

test "an acknowledgement with a filter in its URL is refused, whatever the recall" {
  with_server(() => {
    (lab, bolt, a) = (Lab(), admit("bolt", "customer").client, certified_standard("0.03"))
    x = lab.certify([a]).text_at("id")
    k = record_check(a, "failed").text_at("id")
    expect review_flag(x, k, "upheld").status() == 201

    query = "?min_uncertainty=1&unit=um"
    refused = acknowledge_own(k, lab.acme.client, 1, query)
    expect counts_of(k) == counts(outstanding: 1)
    expect_query_refused(refused)
    for recall in [k[..], "unknown"] {
      reply = acknowledge_own(recall, bolt, 1, query)
      expect reply.status() == 400 and reply.body == refused.body
    }

    expect_changed(acknowledge_own(k, lab.acme.client, 1), 1)
  })
}

test "a list or a single review ignores a query parameter that it doesn't know" {
  with_server(() => {
    works = Works()
    k = works.fail_a()
    expect ids_at("/recalls/{k}/certificates?stat=cleared").size == 4
    path = "/certificates/{works.y}/flags/{k}/review?subjet=x"
    expect manager().post(path, `{"decision":"cleared","reason":"Fine."}`).status() == 201
  })
}

// A request that would change both of Acme's flags in a recall.
data BulkChange { recall: Text, by: scenarios.TestClient, route: Text, fields: Text }

fn each_bulk_change() -> BulkChange {
  works = Works()
  recall = works.fail_a()
  for id in [works.bench.b1, works.y] { expect review_flag(id, recall, "cleared").status() == 201 }
  (by, route, fields) = each(
    (manager(), "reviews", Text(`"decision":"cleared","reason":"Fine.",`)),
    (manager(), "acknowledgements", `"subject":"` + works.acme.id + `","note":"Told.",`),
    (works.acme.client, "acknowledgements", Text("")),
  )

  if route == "acknowledgements" { expect_changed(review_in_bulk(recall, "upheld", 2), 2) }
  BulkChange { recall, by, route, fields }
}

fn BulkChange.send(self, query: Str = "", more_fields: Str = "") -> scenarios.Reply {
  @by.post("/recalls/{@recall}/{@route}{query}", `{` + more_fields + @fields + `"expect":2}`)
}

test "a filter that fits no flag lets no flag change, whether it's in the URL or the body" {
  with_server(() => {
    change = each_bulk_change()
    before = counts_of(change.recall)
    for (query, fields) in [
      ("?subject=nobody", `"subject":"nobody",`),
      ("?subject=nobody&subject=", `"subject":"nobody","subject":null,`),
      ("?min_uncertainty=9&unit=um", `"min_uncertainty":9,"unit":"um",`),
      ("?min_uncertainty=9", `"min_uncertainty":9,`),
      ("?unit=mm", `"unit":"mm",`),
      ("?status=replaced", `"status":"replaced",`),
    ] {
      for reply in [change.send(query), change.send(more_fields: fields)] {
        expect reply.status() != 201 and counts_of(change.recall) == before
      }
    }

    expect_changed(change.send(), 2)
  })
}

test "a change to many flags refuses any query parameter" (name: Text, value: Text?) {
  with_server(() => {
    change = each_bulk_change()
    parameter = name.percent_encode() + (value.map(it => "={it.percent_encode()}") else "")
    if not parameter.is_empty() { expect_query_refused(change.send("?{parameter}")) }

    // The flags are still there to change, and a bare `?` has no parameter.
    expect_changed(change.send("?"), 2)
  })
}

test "a replacement that has already expired closes a recall" {
  with_server(() => {
    (lab, a) = (Lab(), certified_standard("0.03"))
    job = Job { subject: of_customer(lab.acme.id), standards: [a] }
    x = job.send(lab.tom).text_at("id")
    k = record_check(a, "failed").text_at("id")
    expect review_flag(x, k, "upheld").status() == 201
    _ = record_check(a, "passed")

    expect lab.measure_again(x, Job { ..job, valid_until: "2020-01-01" }).status() == 201
    for reader in [manager(), lab.acme.client] {
      expect is_closed(k, reader) and counts_of(k, reader) == counts(replaced: 1)
    }
  })
}

test "a filter that matches nothing gives an empty list, but only in a recall of one's own" {
  with_server(() => {
    (lab, bolt, a) = (Lab(), admit("bolt", "customer").client, certified_standard("0.03"))
    for _ in 0..2 { expect lab.certify([a]).status() == 201 }
    path = "/recalls/{record_check(a, "failed").text_at("id")}/certificates?status=cleared"
    for reader in [lab.acme.client, manager()] {
      empty = reader.get(path)
      expect empty.status() == 200 and empty.body == `{"items":[],"next":null}`
    }

    (hidden, unknown) = (bolt.get(path), bolt.get("/recalls/unknown/certificates?status=cleared"))
    expect hidden.status() == 404 and unknown.status() == 404 and hidden.body == unknown.body
  })
}

test "an empty filter counts as not sent, but a limit has to be from 1 to 200" {
  with_server(() => {
    (lab, a) = (Lab(), certified_standard("0.03"))
    (x, y) = (lab.certify([a]).text_at("id"), lab.certify([a]).text_at("id"))
    path = "/recalls/{record_check(a, "failed").text_at("id")}/certificates"
    expect ids_at("{path}?status=&subject=", lab.acme.client) == [x, y]
    expect ids_at("{path}?limit=1", lab.acme.client) == [x]
    expect ids_at("{path}?limit=200", lab.acme.client) == [x, y]
    for limit in ["0", "201", ""] {
      expect lab.acme.client.get("{path}?limit={limit}").status() == 400
    }
  })
}
