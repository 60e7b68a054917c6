import server/scenarios
import ../recall_scenes {
  Verdict, Works, counts, counts_of, expect_changed, expect_count_differs, ids_at, is_closed,
  review_in_bulk,
}
import ../scenes { expect_refusal, manager, review_flag, with_server }

with scenarios

test "a bulk review takes all the open flags that match, or none if it expects another number" {
  with_server(() => {
    works = Works()
    k = works.fail_a()
    coarse = Verdict { decision: "cleared", expected: 2, min_uncertainty: "0.5", unit: "um" }
    expect_count_differs(coarse.send(k), 1)
    expect counts_of(k) == counts(open: 4)

    expect_changed(Verdict { ..coarse, expected: 1 }.send(k), 1)
    expect ids_at("/recalls/{k}/certificates?status=cleared") == [works.z]

    expect_count_differs(review_in_bulk(k, "upheld", 2), 3)
    expect_changed(review_in_bulk(k, "upheld", 3), 3)
    expect counts_of(k) == counts(cleared: 1, outstanding: 3) and not is_closed(k)
    expect manager().get("/open-flags").int_at("items.size") == 0
    expect_count_differs(review_in_bulk(k, "upheld", 3), 0)
  })
}

test "a bulk review is saved as a single one is, and neither overwrites the other" {
  with_server(() => {
    works = Works()
    k = works.fail_a()
    expect review_flag(works.y, k, "cleared").status() == 201
    expect_changed(Verdict { decision: "upheld", expected: 3, reason: "Too far." }.send(k), 3)
    expect_refusal(review_flag(works.z, k, "cleared"), 409, "already_reviewed")

    seen = works.acme.client.get("/certificates/{works.z}")
    expect seen.text_at("flags.0.review.decision") == "upheld"
    expect seen.text_at("flags.0.review.reason") == "Too far."
    expect seen.text_at("flags.0.review.reviewed_by") == "quinn"
    expect seen.is_time_near("flags.0.review.reviewed_at", 0s)
    expect manager().get("/certificates/{works.y}").text_at("flags.0.review.decision") == "cleared"
  })
}

test "a bulk review needs a manager, a recall, a reason, a count and whole filters" {
  with_server(() => {
    works = Works()
    k = works.fail_a()
    all = Verdict { decision: "cleared", expected: 4 }
    for client in [works.bench.lab.tom, works.acme.client] {
      expect all.send(k, client).status() == 403
    }

    for id in [works.bench.p1[..], "unknown"] { expect all.send(id).status() == 404 }
    for unfit in [
      Verdict { ..all, expected: 0 },
      Verdict { ..all, reason: " " },
      Verdict { ..all, min_uncertainty: "0" },
      Verdict { ..all, unit: "um" },
    ] {
      expect unfit.send(k).status() == 400
    }

    for rest in [`}`, `,"expect":3.5}`, `,"expect":4,"status":"open"}`] {
      body = `{"decision":"cleared","reason":"Fine."` + rest
      expect manager().post("/recalls/{k}/reviews", body).status() == 400
    }

    expect_count_differs(Verdict { ..all, subject: "" }.send(k), 0)
    expect counts_of(k) == counts(open: 4)
  })
}
