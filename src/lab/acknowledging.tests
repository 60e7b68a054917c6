import server/scenarios { kill, start }
import ../recall_scenes {
  Verdict, Works, acknowledge_for, acknowledge_own, counts, counts_of, expect_changed,
  expect_count_differs, ids_at, is_closed, review_in_bulk,
}
import ../scenes { Bench, expect_refusal, manager, record_check, review_flag, with_server }

with scenarios

test "a recall closes once each flag is cleared, replaced or acknowledged, and stays closed" {
  with_server(() => {
    works = Works()
    Works { bench, acme, bolt, y, y_job, .. } = works
    Bench { lab, a, x, b_job, x_job, .. } = bench
    k = works.fail_a()
    coarse = Verdict { decision: "cleared", expected: 1, min_uncertainty: "0.5", unit: "um" }
    expect_changed(coarse.send(k), 1)
    expect_changed(review_in_bulk(k, "upheld", 3), 3)

    expect_changed(acknowledge_own(k, acme.client, 1), 1)
    expect is_closed(k, acme.client) and not is_closed(k) and not is_closed(k, bolt.client)
    expect acme.client.get("/certificates/{x}").json_at("is_flagged") == "true"
    expect_refusal(lab.amend(x, x_job), 409, "flagged_chain")

    _ = record_check(a, "passed")
    b2 = b_job.send(lab.tom).text_at("id")
    y2 = lab.measure_again(y, y_job).text_at("id")
    expect is_closed(k)

    l = works.fail_a()
    for is_restarted in [false, true] {
      if is_restarted {
        kill()
        start([])
      }

      expect ids_at("/recalls") == [k, l]
      expect is_closed(k) and counts_of(k) == counts(cleared: 1, replaced: 2, acknowledged: 1)
      expect counts_of(l) == counts(open: 2) and ids_at("/recalls/{l}/certificates") == [b2, y2]
    }
  })
}

test "a flag that's upheld later needs its own acknowledgement, and an earlier one stays" {
  with_server(() => {
    works = Works()
    Works { bench, acme, z, .. } = works
    k = works.fail_a()
    expect review_flag(bench.x, k, "upheld").json_at("acknowledgement") == "null"
    expect_changed(acknowledge_own(k, acme.client, 1), 1)
    expect review_flag(z, k, "upheld").status() == 201
    expect ids_at("/recalls/{k}/certificates?status=outstanding") == [z]

    expect_changed(acknowledge_for(k, acme.id, "telephoned", 1), 1)
    of_z = acme.client.get("/certificates/{z}")
    expect of_z.text_at("flags.0.acknowledgement.note") == "telephoned"
    expect of_z.text_at("flags.0.acknowledgement.by") == "quinn"
    of_x = acme.client.get("/certificates/{bench.x}")
    expect of_x.json_at("flags.0.acknowledgement.note") == "null"
    expect of_x.text_at("flags.0.acknowledgement.by") == acme.id
    expect of_x.is_time_near("flags.0.acknowledgement.at", 0s)

    _ = record_check(bench.a, "passed")
    expect bench.b_job.send(bench.lab.tom).status() == 201
    expect bench.lab.measure_again(bench.x, bench.x_job).status() == 201
    expect counts_of(k, acme.client) == counts(replaced: 1, acknowledged: 1)
    expect acme.client.get("/certificates/{bench.x}").json_at("flags") == of_x.json_at("flags")
  })
}

test "a customer acknowledges only their own flags, and a manager says whose and how" {
  with_server(() => {
    works = Works()
    Works { bench, acme, bolt, cole, .. } = works
    k = works.fail_a()
    expect_changed(Verdict { decision: "upheld", expected: 2, subject: acme.id }.send(k), 2)

    expect_count_differs(acknowledge_own(k, bolt.client, 1), 0)
    hidden = acknowledge_own(k, cole.client, 1)
    expect hidden.status() == 404 and hidden.body == acknowledge_own("unknown", cole.client, 1).body
    expect acknowledge_own(k, acme.client, 0).status() == 400
    expect acknowledge_own(k, bench.lab.tom, 1).status() == 403
    expect acknowledge_for(k, acme.id, "telephoned", 2, bench.lab.tom).status() == 403
    for subject in [bolt.id, acme.id] {
      expect acknowledge_for(k, subject, none, 1, acme.client).status() == 403
    }

    for note in ["seen", ""] {
      expect acknowledge_for(k, none, note, 2, acme.client).status() == 403
    }

    expect acknowledge_own(k, manager(), 2).status() == 400
    expect acknowledge_for(k, acme.id, none, 2).status() == 400
    expect acknowledge_for(k, none, "telephoned", 2).status() == 400
    for note in [" ".repeat(3), "n".repeat(2_001)] {
      expect acknowledge_for(k, acme.id, note, 2).status() == 400
    }

    expect acknowledge_for(bench.p1, acme.id, "telephoned", 2).status() == 404
    expect_count_differs(acknowledge_for(k, "unknown", "telephoned", 2), 0)
    expect counts_of(k) == counts(open: 2, outstanding: 2)
  })
}

test "a certificate has a separate status in each recall, and acknowledging lifts nothing" {
  with_server(() => {
    works = Works()
    Bench { lab, b, b1, x, .. } = works.bench
    (k, l) = (works.fail_a(), works.fail_a())
    expect_changed(review_in_bulk(k, "cleared", 4), 4)
    expect is_closed(k) and counts_of(l) == counts(open: 4)
    expect manager().get("/certificates/{x}").json_at("is_flagged") == "true"

    expect_changed(Verdict { decision: "upheld", expected: 1, subject: b }.send(l), 1)
    expect_changed(acknowledge_for(l, b, "scrapped", 1), 1)
    expect ids_at("/recalls/{k}/certificates?subject={b}&status=cleared") == [b1]
    expect ids_at("/recalls/{l}/certificates?status=acknowledged") == [b1]
    expect_refusal(lab.certify([b]), 409, "flagged_chain")
  })
}

test "a certificate that's been replaced takes no acknowledgement" {
  with_server(() => {
    works = Works()
    Works { bench, acme, y, z, .. } = works
    x2 = bench.lab.amend(bench.x, bench.x_job).text_at("id")
    k = works.fail_a()
    expect_changed(review_in_bulk(k, "upheld", 5), 5)
    expect ids_at("/recalls/{k}/certificates?status=replaced") == [bench.x]
    expect ids_at("/recalls/{k}/certificates?status=outstanding") == [bench.b1, y, z, x2]

    expect_count_differs(acknowledge_own(k, acme.client, 3), 2)
    expect_changed(acknowledge_own(k, acme.client, 2), 2)
    expect acme.client.get("/certificates/{bench.x}").json_at("flags.0.acknowledgement") == "null"
  })
}
