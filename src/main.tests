// These find each route by themselves, including any that's added later. If one of them can't make
// a request work, send that route one in `set_up_customer`.
import server/access_test { Customer }
import server/request_search
import server/scenarios { anonymous }
import server/two_worlds
import ./lab/records { Instrument }
import ./recall_scenes {
  Verdict, acknowledge_for, acknowledge_own, expect_changed, expect_count_differs, review_in_bulk,
}
import ./scenes {
  Job, Lab, admit, certificate_of, correct_outside, certified_standard, manager, of_customer,
  record_check, review_flag, with_server, withdraw,
}

// A customer with a corrected certificate, and flags of every status.
fn set_up_customer(name: Str) -> Customer {
  lab = Lab { tom: admit("technician", "technician").client, acme: admit(name, "customer") }
  spare = admit("spare", "technician")
  expect manager().post("/people/{spare.id}/token", "").status() == 201

  primary = certified_standard()
  expect correct_outside(primary, certificate_of(primary)).status() == 201
  job = Job {
    subject: :instrument(Instrument { customer: lab.acme.id, description: "{name}'s micrometer" }),
    standards: [lab.standard_on([primary])],
  }

  original = job.send(lab.tom).text_at("id")
  amendment = lab.amend(original, job).text_at("id")
  expect lab.measure_again(amendment, Job { ..job, standards: job.standards + [primary] }).status()
    == 201
  check = withdraw(primary, record_check(primary, "passed").text_at("id")).text_at("id")
  expect review_flag(original, check, "cleared").status() == 201

  verdict = Verdict {
    decision: "upheld",
    expected: 3,
    subject: lab.acme.id,
    min_uncertainty: "1",
    unit: "um",
  }

  recalls = List.filled_by(2, _ => record_check(primary, "failed").text_at("id"))
  for recall in recalls { expect_changed(verdict.send(recall), 3) }
  expect_changed(acknowledge_own(recalls[0], lab.acme.client, 1), 1)

  Customer {
    people: [lab.acme.client],
    staff: [manager(), lab.tom],
    staff_only: [
      "/people/*",
      "/standards/*",
      "/open-flags",
      "POST /certificates/*",
      "/recalls/:id/customers",
      "/recalls/:id/reviews",
    ],
  }
}

test "each route keeps customers apart" with scenarios {
  set_time_limit(5m)
  access_test.run(with_server, set_up_customer)
}

test "no sequence of requests breaks a rule" (seed: request_search.Seed) with scenarios {
  request_search.run(with_server, seed, set_up_customer)
}

test "no other customer can tell that Acme has a certificate" with scenarios {
  set_time_limit(120s)
  two_worlds.run(with_server, worlds => {
    (lab, bolt, block) = (Lab(), admit("bolt", "customer"), certified_standard())
    _ = lab.certify_for(bolt, [block])
    _ = worlds.secretly(owner: lab.tom, outsiders: [bolt.client, anonymous()], () => lab.certify([
      block,
    ]))

    // One recall has both customers' certificates.
    recall = record_check(block, "failed").text_at("id")
    expect_changed(Verdict { decision: "upheld", expected: 1, subject: bolt.id }.send(recall), 1)
    expect_changed(acknowledge_own(recall, bolt.client, 1), 1)
  })
}

test "no other customer can tell that Acme's certificate was flagged, reviewed, acknowledged or corrected"
    with scenarios {
  set_time_limit(120s)
  secret = each("flagged", "reviewed", "acknowledged", "corrected")
  two_worlds.run(with_server, worlds => {
    (lab, bolt) = (Lab(), admit("bolt", "customer"))
    (of_both, only_acmes) = (certified_standard(), certified_standard())
    _ = lab.certify_for(bolt, [of_both])
    id = lab.certify([of_both, only_acmes]).text_at("id")
    check = record_check(of_both, "failed").text_at("id")
    upheld = record_check(of_both, "failed").text_at("id")
    expect_changed(review_in_bulk(upheld, "upheld", 2), 2)

    job = Job { subject: of_customer(lab.acme.id), standards: [only_acmes] }
    _ = worlds.secretly(
      owner: manager(),
      outsiders: [bolt.client, anonymous()],
      () => match secret {
        "flagged" => record_check(only_acmes, "failed")
        "reviewed" => review_flag(id, check, "cleared")
        "acknowledged" => acknowledge_for(upheld, lab.acme.id, "telephoned", 1)
        else => lab.measure_again(id, job)
      },
    )

    expect_count_differs(acknowledge_own(upheld, bolt.client, 2), 1)
    expect_changed(acknowledge_own(upheld, bolt.client, 1), 1)
  })
}
