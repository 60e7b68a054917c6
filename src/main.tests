// These find each route by themselves, including any that's added later. If one of them can't make
// a request work, send that route one in `set_up_customer`.
import server/access_test { Customer }
import server/request_search
import server/scenarios { anonymous }
import server/two_worlds
import ./lab/records { Instrument }
import ./scenes {
  Job, Lab, admit, certificate_of, correct_outside, certified_standard, manager, of_customer,
  record_check, review_flag, with_server, withdraw,
}

// A customer with a corrected certificate, a flag that's been reviewed and one that's open.
fn set_up_customer(name: Str) -> Customer {
  lab = Lab { tom: admit("technician", "technician").client, ann: admit(name, "customer") }
  spare = admit("spare", "technician")
  expect manager().post("/people/{spare.id}/token", "").status() == 201

  primary = certified_standard()
  expect correct_outside(primary, certificate_of(primary)).status() == 201
  job = Job {
    subject: :instrument(Instrument { customer: lab.ann.id, description: "{name}'s micrometer" }),
    standards: [lab.standard_on([primary])],
  }

  original = job.send(lab.tom).text_at("id")
  amendment = lab.amend(original, job).text_at("id")
  expect lab.measure_again(amendment, Job { ..job, standards: job.standards + [primary] }).status()
    == 201
  check = withdraw(primary, record_check(primary, "passed").text_at("id")).text_at("id")
  expect review_flag(original, check, "cleared").status() == 201
  search = "/recalls/{check}/certificates?min_uncertainty=1&unit=um"
  expect lab.ann.client.get(search).int_at("items.size") == 3

  Customer {
    people: [lab.ann.client],
    staff: [manager(), lab.tom],
    staff_only: [
      "/people/*",
      "/standards/*",
      "/open-flags",
      "POST /certificates/*",
      "/recalls/:id/customers",
      "/recalls/:id/reviews",
    ],
  }
}

test "each route keeps customers apart" with scenarios {
  set_time_limit(5m)
  access_test.run(with_server, set_up_customer)
}

test "no sequence of requests breaks a rule" (seed: request_search.Seed) with scenarios {
  request_search.run(with_server, seed, set_up_customer)
}

test "no other customer can tell that Ann has a certificate" with scenarios {
  set_time_limit(120s)
  two_worlds.run(with_server, worlds => {
    (lab, bo, block) = (Lab(), admit("bo", "customer"), certified_standard())
    _ = Lab { ..lab, ann: bo }.certify([block])
    _ = worlds.secretly(owner: lab.tom, outsiders: [bo.client, anonymous()], () => lab.certify([
      block,
    ]))

    // One recall has both customers' certificates.
    _ = record_check(block, "failed")
  })
}

test "no other customer can tell that Ann's certificate was flagged, reviewed or corrected"
    with scenarios {
  set_time_limit(120s)
  secret = each("flagged", "reviewed", "corrected")
  two_worlds.run(with_server, worlds => {
    (lab, bo) = (Lab(), admit("bo", "customer"))
    (of_both, only_anns) = (certified_standard(), certified_standard())
    _ = Lab { ..lab, ann: bo }.certify([of_both])
    id = lab.certify([of_both, only_anns]).text_at("id")
    check = record_check(of_both, "failed").text_at("id")

    fix = Job {
      subject: of_customer(lab.ann.id),
      standards: [only_anns],
      corrects: id,
      measured_again: true,
    }

    _ = worlds.secretly(owner: manager(), outsiders: [bo.client, anonymous()], () => match secret {
      "flagged" => record_check(only_anns, "failed")
      "reviewed" => review_flag(id, check, "cleared")
      else => fix.send(lab.tom)
    })
  })
}
