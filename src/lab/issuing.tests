import json
import server/scenarios { day, kill, move_clock, start }
import ../recall_scenes { counts, counts_of, is_closed }
import ../scenes {
  Bench, Job, Lab, admit, certificate_of, certified_standard, contributing, correct_outside,
  expect_refusal, expect_refusal_about, is_flagged, of_customer, of_standard, outside_body,
  record_check, reread, review_flag, with_field, with_server,
}

with scenarios

test "a correction points to its original, whose figures stay as they were" {
  with_server(() => {
    lab = Lab()
    job = Job { subject: of_customer(lab.acme.id), standards: [certified_standard("3")] }
    original = job.send(lab.tom)
    id = original.text_at("id")
    fix = Job { ..job, contributions: [] }
    correction = lab.amend(id, fix)
    expect correction.text_at("corrects") == id and correction.text_at("uncertainty") == "3"

    link = `"corrected_by":` + correction.json_at("id")
    expect reread(original).body == original.body.replace(`"corrected_by":null`, link)
    expect_refusal(lab.amend(id, fix), 409, "already_corrected")
    expect lab.amend(correction.text_at("id"), fix).status() == 201
  })
}

test "only a technician's correction says whether it was measured again" {
  with_server(() => {
    Bench { lab, a, x, x_job, .. } = Bench()
    expect_refusal(Job { ..x_job, measured_again: true }.send(lab.tom), 422, "not_a_correction")
    expect x_job.send(lab.tom).json_at("measured_again") == "null"
    expect Job { ..x_job, measured_again: false }.send(lab.tom).json_at("measured_again") == "null"

    given: Bool? = each(none, false, true)
    correction = Job { ..x_job, corrects: x, measured_again: given }.send(lab.tom)
    expect correction.json_at("measured_again") == if given == true { "true" } else { "false" }
    expect reread(correction).body == correction.body
    expect correct_outside(a, certificate_of(a)).json_at("measured_again") == "null"
  })
}

test "a correction can't move a certificate to someone else, or replace another lab's" {
  with_server(() => {
    (lab, block) = (Lab(), certified_standard())
    job = Job { subject: of_customer(admit("bolt", "customer").id), standards: [block] }
    of_acme = lab.certify([block]).text_at("id")
    expect_refusal(lab.amend(of_acme, job), 422, "wrong_original")
    expect_refusal(lab.amend("unknown", job), 422, "unknown_original")

    other = certified_standard()
    of_other = Job { ..job, subject: of_standard(other) }
    expect_refusal(lab.amend(certificate_of(other), of_other), 422, "wrong_original")
    working = lab.standard_on([block])
    expect_refusal(correct_outside(working, certificate_of(working)), 422, "wrong_original")
  })
}

test "new work takes a standard's corrected figures, and never those that were wrong" {
  with_server(() => {
    (lab, primary) = (Lab(), certified_standard("0"))
    working = lab.standard_on([primary])
    expect correct_outside(primary, certificate_of(primary), outside_body("3")).status() == 201
    expect_refusal(lab.certify([working]), 409, "corrected_chain")
    expect lab.calibrate(working, [primary]).text_at("uncertainty") == "5"
    expect lab.certify([working]).status() == 201
  })
}

test "a correction that's measured again needs a sound chain, and leaves its original's flag" {
  with_server(() => {
    (lab, block) = (Lab(), certified_standard())
    original = lab.certify([block])
    _ = record_check(block, "failed")
    (id, job) =
      (original.text_at("id"), Job { subject: of_customer(lab.acme.id), standards: [block] })
    expect_refusal(lab.measure_again(id, job), 409, "failed_standard")

    correction = lab.measure_again(id, Job { ..job, standards: [certified_standard()] })
    expect is_flagged(original) and not is_flagged(correction)
  })
}

test "measuring a standard again is its latest calibration, whichever certificate that corrects" {
  with_server(() => {
    Bench { lab, b, b1, b_job, x_job, .. } = Bench()
    b2 = b_job.send(lab.tom)
    x = x_job.send(lab.tom)
    expect b2.text_at("uncertainty") == "0.05" and x.text_at("uncertainty") == "0.13"

    b3 = lab.measure_again(b1, Job { ..b_job, contributions: contributing(5) })
    expect b3.text_at("uncertainty") == "5.00009"
    y = x_job.send(lab.tom)
    expect y.text_at("uncertainty") == "5.001529767" and y.text_at("expanded_uncertainty") == "11"
    expect y.text_at("standards.0.certificate") == b3.text_at("id")
    expect reread(b2).body == b2.body and reread(x).body == x.body

    amendment = lab.amend(x.text_at("id"), x_job)
    expect amendment.text_at("standards.0.certificate") == b2.text_at("id")
    expect amendment.text_at("uncertainty") == "0.13"

    expect lab.amend(b2.text_at("id"), b_job).status() == 201
    expect certificate_of(b) == b3.text_at("id")
    kill()
    start([])
    expect certificate_of(b) == b3.text_at("id")
  })
}

test "amending an older certificate, or correcting an older outside one, is no new measurement" {
  with_server(() => {
    Bench { lab, b, b1, b_job, x_job, .. } = Bench()
    b2 = b_job.send(lab.tom).text_at("id")
    expect lab.amend(b1, Job { ..b_job, contributions: contributing(0.09) }).status() == 201
    expect certificate_of(b) == b2 and x_job.send(lab.tom).text_at("uncertainty") == "0.13"

    // The older one may have expired, and its correction may have a date that has passed.
    c = certified_standard("0.01", valid_until: each("2027-03-01", "2099-01-01"))
    c1 = certificate_of(c)
    move_clock(day)
    c2 = scenes.record_outside(c, outside_body("0.02")).text_at("id")
    fix = outside_body("0.5", each("2027-03-01", "2099-01-01"))
    expect correct_outside(c, c1, fix).status() == 201
    expect certificate_of(c) == c2
  })
}

test "measuring a standard again replaces its flagged certificate, even by correcting another" {
  with_server(() => {
    Bench { lab, a, b1, b_job, x_job, .. } = Bench()
    _ = record_check(a, "passed")
    b2 = b_job.send(lab.tom).text_at("id")
    k = record_check(a, "failed").text_at("id")
    expect review_flag(b2, k, "upheld").status() == 201
    expect counts_of(k) == counts(outstanding: 1)

    _ = record_check(a, "passed")
    expect lab.measure_again(b1, b_job).status() == 201
    expect counts_of(k) == counts(replaced: 1) and is_closed(k)
    expect x_job.send(lab.tom).status() == 201
  })
}

test "only measuring the same instrument again settles its flag, and an amendment may rename it" {
  with_server(() => {
    (lab, bolt, a) = (Lab(), admit("bolt", "customer"), certified_standard("0.03"))
    job = Job { subject: of_customer(lab.acme.id, "Gauge 1"), standards: [a] }
    x = job.send(lab.tom).text_at("id")
    k = record_check(a, "failed").text_at("id")
    expect review_flag(x, k, "upheld").status() == 201
    _ = record_check(a, "passed")

    other = of_customer(lab.acme.id, each("Gauge 2", "gauge 1", "Gauge 1 "))
    refused = lab.measure_again(x, Job { ..job, subject: other })
    expect_refusal(refused, 422, "different_instrument")
    expect refused.text_at("about") == x
    of_bolt = Job { ..job, subject: of_customer(bolt.id, "Gauge 2") }
    expect_refusal(lab.measure_again(x, of_bolt), 422, "wrong_original")
    expect counts_of(k) == counts(outstanding: 1)

    y = lab.measure_again(x, job).text_at("id")
    expect is_closed(k)

    renamed = Job { ..job, subject: of_customer(lab.acme.id, "Gauge 1, serial 88") }
    z = lab.amend(y, renamed).text_at("id")
    expect_refusal(lab.measure_again(y, renamed), 409, "already_corrected")
    expect_refusal(lab.measure_again(z, job), 422, "different_instrument")
    expect lab.measure_again(z, renamed).status() == 201
  })
}

test "measuring a standard again makes that its current certificate, even if it has expired" {
  with_server(() => {
    Bench { lab, b, b1, b_job, x_job, .. } = Bench()
    expect b_job.send(lab.tom).status() == 201
    b3 = lab.measure_again(b1, Job { ..b_job, valid_until: "2020-01-01" }).text_at("id")
    expect certificate_of(b) == b3
    expect_refusal_about(x_job.send(lab.tom), 409, "expired_chain", b3)

    expect b_job.send(lab.tom).status() == 201
    expect x_job.send(lab.tom).text_at("uncertainty") == "0.13"
  })
}

test "a correction whose measured_again is null is an amendment" {
  with_server(() => {
    (lab, a) = (Lab(), certified_standard("0.03"))
    job = Job { subject: of_customer(lab.acme.id, "Gauge 1"), standards: [a] }
    x = lab.tom.post("/certificates", with_field(json.encode(job), "measured_again", "null"))
    expect x.json_at("measured_again") == "null"

    fix = Job {
      ..job,
      subject: of_customer(lab.acme.id, "Gauge 1a"),
      contributions: contributing(0.09),
      corrects: x.text_at("id"),
    }

    y = lab.tom.post("/certificates", with_field(json.encode(fix), "measured_again", "null"))
    expect y.status() == 201 and y.text_at("uncertainty") == "0.09486833"
    expect y.json_at("measured_again") == "false"
  })
}

test "new work is refused for its standards first, and an amendment for its subject and original" {
  with_server(() => {
    (lab, bolt, a) = (Lab(), admit("bolt", "customer"), certified_standard("0.03"))
    job = Job { subject: of_customer(lab.acme.id, "Gauge 1"), standards: [a] }
    x = job.send(lab.tom).text_at("id")
    _ = record_check(a, "failed")

    for_nobody = Job { ..job, subject: of_customer("unknown", "Gauge 1") }
    for_bolt = Job { ..job, subject: of_customer(bolt.id, "Gauge 1") }
    renamed = Job { ..job, subject: of_customer(lab.acme.id, "Gauge 2") }
    expect_refusal_about(for_nobody.send(lab.tom), 409, "failed_standard", a)
    expect_refusal_about(lab.measure_again(x, for_bolt), 409, "failed_standard", a)
    expect_refusal_about(lab.measure_again(x, renamed), 409, "failed_standard", a)

    expect_refusal_about(lab.amend(x, for_nobody), 422, "unknown_customer", "unknown")
    expect_refusal_about(lab.amend(x, for_bolt), 422, "wrong_original", x)
    expect_refusal_about(lab.amend(x, job), 409, "flagged_chain", x)
  })
}

test "new work with several faults is refused for its figures, its subject and then the rest" {
  with_server(() => {
    Bench { lab, x, x_job, .. } = Bench()
    past = Job { ..x_job, valid_until: "2020-01-01" }
    for_nobody = Job { ..past, subject: of_customer("unknown") }
    too_large = Job { ..for_nobody, contributions: contributing(1_000_000_000) }
    expect_refusal(Job { ..too_large, measured_again: true }.send(lab.tom), 422, "not_a_correction")
    expect_refusal(too_large.send(lab.tom), 422, "too_large")
    expect_refusal(for_nobody.send(lab.tom), 422, "unknown_customer")
    expect_refusal(past.send(lab.tom), 422, "already_expired")

    expect_refusal(lab.measure_again(x, too_large), 422, "too_large")
    expect_refusal(lab.measure_again(x, for_nobody), 422, "unknown_customer")
  })
}

test "an amendment with several faults is refused for its date, standards, flag and then figures" {
  with_server(() => {
    Bench { lab, a, b, b1, b_job, .. } = Bench()
    k = record_check(a, "failed").text_at("id")
    too_large = Job { ..b_job, contributions: contributing(1_000_000_000) }
    in_mm = Job { ..too_large, unit: "mm" }
    on_b = Job { ..in_mm, standards: [b] }
    later = Job { ..on_b, valid_until: "2099-01-02" }
    expect_refusal(lab.amend(b1, later), 422, "later_date")
    expect_refusal(lab.amend(b1, on_b), 422, "different_standards")
    expect_refusal(lab.amend(b1, in_mm), 409, "flagged_chain")

    expect review_flag(b1, k, "cleared").status() == 201
    expect_refusal(lab.amend(b1, in_mm), 422, "unit_mismatch")
    expect_refusal(lab.amend(b1, too_large), 422, "too_large")
    expect lab.amend(b1, b_job).status() == 201
    expect_refusal(lab.amend(b1, later), 409, "already_corrected")
  })
}
