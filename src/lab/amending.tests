import server/scenarios { day, move_clock }
import ../scenes {
  Bench, Job, Lab, certificate_of, certified_standard, correct_outside, expect_refusal, flagged_by,
  is_flagged, of_customer, of_standard, reread, outside_body, record_check, record_outside,
  review_flag, with_server,
}

with scenarios

test "a certificate whose flag was upheld can't be amended, even once its standard passes" {
  with_server(() => {
    Bench { lab, b, x, x_job, .. } = Bench()
    expect review_flag(x, record_check(b, "failed").text_at("id"), "upheld").status() == 201
    _ = record_check(b, "passed")

    refused = lab.amend(x, x_job)
    expect_refusal(refused, 409, "flagged_chain")
    expect refused.text_at("about") == x

    redone = lab.measure_again(x, x_job)
    expect redone.text_at("uncertainty") == "0.13" and not is_flagged(redone)
  })
}

test "a certificate can be amended once its flag is cleared, and the flag stays behind" {
  with_server(() => {
    Bench { lab, b, x, x_job, .. } = Bench()
    check = record_check(b, "failed").text_at("id")
    _ = record_check(b, "passed")
    expect_refusal(lab.amend(x, x_job), 409, "flagged_chain")
    expect review_flag(x, check, "cleared").status() == 201

    y = reread(lab.amend(x, x_job))
    expect y.text_at("uncertainty") == "0.13" and y.json_at("flags") == "[]"
    expect y.json_at("measured_again") == "false"
  })
}

test "an amendment keeps its original's chain after a recalibration, and is flagged with it" {
  with_server(() => {
    Bench { lab, a, b, b1, x, x_job, .. } = Bench()
    expect record_outside(b, outside_body("0.035")).status() == 201

    y = lab.amend(x, x_job)
    expect y.text_at("uncertainty") == "0.13" and y.text_at("standards.0.certificate") == b1
    expect flagged_by(record_check(a, "failed")) == [b1, x, y.text_at("id")]
  })
}

test "a correction that's measured again takes the new calibration, and leaves the old chain" {
  with_server(() => {
    Bench { lab, a, b, b1, x, x_job, .. } = Bench()
    expect record_outside(b, outside_body("0.035")).status() == 201
    expect lab.measure_again(x, x_job).text_at("uncertainty") == "0.125"
    expect flagged_by(record_check(a, "failed")) == [b1, x]
  })
}

test "an amendment doesn't use its standards again" {
  with_server(() => {
    Bench { lab, b, x, x_job, .. } = Bench()
    _ = record_check(b, "passed")
    y = lab.amend(x, x_job).text_at("id")
    expect flagged_by(record_check(b, "failed")).is_empty()

    z = lab.amend(y, x_job)
    expect z.text_at("uncertainty") == "0.13" and not is_flagged(z)
    expect_refusal(lab.measure_again(z.text_at("id"), x_job), 409, "failed_standard")
  })
}

test "a corrected figure is carried down a chain by amending each link" {
  with_server(() => {
    Bench { lab, a, b1, x, b_job, x_job, .. } = Bench()
    expect correct_outside(a, certificate_of(a), outside_body("0.075")).status() == 201
    expect_refusal(lab.amend(x, x_job), 409, "corrected_chain")

    b2 = lab.amend(b1, b_job)
    expect b2.text_at("uncertainty") == "0.085"
    y = lab.amend(x, x_job)
    expect y.text_at("standards.0.certificate") == b2.text_at("id")
    expect y.text_at("uncertainty") == "0.147054412"
    expect lab.tom.get("/certificates/{x}").text_at("uncertainty") == "0.13"
  })
}

test "an amendment names its original's standards, in any order" {
  with_server(() => {
    Bench { lab, a, b, x, x_job, .. } = Bench()
    expect_refusal(lab.amend(x, Job { ..x_job, standards: [a] }), 422, "different_standards")
    expect_refusal(lab.amend(x, Job { ..x_job, standards: [a, b] }), 422, "different_standards")

    on_both = lab.certify([a, b]).text_at("id")
    expect_refusal(lab.amend(on_both, x_job), 422, "different_standards")
    expect lab.amend(on_both, Job { ..x_job, standards: [b, a] }).status() == 201
  })
}

test "an amendment on a certificate that was measured again is flagged through either chain" {
  with_server(() => {
    Bench { lab, a, b1, x, b_job, x_job, .. } = Bench()
    other = certified_standard("0.075")
    b2 = lab.measure_again(b1, Job { ..b_job, standards: [other] }).text_at("id")
    y = lab.amend(x, x_job)
    expect y.text_at("standards.0.certificate") == b2
    expect flagged_by(record_check(other, "failed")) == [b2, y.text_at("id")]
    expect flagged_by(record_check(a, "failed")) == [b1, x, y.text_at("id")]
  })
}

test "once its chain has expired, a certificate has to be measured again" {
  with_server(() => {
    (lab, block) = (Lab(), certified_standard(valid_until: "2027-03-01"))
    job = Job { subject: of_customer(lab.acme.id), standards: [block] }
    original = job.send(lab.tom).text_at("id")
    move_clock(day)
    expect record_outside(block).status() == 201
    expect_refusal(lab.amend(original, job), 409, "expired_chain")
    expect lab.measure_again(original, job).status() == 201
  })
}

test "a correction further up can't close a circle through an amendment" {
  with_server(() => {
    Bench { lab, b, b1, b_job, .. } = Bench()
    c = lab.standard_on([b])
    c1 = certificate_of(c)
    expect record_outside(c).status() == 201
    expect lab.measure_again(b1, Job { ..b_job, standards: [c] }).status() == 201
    c_job = Job { subject: of_standard(c), standards: [b] }
    expect_refusal(lab.amend(c1, c_job), 409, "circular_chain")
  })
}

test "an amendment may move a customer's date later, but only measuring again moves a standard's" {
  with_server(() => {
    Bench { lab, b1, x, b_job, x_job, .. } = Bench()
    expect lab.amend(x, Job { ..x_job, valid_until: "2099-01-02" }).status() == 201

    renewal = Job { ..b_job, valid_until: "2099-01-02" }
    refused = lab.amend(b1, renewal)
    expect_refusal(refused, 422, "later_date")
    expect refused.text_at("about") == b1

    b2 = lab.amend(b1, b_job)
    expect b2.text_at("valid_until") == "2099-01-01"
    expect lab.measure_again(b2.text_at("id"), renewal).status() == 201
  })
}

test "an amendment can end a standard's certificate early, and another can't bring it back" {
  with_server(() => {
    Bench { lab, b, b1, b_job, .. } = Bench()
    b2 = lab.amend(b1, Job { ..b_job, valid_until: "2027-02-28" }).text_at("id")
    expect_refusal(lab.amend(b2, b_job), 422, "later_date")
    expect_refusal(lab.certify([b]), 409, "expired_chain")
  })
}
