import server/scenarios { day, move_clock }
import ../scenes { Lab, certified_standard, expect_refusal, manager, record_outside, with_server }

with scenarios

test "a chain is in date until the end of the day on which any of its links expires" {
  with_server(() => {
    (lab, primary) = (Lab(), certified_standard(valid_until: "2027-03-02"))
    working = lab.standard_on([lab.standard_on([primary])])
    move_clock(day + 14h + 59m)
    expect lab.certify([working]).status() == 201

    move_clock(1m)
    expect_refusal(lab.certify([primary]), 409, "expired_chain")
    refused = lab.certify([certified_standard(), working])
    expect_refusal(refused, 409, "expired_chain")
    expect refused.text_at("about") == manager().get("/standards/{primary}").text_at("certificate")
  })
}

test "renewing the top of a chain only mends what's calibrated again" {
  with_server(() => {
    (lab, primary) = (Lab(), certified_standard(valid_until: "2027-03-01"))
    working = lab.standard_on([primary])
    move_clock(day)
    expect record_outside(primary).status() == 201
    expect_refusal(lab.certify([working]), 409, "expired_chain")
    expect lab.calibrate(working, [primary]).status() == 201
    expect lab.certify([working]).status() == 201
  })
}

test "a standard can't be calibrated against itself, however far round" {
  with_server(() => {
    (lab, primary) = (Lab(), certified_standard())
    working = lab.standard_on([lab.standard_on([primary])])
    expect_refusal(lab.calibrate(primary, [primary]), 409, "circular_chain")
    expect_refusal(lab.calibrate(primary, [working]), 409, "circular_chain")

    // The working standard still rests on the primary's older certificate.
    expect record_outside(primary).status() == 201
    expect_refusal(lab.calibrate(primary, [working]), 409, "circular_chain")
  })
}

test "two paths to the same standard aren't a circle, and aren't walked twice" {
  with_server(() => {
    lab = Lab()
    var level: List<Text> = [certified_standard("0")]
    for _ in 0..30 { level = [lab.standard_on(level), lab.standard_on(level)] }
    expect lab.certify(level).status() == 201
  })
}
