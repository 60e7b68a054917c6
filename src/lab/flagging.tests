import server/scenarios { move_clock, power_loss, start }
import ../scenes {
  Lab, add_standard, certified_standard, expect_refusal, record_check, record_outside, reread,
  with_server,
}
import ./rows { certificate_citing }

with scenarios

test "a failure flags the work since the last good check, at any depth, and nothing else" {
  with_server(() => {
    (lab, primary, other) = (Lab(), certified_standard(), certified_standard())
    earlier = lab.certify([primary])
    _ = record_check(primary, "passed")

    direct = lab.certify([other, primary])
    unrelated = lab.certify([other])
    middle = add_standard("transfer standard")
    of_middle = lab.calibrate(middle, [primary])
    working = lab.standard_on([middle])
    _ = record_check(working, "passed")  // This says nothing about the primary.
    distant = lab.certify([working])

    failure = record_check(primary, "failed")
    expect failure.int_at("certificates_flagged") == 4
    expect [direct, of_middle, distant].all(it => scenes.is_flagged(it))
    expect not scenes.is_flagged(earlier) and not scenes.is_flagged(unrelated)

    seen = lab.acme.client.get("/certificates/{distant.text_at("id")}")
    expect seen.text_at("flags.0.check") == failure.text_at("id")
    expect seen.text_at("flags.0.standard") == primary
    expect seen.text_at("uncertainty") == distant.text_at("uncertainty")
  })
}

test "a standard calibrated before the last good check is left alone, with all that uses it" {
  with_server(() => {
    (lab, primary) = (Lab(), certified_standard())
    working = lab.standard_on([primary])
    _ = record_check(primary, "passed")
    _ = lab.certify([working])
    expect record_check(primary, "failed").int_at("certificates_flagged") == 0
    expect lab.certify([working]).status() == 201
  })
}

test "with no good check, all of a standard's work is flagged, under any of its certificates" {
  with_server(() => {
    (lab, primary) = (Lab(), certified_standard())
    _ = lab.certify([primary])
    _ = record_outside(primary)
    _ = lab.certify([primary])
    expect record_check(primary, "failed").int_at("certificates_flagged") == 2
  })
}

test "work is flagged by the order that things happened in, even if the clock goes back" {
  with_server(() => {
    (lab, primary) = (Lab(), certified_standard())
    earlier = lab.certify([primary])
    move_clock(-1h)
    _ = record_check(primary, "passed")
    move_clock(-1h)
    later = lab.certify([primary])
    _ = record_check(primary, "failed")
    expect scenes.is_flagged(later) and not scenes.is_flagged(earlier)
  })
}

test "work is still flagged in order if the clock goes back during a power cut" {
  with_server(() => {
    (lab, primary) = (Lab(), certified_standard())
    earlier = lab.certify([primary])
    _ = record_check(primary, "passed")
    power_loss()
    move_clock(-1h)
    start([])

    later = lab.certify([primary])
    _ = record_check(primary, "failed")
    expect scenes.is_flagged(later) and not scenes.is_flagged(earlier)
  })
}

test "a correction that was stored before there were amendments is still new work" {
  var state = State {}
  state.certificates.put("c1", certificate_citing(["c0"], standard: "other"))
  on_block = certificate_citing(["c0"], standard: "block")
  state.certificates.put("c2", Certificate { ..on_block, corrects: "c1" })
  expect find_suspects(state, "other", since: "").keys() == ["c1"]
  expect find_suspects(state, "block", since: "").keys() == ["c2"]
}

test "a flagged chain stays closed after a good check, until it's calibrated again" {
  with_server(() => {
    (lab, primary) = (Lab(), certified_standard())
    working = lab.standard_on([primary])
    issued = lab.certify([working])
    _ = record_check(primary, "failed")
    expect_refusal(lab.certify([working]), 409, "flagged_chain")

    for standard in [primary, working] { _ = record_check(standard, "passed") }
    expect_refusal(lab.certify([working]), 409, "flagged_chain")

    expect lab.calibrate(working, [primary]).status() == 201
    expect lab.certify([working]).status() == 201
    expect reread(issued).int_at("flags.size") == 1
  })
}
