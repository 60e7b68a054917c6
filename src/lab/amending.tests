import server/scenarios
import ../scenes {
  Bench, expect_refusal, flagged_by, outside_body, record_check, record_outside, review_flag,
  with_server,
}

with scenarios

test "a certificate whose flag was upheld can't be amended, even once its standard passes" {
  with_server(() => {
    Bench { lab, b, x, x_job, .. } = Bench()
    expect review_flag(x, record_check(b, "failed").text_at("id"), "upheld").status() == 201
    _ = record_check(b, "passed")

    refused = lab.amend(x, x_job)
    expect_refusal(refused, 409, "flagged_chain")
    expect refused.text_at("about") == x
  })
}

test "an amendment keeps its original's chain after a recalibration, and is flagged with it" {
  with_server(() => {
    Bench { lab, a, b, b1, x, x_job, .. } = Bench()
    expect record_outside(b, outside_body("0.035")).status() == 201

    y = lab.amend(x, x_job)
    expect y.text_at("uncertainty") == "0.13" and y.text_at("standards.0.certificate") == b1
    expect flagged_by(record_check(a, "failed")) == [b1, x, y.text_at("id")]
  })
}
