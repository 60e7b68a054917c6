import server/scenarios
import ./scenes {
  Lab, certified_standard, expect_refusal, flagged_by, manager, record_check, record_outside,
  with_server,
}

with scenarios

test "only a manager records a check, and the lab's staff can read a standard's history" {
  with_server(() => {
    (lab, block) = (Lab(), certified_standard())
    (path, body) = ("/standards/{block}/checks", `{"outcome":"passed","note":"0.1 um off"}`)
    expect lab.tom.post(path, body).status() == 403
      and lab.acme.client.post(path, body).status() == 403
    expect manager().post("/standards/unknown/checks", body).status() == 404
    expect manager().post(path, body).status() == 201
    _ = record_check(block, "failed")
    _ = record_check(certified_standard(), "passed")

    history = lab.tom.get(path)
    expect history.int_at("items.size") == 2 and history.text_at("items.0.note") == "0.1 um off"
    expect history.text_at("items.1.outcome") == "failed"
    expect lab.acme.client.get(path).status() == 403
  })
}

test "a standard that failed can't be used until it passes a check, even with a new certificate" {
  with_server(() => {
    (lab, block) = (Lab(), certified_standard())
    _ = record_check(block, "failed")
    expect manager().get("/standards/{block}").json_at("is_in_service") == "false"
    expect_refusal(lab.certify([block]), 409, "failed_standard")

    expect record_outside(block).status() == 201
    expect lab.calibrate(block, [certified_standard()]).status() == 201
    expect_refusal(lab.certify([block]), 409, "failed_standard")

    _ = record_check(block, "passed")
    expect lab.certify([block]).status() == 201
  })
}

test "a check whose note is null is recorded, just as one with no note is" {
  with_server(() => {
    (lab, a) = (Lab(), certified_standard("0.03"))
    path = "/standards/{a}/checks"
    pass = manager().post(path, `{"outcome":"passed","note":null}`)
    expect pass.status() == 201
    expect pass.json_at("note") == record_check(a, "passed").json_at("note")

    x = lab.certify([a]).text_at("id")
    failure = manager().post(path, `{"outcome":"failed","note":null}`)
    expect failure.status() == 201 and flagged_by(failure) == [x]
    expect_refusal(lab.certify([a]), 409, "failed_standard")
    expect manager().post(path, `{"outcome":"failed","note":7}`).status() == 400
  })
}
