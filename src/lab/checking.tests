import server/scenarios { kill, start }
import ../scenes { Bench, expect_refusal, flagged_by, manager, record_check, with_server, withdraw }

with scenarios

test "a failure that withdraws a mistaken pass flags the work since the real last good check" {
  with_server(() => {
    Bench { lab, a, b, p1, b1, x, b_job, .. } = Bench()
    p2 = record_check(a, "passed")
    b2 = lab.amend(b1, b_job).text_at("id")
    w = lab.certify([b]).text_at("id")
    expect flagged_by(record_check(a, "failed")).is_empty()

    failure = withdraw(a, p2.text_at("id"))
    expect failure.status() == 201
    expect flagged_by(failure) == [b1, x, b2, w]
    standard = manager().get("/standards/{a}")
    expect standard.json_at("is_in_service") == "false"
      and standard.text_at("last_good_check") == p1

    checks = manager().get("/standards/{a}/checks")
    expect checks.json_at("items.1") == p2.body and p2.json_at("withdraws") == "null"
    expect checks.text_at("items.3.withdraws") == p2.text_at("id")

    kill()
    start([])
    expect flagged_by(record_check(a, "failed")) == [b1, x, b2, w]
  })
}

test "only a failure withdraws a check, and only its standard's last good one" {
  with_server(() => {
    Bench { a, b, p1, .. } = Bench()
    p2 = record_check(a, "passed").text_at("id")
    for id in [p1[..], record_check(b, "passed").text_at("id"), "unknown", "", a] {
      expect_refusal(withdraw(a, id), 409, "not_last_good_check")
    }

    expect_refusal(withdraw(a, p2, "passed"), 422, "not_a_failure")
    expect manager().get("/standards/{a}").json_at("is_in_service") == "true"
    expect manager().get("/standards/{a}/checks").int_at("items.size") == 2
  })
}

test "each withdrawal goes back by one more pass, until there's none" {
  with_server(() => {
    Bench { lab, a, p1, b1, x, .. } = Bench()
    p2 = record_check(a, "passed").text_at("id")
    v = lab.certify([a]).text_at("id")
    p3 = record_check(a, "passed").text_at("id")

    expect flagged_by(withdraw(a, p3)) == [v]
    expect_refusal(withdraw(a, p3), 409, "not_last_good_check")
    expect flagged_by(withdraw(a, p2)) == [b1, x, v]
    expect flagged_by(withdraw(a, p1)) == [b1, x, v]
    expect manager().get("/standards/{a}").json_at("last_good_check") == "null"
  })
}

test "a withdrawn pass never counts again, even when a later one is withdrawn" {
  with_server(() => {
    Bench { a, p1, b1, x, .. } = Bench()
    for _ in 0..2 {
      expect flagged_by(withdraw(a, record_check(a, "passed").text_at("id"))) == [b1, x]
      expect manager().get("/standards/{a}").text_at("last_good_check") == p1
    }
  })
}
