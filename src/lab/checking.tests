import server/scenarios { kill, start }
import ../scenes { Bench, flagged_by, manager, record_check, with_server, withdraw }

with scenarios

test "a failure that withdraws a mistaken pass flags the work since the real last good check" {
  with_server(() => {
    Bench { lab, a, b, p1, b1, x, b_job, .. } = Bench()
    p2 = record_check(a, "passed")
    b2 = lab.amend(b1, b_job).text_at("id")
    w = lab.certify([b]).text_at("id")
    expect flagged_by(record_check(a, "failed")).is_empty()

    failure = withdraw(a, p2.text_at("id"))
    expect failure.status() == 201
    expect flagged_by(failure) == [b1, x, b2, w]
    standard = manager().get("/standards/{a}")
    expect standard.json_at("is_in_service") == "false"
      and standard.text_at("last_good_check") == p1

    checks = manager().get("/standards/{a}/checks")
    expect checks.json_at("items.1") == p2.body and p2.json_at("withdraws") == "null"
    expect checks.text_at("items.3.withdraws") == p2.text_at("id")

    kill()
    start([])
    expect flagged_by(record_check(a, "failed")) == [b1, x, b2, w]
  })
}
