// Requests that overlap, and a machine that fails beneath them.
import tasks
import server/scenarios { Reply }
import ./scenes {
  Bench, Job, Lab, certified_standard, is_flagged, manager, of_customer, record_check, reread,
  review_flag, with_server, withdraw,
}

with scenarios

test "work that races a failed check is either refused or flagged" {
  with_server(() => {
    (lab, primary) = (Lab(), certified_standard())
    working = lab.standard_on([primary])
    replies = simulate(only: [], () => tasks.map_index(4, i => match i {
      0 => lab.certify([primary])
      1 => record_check(primary, "failed")
      else => lab.certify([working])
    }))

    for reply in [replies[0], replies[2], replies[3]] {
      expect reply.status() == 409 or is_flagged(reply)
    }
  })
}

test "an amendment that races its original's flag is either refused or flagged" {
  with_server(() => {
    Bench { lab, b, x, x_job, .. } = Bench()
    replies = simulate(only: [], () => tasks.map_index(2, i => {
      if i == 0 { lab.amend(x, x_job) } else { record_check(b, "failed") }
    }))

    expect replies[0].status() == 409 or is_flagged(replies[0])
  })
}

test "of two standards calibrated against each other at once, only one is" {
  with_server(() => {
    (lab, pair) = (Lab(), [certified_standard(), certified_standard()])
    statuses = simulate(
      only: [],
      () => tasks.map_index(2, i => lab.calibrate(pair[i], [pair[1 - i]]).status()),
    )
    expect statuses.sorted() == [201, 409]
  })
}

test "of two corrections at once, or two reviews, only one is kept" {
  with_server(() => {
    (lab, block) = (Lab(), certified_standard())
    id = lab.certify([block]).text_at("id")
    check = record_check(block, "failed").text_at("id")
    fix = Job {
      subject: of_customer(lab.ann.id),
      standards: [certified_standard()],
      corrects: id,
      measured_again: true,
    }

    statuses = simulate(only: [], () => tasks.map_index(4, i => {
      if i < 2 { fix.send(lab.tom).status() } else { review_flag(id, check, "cleared").status() }
    }))

    expect statuses[..2].sorted() == [201, 409] and statuses[2..].sorted() == [201, 409]
  })
}

test "of two failures that withdraw the same pass at once, only one is kept" {
  with_server(() => {
    Bench { a, p1, .. } = Bench()
    p2 = record_check(a, "passed").text_at("id")
    statuses = simulate(only: [], () => tasks.map_index(2, _ => withdraw(a, p2).status()))
    expect statuses.sorted() == [201, 409]
    expect manager().get("/standards/{a}").text_at("last_good_check") == p1
  })
}

fn issue_once(lab: Lab, standard: Str, key: Int) -> Reply {
  job = Job { subject: of_customer(lab.ann.id), standards: [standard] }
  job.send(lab.tom.with_header("idempotency-key", "key-{key}"))
}

test "whatever fails, an issued certificate is kept, and a retry doesn't issue it twice" {
  with_server(() => {
    (lab, block) = (Lab(), certified_standard())
    replies = simulate(() => tasks.map_index(2, key => issue_once(lab, block, key)))
    for reply in replies {
      if reply.end is :status(201) { expect reread(reply).body == reply.body }
    }

    for key in 0..2 { expect issue_once(lab, block, key).status() == 201 }
    expect lab.ann.client.get("/certificates").int_at("items.size") == 2
  })
}

test "whatever fails, a failed check is saved with all of its flags or not at all" {
  with_server(() => {
    (lab, primary) = (Lab(), certified_standard())
    _ = lab.certify([lab.standard_on([primary])])
    path = "/standards/{primary}/checks"
    reply = simulate(() => manager().post(path, `{"outcome":"failed"}`))

    checks = manager().get(path).int_at("items.size")
    if reply.end is :status(201) { expect checks == 1 }
    expect manager().get("/open-flags").int_at("items.size") == 2 * checks
  })
}
