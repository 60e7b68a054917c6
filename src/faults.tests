// Requests that overlap, and a machine that fails beneath them.
import tasks
import server/scenarios { Reply }
import ./recall_scenes {
  Works, acknowledge_for, acknowledge_own, counts, counts_of, expect_changed, review_in_bulk,
}
import ./scenes {
  Bench, Job, Lab, certified_standard, is_flagged, manager, of_customer, record_check, reread,
  review_flag, with_server, withdraw,
}

with scenarios

test "work that races a failed check is either refused or flagged" {
  with_server(() => {
    (lab, primary) = (Lab(), certified_standard())
    working = lab.standard_on([primary])
    replies = simulate(only: [], () => tasks.map_index(4, i => match i {
      0 => lab.certify([primary])
      1 => record_check(primary, "failed")
      else => lab.certify([working])
    }))

    for reply in [replies[0], replies[2], replies[3]] {
      expect reply.status() == 409 or is_flagged(reply)
    }
  })
}

test "an amendment that races its original's flag is either refused or flagged" {
  with_server(() => {
    Bench { lab, b, x, x_job, .. } = Bench()
    replies = simulate(only: [], () => tasks.map_index(2, i => {
      if i == 0 { lab.amend(x, x_job) } else { record_check(b, "failed") }
    }))

    expect replies[0].status() == 409 or is_flagged(replies[0])
  })
}

test "of two standards calibrated against each other at once, only one is" {
  with_server(() => {
    (lab, pair) = (Lab(), [certified_standard(), certified_standard()])
    statuses = simulate(
      only: [],
      () => tasks.map_index(2, i => lab.calibrate(pair[i], [pair[1 - i]]).status()),
    )
    expect statuses.sorted() == [201, 409]
  })
}

test "of two corrections at once, or two reviews, only one is kept" {
  with_server(() => {
    (lab, block) = (Lab(), certified_standard())
    id = lab.certify([block]).text_at("id")
    check = record_check(block, "failed").text_at("id")
    job = Job { subject: of_customer(lab.acme.id), standards: [certified_standard()] }
    statuses = simulate(only: [], () => tasks.map_index(4, i => {
      reply = if i < 2 { lab.measure_again(id, job) } else { review_flag(id, check, "cleared") }
      reply.status()
    }))

    expect statuses[..2].sorted() == [201, 409] and statuses[2..].sorted() == [201, 409]
  })
}

test "of two failures that withdraw the same pass at once, only one is kept" {
  with_server(() => {
    Bench { a, p1, .. } = Bench()
    p2 = record_check(a, "passed").text_at("id")
    statuses = simulate(only: [], () => tasks.map_index(2, _ => withdraw(a, p2).status()))
    expect statuses.sorted() == [201, 409]
    expect manager().get("/standards/{a}").text_at("last_good_check") == p1
  })
}

test "of two bulk reviews and a single one at once, only one is kept" {
  with_server(() => {
    works = Works()
    k = works.fail_a()
    statuses = simulate(only: [], () => tasks.map_index(3, i => match i {
      0 => review_in_bulk(k, "cleared", 4).status()
      1 => review_in_bulk(k, "upheld", 4).status()
      else => review_flag(works.y, k, "cleared").status()
    }))

    outcomes = [counts(cleared: 4), counts(outstanding: 4), counts(open: 3, cleared: 1)]
    expect statuses.sorted() == [201, 409, 409]
    expect statuses.find(201) is some(winner) and counts_of(k) == outcomes[winner]
  })
}

test "acknowledgements that race each other and a review each take just the one flag they expect" {
  with_server(() => {
    works = Works()
    Works { bench, acme, z, .. } = works
    k = works.fail_a()
    expect review_flag(bench.x, k, "upheld").status() == 201
    statuses = simulate(only: [], () => tasks.map_index(3, i => match i {
      0 => acknowledge_own(k, acme.client, 1).status()
      1 => acknowledge_for(k, acme.id, "telephoned", 1).status()
      else => review_flag(z, k, "upheld").status()
    }))

    // If Z was upheld between them, each has acknowledged one flag.
    accepted = statuses[..2].count(it => it == 201)
    expect statuses[2] == 201 and statuses.all(it => it is 201 | 409)
    expect counts_of(k, acme.client) == counts(acknowledged: accepted, outstanding: 2 - accepted)
  })
}

fn issue_once(lab: Lab, standard: Str, key: Int) -> Reply {
  job = Job { subject: of_customer(lab.acme.id), standards: [standard] }
  job.send(lab.tom.with_header("idempotency-key", "key-{key}"))
}

test "whatever fails, an issued certificate is kept, and a retry doesn't issue it twice" {
  with_server(() => {
    (lab, block) = (Lab(), certified_standard())
    replies = simulate(() => tasks.map_index(2, key => issue_once(lab, block, key)))
    for reply in replies {
      if reply.end is :status(201) { expect reread(reply).body == reply.body }
    }

    for key in 0..2 { expect issue_once(lab, block, key).status() == 201 }
    expect lab.acme.client.get("/certificates").int_at("items.size") == 2
  })
}

test "whatever fails, a failed check is saved with all of its flags or not at all" {
  with_server(() => {
    (lab, primary) = (Lab(), certified_standard())
    _ = lab.certify([lab.standard_on([primary])])
    path = "/standards/{primary}/checks"
    reply = simulate(() => manager().post(path, `{"outcome":"failed"}`))

    checks = manager().get(path).int_at("items.size")
    if reply.end is :status(201) { expect checks == 1 }
    expect manager().get("/open-flags").int_at("items.size") == 2 * checks
  })
}

test "whatever fails, a bulk review is saved whole or not at all" {
  with_server(() => {
    k = Works().fail_a()
    reply = simulate(() => review_in_bulk(k, "upheld", 4))
    expect counts_of(k) == counts(outstanding: 4)
      or (reply.end is not :status(201) and counts_of(k) == counts(open: 4))
  })
}

test "whatever fails, an acknowledgement is saved whole or not at all, and is safe to retry" {
  with_server(() => {
    works = Works()
    k = works.fail_a()
    expect_changed(review_in_bulk(k, "upheld", 4), 4)
    acme = works.acme.client.with_header("idempotency-key", "key")
    reply = simulate(() => acknowledge_own(k, acme, 2))
    done = counts(acknowledged: 2, outstanding: 2)
    expect counts_of(k) == done
      or (reply.end is not :status(201) and counts_of(k) == counts(outstanding: 4))

    expect_changed(acknowledge_own(k, acme, 2), 2)
    expect counts_of(k) == done
  })
}
