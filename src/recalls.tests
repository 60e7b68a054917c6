import server/scenarios
import ./recall_scenes { Works, counts, counts_of, ids_at, is_closed }
import ./scenes {
  Bench, certified_standard, manager, record_check, record_outside, review_flag, with_server,
}

with scenarios

test "a failure is a recall, which a customer sees only as far as it flagged their own" {
  with_server(() => {
    works = Works()
    Works { bench, acme, cole, .. } = works
    k = works.fail_a()
    for staff in [manager(), bench.lab.tom] {
      expect ids_at("/recalls", staff) == [k]
      expect counts_of(k, staff) == counts(open: 4) and not is_closed(k, staff)
    }

    seen = acme.client.get("/recalls/{k}")
    expect seen.text_at("id") == k and seen.text_at("standard") == bench.a
    expect counts_of(k, acme.client) == counts(open: 2)
    expect acme.client.get("/recalls").json_at("items") == "[{seen.body}]"

    expect ids_at("/recalls", cole.client).is_empty()
    hidden = cole.client.get("/recalls/{k}")
    expect hidden.status() == 404 and hidden.body == cole.client.get("/recalls/unknown").body
  })
}

test "a pass is no recall, and nor is a failure that flagged nothing" {
  with_server(() => {
    works = Works()
    k = works.fail_a()
    harmless = record_check(certified_standard(), "failed").text_at("id")
    for reader in [manager(), works.bench.lab.tom, works.acme.client] {
      expect ids_at("/recalls", reader) == [k]
      for id in [works.bench.p1, harmless] { expect reader.get("/recalls/{id}").status() == 404 }
    }
  })
}

test "an upheld flag is outstanding until its certificate is corrected or its standard renewed" {
  with_server(() => {
    Bench { lab, a, b, b1, x, x_job, .. } = Bench()
    k = record_check(a, "failed").text_at("id")
    expect review_flag(x, k, "upheld").status() == 201
    expect counts_of(k) == counts(open: 1, outstanding: 1)

    // B1 is no longer B's certificate, but its flag still needs a review.
    expect record_outside(b).status() == 201
    expect counts_of(k) == counts(open: 1, outstanding: 1) and not is_closed(k, lab.ann.client)
    expect lab.measure_again(x, x_job).status() == 201
    expect counts_of(k) == counts(open: 1, replaced: 1)
    expect is_closed(k, lab.ann.client) and not is_closed(k)

    expect review_flag(b1, k, "upheld").status() == 201
    expect counts_of(k) == counts(replaced: 2) and is_closed(k)
  })
}
