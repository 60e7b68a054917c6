import server/scenarios
import ./scenes {
  Lab, certificate_of, certified_standard, expect_refusal, is_flagged, manager, record_check,
  reread, review_flag, with_server,
}

with scenarios

test "only a manager reviews a flag, and only once, and its customer sees why" {
  with_server(() => {
    (lab, block) = (Lab(), certified_standard())
    id = lab.certify([block]).text_at("id")
    check = record_check(block, "failed").text_at("id")
    expect lab.tom.get("/open-flags").text_at("items.0.subject.customer") == lab.acme.id
    expect lab.acme.client.get("/open-flags").status() == 403

    for client in [lab.tom, lab.acme.client] {
      expect review_flag(id, check, "cleared", client).status() == 403
    }

    expect review_flag(id, "unknown", "cleared").status() == 404
    expect review_flag(id, check, "upheld").status() == 201
    expect_refusal(review_flag(id, check, "cleared"), 409, "already_reviewed")
    expect lab.tom.get("/open-flags").int_at("items.size") == 0

    seen = lab.acme.client.get("/certificates/{id}")
    expect seen.json_at("is_flagged") == "true"
    expect seen.text_at("flags.0.review.reason") == "The drift was measured."
  })
}

test "a chain opens again only when every flag in it is cleared" {
  with_server(() => {
    (lab, primary) = (Lab(), certified_standard())
    middle = lab.standard_on([primary])
    working = lab.standard_on([middle])
    issued = lab.certify([working])
    check = record_check(primary, "failed").text_at("id")
    expect manager().get("/open-flags").text_at("items.0.certificate") == certificate_of(middle)

    expect review_flag(certificate_of(working), check, "cleared").status() == 201
    expect_refusal(lab.certify([working]), 409, "flagged_chain")
    expect review_flag(certificate_of(middle), check, "cleared").status() == 201
    expect lab.certify([working]).status() == 201
    expect is_flagged(issued)  // It needs a review of its own.
  })
}

test "each failure raises its own flag, and one that's upheld closes the chain for good" {
  with_server(() => {
    (lab, primary) = (Lab(), certified_standard())
    working = lab.standard_on([primary])
    first = record_check(primary, "failed").text_at("id")
    expect review_flag(certificate_of(working), first, "cleared").status() == 201
    issued = lab.certify([working])

    second = record_check(primary, "failed").text_at("id")
    expect is_flagged(issued) and reread(issued).int_at("flags.size") == 1
    expect review_flag(certificate_of(working), second, "upheld").status() == 201
    _ = record_check(primary, "passed")
    expect_refusal(lab.certify([working]), 409, "flagged_chain")
  })
}
