import json
import server/scenarios { kill, start }
import ./lab/records { Contribution }
import ./scenes {
  Job, Lab, certified_standard, of_customer, of_standard, add_standard, admit, expect_refusal,
  certificate_of, correct_outside, manager, outside_body, record_check, record_outside, with_server,
}

with scenarios

test "a manager records another lab's certificate, which becomes the standard's own" {
  with_server(() => {
    block = add_standard("gauge block")
    expect manager().get("/standards/{block}").json_at("certificate") == "null"

    recorded = record_outside(block, outside_body("0.250"))
    id = recorded.text_at("id")
    expect recorded.status() == 201 and recorded.text_at("uncertainty") == "0.25"
    expect recorded.text_at("outside.lab") == "National Lab"
    expect manager().get("/certificates/{id}").body == recorded.body
    expect manager().get("/standards/{block}").text_at("certificate") == id

    newer = record_outside(block).text_at("id")
    _ = record_outside(add_standard("another"))
    expect manager().get("/standards/{block}").text_at("certificate") == newer
    expect manager().get("/certificates?subject={block}").int_at("items.size") == 2
    expect manager().get("/certificates").int_at("items.size") == 3
  })
}

test "an outside certificate has one contribution, and may be corrected to a later date" {
  with_server(() => {
    a = certified_standard("0.03")
    shown = manager().get("/certificates/{certificate_of(a)}")
    expect shown.json_at("standards") == "[]"
    expect shown.json_at("contributions") == `[{"source":"National Lab","uncertainty":"0.03"}]`

    correction = correct_outside(a, shown.text_at("id"), outside_body("0.03", "2099-06-01"))
    expect correction.status() == 201 and certificate_of(a) == correction.text_at("id")
  })
}

test "an outside certificate needs a manager, a standard, a sound figure and a date to come" {
  with_server(() => {
    block = add_standard("gauge block")
    tom = admit("tom", "technician").client
    expect tom.post("/standards/{block}/outside-certificates", outside_body()).status() == 403
    expect record_outside("unknown").status() == 404
    for figure in ["-1", "0.0000000001", "1000000001", "NaN"] {
      expect record_outside(block, outside_body(figure)).status() == 400
    }

    expect_refusal(record_outside(block, outside_body("1", "2027-02-28")), 422, "already_expired")
    expect record_outside(block, outside_body("1", "2027-03-01")).status() == 201
  })
}

test "the uncertainty takes in each standard's own, and a later calibration doesn't move it" {
  with_server(() => {
    lab = Lab()
    working = lab.standard_on([certified_standard("3")])
    issued = lab.certify([working, certified_standard("20")])
    expect issued.text_at("standards.0.uncertainty") == "5"
    expect issued.text_at("uncertainty") == "21"  // the root of 4² + 5² + 20²

    expect record_outside(working, outside_body("0")).status() == 201
    expect lab.acme.client.get("/certificates/{issued.text_at("id")}").body == issued.body
    expect lab.certify([working]).text_at("uncertainty") == "4"
  })
}

test "a certificate needs a technician, a known subject and certified standards in its unit" {
  with_server(() => {
    (lab, block) = (Lab(), certified_standard())
    job = Job { subject: of_customer(lab.acme.id), standards: [block] }
    expect job.send(manager()).status() == 403 and job.send(lab.acme.client).status() == 403

    expect lab.certify([]).status() == 400 and lab.certify([block, block]).status() == 400
    expect_refusal(lab.certify([block, "unknown"]), 422, "unknown_standard")
    expect_refusal(lab.certify([add_standard("new")]), 409, "uncertified_standard")
    expect_refusal(lab.certify([certified_standard("1000000000")]), 422, "too_large")
    expect_refusal(Job { ..job, unit: "mm" }.send(lab.tom), 422, "unit_mismatch")
    expect_refusal(lab.calibrate("unknown", [block]), 422, "unknown_standard")
    for id in ["unknown", admit("tess", "technician").id[..]] {
      expect_refusal(Job { ..job, subject: of_customer(id) }.send(lab.tom), 422, "unknown_customer")
    }

    expect lab.acme.client.get("/certificates").int_at("items.size") == 0
  })
}

test "a customer reads only their own certificates" {
  with_server(() => {
    (lab, bolt) = (Lab(), admit("bolt", "customer").client)
    issued = lab.certify([certified_standard()])
    (id, of_block) = (issued.text_at("id"), issued.text_at("standards.0.certificate"))
    listed = lab.acme.client.get("/certificates")
    expect listed.int_at("items.size") == 1 and listed.text_at("items.0.id") == id
    expect lab.acme.client.get("/certificates/{of_block}").status() == 404

    expect bolt.get("/certificates/{id}").status() == 404
    for query in [
      "",
      "?subject={lab.acme.id}",
      "?subject={issued.text_at("standards.0.standard")}",
    ] {
      expect bolt.get("/certificates{query}").int_at("items.size") == 0
    }
  })
}

test "a certificate says all that was sent for it, and who issued it and when" {
  with_server(() => {
    (tom, acme, block) =
      (admit("tom", "technician"), admit("acme", "customer"), add_standard("block"))
    outside = record_outside(block, outside_body("12", "2029-05-06"))
    expect outside.json_at("subject") == json.encode(of_standard(block))
    expect outside.json_at("outside") == `{"lab":"National Lab","number":"N-1"}`
    expect outside.text_at("measurement") == "10 mm + 2 um" and outside.text_at("unit") == "um"
    expect outside.text_at("valid_until") == "2029-05-06"
    expect outside.text_at("issued_by") == "quinn"

    job = Job {
      subject: of_customer(acme.id),
      standards: [block],
      contributions: [
        Contribution { source: "drift", uncertainty: 4 },
        Contribution { source: "heat", uncertainty: 3 },
      ],
      valid_until: "2028-02-29",
    }

    seen = acme.client.get("/certificates/{job.send(tom.client).text_at("id")}")
    expect seen.json_at("subject") == json.encode(job.subject)
    expect seen.text_at("measurement") == job.measurement and seen.text_at("unit") == "um"
    expect seen.json_at("contributions")
      == `[{"source":"drift","uncertainty":"4"},{"source":"heat","uncertainty":"3"}]`
    expect seen.text_at("standards.0.standard") == block
    expect seen.text_at("standards.0.name") == "block"
    expect seen.text_at("uncertainty") == "13" and seen.text_at("valid_until") == "2028-02-29"
    expect seen.text_at("issued_by") == tom.id and seen.is_time_near("issued_at", 0s)
  })
}

test "a repeated request gets its first reply" {
  with_server(() => {
    (lab, block) = (Lab(), certified_standard())
    job = Job { subject: of_customer(lab.acme.id), standards: [block], measurement: "<1 \"µm\"\n" }
    for (sender, path, body) in [
      (lab.tom, "/certificates", json.encode(job)),
      (manager(), "/standards/{block}/outside-certificates", outside_body()),
    ] {
      client = sender.with_header("idempotency-key", "key")
      (first, again) = (client.post(path, body), client.post(path, body))
      expect again.status() == 201 and again.body == first.body and again.contains("x-already-done")
    }
  })
}

test "a repeated request doesn't show a later flag, even after a restart" {
  with_server(() => {
    (lab, a) = (Lab(), certified_standard("0.03"))
    job = Job { subject: of_customer(lab.acme.id), standards: [a] }
    tom = lab.tom.with_header("idempotency-key", "key")
    x = job.send(tom)
    _ = record_check(a, "failed")
    kill()
    start([])

    again = job.send(tom)
    expect again.status() == 201 and again.body == x.body and again.json_at("is_flagged") == "false"
    listed = lab.acme.client.get("/certificates")
    expect listed.int_at("items.size") == 1 and listed.text_at("items.0.id") == x.text_at("id")
    expect listed.json_at("items.0.is_flagged") == "true"
  })
}

test "a reply that was saved without an expanded uncertainty is repeated with one" {
  repeated = upgrade_older_repeat(http.json(201, `{"id":"X","uncertainty":"0.13"}`).as_repeat())
  expect repeated.status == 201 and repeated.is_repeat
  expect repeated.bytes()?.utf8()
    == `{"id":"X","uncertainty":"0.13","coverage_factor":2,"expanded_uncertainty":"0.26"}`
}
