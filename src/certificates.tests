import server/scenarios
import ./scenes {
  add_standard, admit, expect_refusal, manager, outside_body, record_outside, with_server,
}

with scenarios

test "a manager records another lab's certificate, which becomes the standard's own" {
  with_server(() => {
    block = add_standard("gauge block")
    expect manager().get("/standards/{block}").json_at("certificate") == "null"

    recorded = record_outside(block, outside_body("0.250"))
    id = recorded.text_at("id")
    expect recorded.status() == 201 and recorded.text_at("uncertainty") == "0.25"
    expect recorded.text_at("outside.lab") == "National Lab"
    expect manager().get("/certificates/{id}").body == recorded.body
    expect manager().get("/standards/{block}").text_at("certificate") == id

    newer = record_outside(block).text_at("id")
    _ = record_outside(add_standard("another"))
    expect manager().get("/standards/{block}").text_at("certificate") == newer
    expect manager().get("/certificates?subject={block}").int_at("items.size") == 2
    expect manager().get("/certificates").int_at("items.size") == 3
  })
}

test "an outside certificate needs a manager, a standard, a sound figure and a date to come" {
  with_server(() => {
    block = add_standard("gauge block")
    tom = admit("tom", "technician").client
    expect tom.post("/standards/{block}/outside-certificates", outside_body()).status() == 403
    expect_refusal(record_outside("unknown"), 422, "unknown_standard")
    for figure in ["-1", "0.0000000001", "1000000001", "NaN"] {
      expect record_outside(block, outside_body(figure)).status() == 400
    }

    expect_refusal(record_outside(block, outside_body("1", "2027-02-28")), 422, "already_expired")
    expect record_outside(block, outside_body("1", "2027-03-01")).status() == 201
  })
}
