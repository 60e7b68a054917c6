import json
import server/scenarios { Reply, kill, start }
import ./recall_scenes { ids_at }
import ./scenes {
  Bench, Job, add_standard, certificate_of, contributing, correct_outside, manager, of_standard,
  outside_body, record_check, record_outside, reread, with_field, with_server,
}

with scenarios

// `at` is the path of a certificate in a list, such as "items.0.".
fn expect_figures(reply: Reply, uncertainty: Str, expanded_uncertainty: Str, at: Str = "") {
  expect reply.json_at("{at}uncertainty") == json.quote(uncertainty)
  expect reply.json_at("{at}coverage_factor") == "2"
  expect reply.json_at("{at}expanded_uncertainty") == json.quote(expanded_uncertainty)
}

fn expect_same_after_restart(path: Str = "/certificates") {
  before = manager().get(path).json_at("items")
  kill()
  start([])
  expect manager().get(path).json_at("items") == before
}

test "every reader sees the same expanded uncertainty, alone and in a list" {
  with_server(() => {
    Bench { lab, a, b1, x, .. } = Bench()
    expect_figures(manager().get("/certificates/{certificate_of(a)}"), "0.03", "0.060")
    expect_figures(manager().get("/certificates/{b1}"), "0.05", "0.10")
    for reader in [lab.acme.client, lab.tom, manager()] {
      seen = reader.get("/certificates/{x}")
      expect_figures(seen, "0.13", "0.26")
      expect seen.text_at("standards.0.uncertainty") == "0.05"
      expect seen.text_at("contributions.0.uncertainty") == "0.12"

      listed = reader.get("/certificates")
      expect listed.json_at("items.{listed.int_at("items.size") - 1}") == seen.body
    }

    expect_same_after_restart()
  })
}

test "a standard's expanded uncertainty doesn't go into the work that's done on it" {
  with_server(() => {
    Bench { lab, b_job, x_job, .. } = Bench()
    c = add_standard("C")
    c_job = Job { ..b_job, subject: of_standard(c), contributions: contributing(0.05) }
    expect_figures(c_job.send(lab.tom), "0.058309519", "0.12")
    y_job = Job { ..x_job, standards: [c], contributions: contributing(0.08) }
    expect_figures(y_job.send(lab.tom), "0.09899495", "0.20")
    expect_same_after_restart()
  })
}

test "a correction has its own expanded uncertainty, and its original's stays" {
  with_server(() => {
    Bench { lab, a, x_job, .. } = Bench()
    z_job = Job { ..x_job, standards: [a], contributions: contributing(0.04) }
    z = z_job.send(lab.tom)
    expect_figures(z, "0.05", "0.10")
    amendment = lab.amend(z.text_at("id"), Job { ..z_job, contributions: contributing(0.09) })
    expect_figures(amendment, "0.09486833", "0.19")
    expect_figures(reread(z), "0.05", "0.10")

    expect_figures(correct_outside(a, certificate_of(a), outside_body("0.061")), "0.061", "0.13")
    expect_figures(reread(amendment), "0.09486833", "0.19")
    expect_same_after_restart()
  })
}

test "an outside certificate has an expanded uncertainty, however small or large" {
  with_server(() => {
    for (entered, shown) in [
      ("0.03", "0.060"),
      ("0.0625", "0.13"),
      ("0.0498", "0.10"),
      ("0.498", "1.0"),
      ("4.98", "10"),
      ("1238", "2500"),
      ("0", "0"),
      ("0.000000001", "0.0000000020"),
      ("1000000000", "2000000000"),
    ] {
      expect_figures(record_outside(add_standard("block"), outside_body(entered)), entered, shown)
    }

    expect_same_after_restart()
  })
}

test "a recall shows the expanded uncertainty, but doesn't filter by it" {
  with_server(() => {
    Bench { lab, b, x, .. } = Bench()
    path = "/recalls/{record_check(b, "failed").text_at("id")}/certificates"
    for reader in [lab.acme.client, lab.tom, manager()] {
      expect_figures(reader.get(path), "0.13", "0.26", at: "items.0.")
      expect ids_at("{path}?min_uncertainty=0.13&unit=um", reader) == [x]
      expect ids_at("{path}?min_uncertainty=0.2&unit=um", reader).is_empty()
    }

    expect_same_after_restart(path)
  })
}

test "nobody can send an expanded uncertainty or a coverage factor" {
  with_server(() => {
    Bench { lab, a, x_job, .. } = Bench()
    before = ids_at("/certificates")
    for (name, value) in [("expanded_uncertainty", `"0.26"`), ("coverage_factor", "2")] {
      body = with_field(json.encode(x_job), name, value)
      expect lab.tom.post("/certificates", body).status() == 400
      expect record_outside(a, with_field(outside_body("0.13"), name, value)).status() == 400
    }

    expect ids_at("/certificates") == before
  })
}
