import json
import server/scenarios { TestClient }
import ./recall_scenes { Verdict, Works }
import ./scenes {
  Bench, Job, certified_standard, manager, outside_body, review_flag, with_field, with_server,
}

with scenarios

fn expect_takes_null(by: TestClient, path: Str, body: Str, fields: [Str]) {
  var with_nulls = Text(body)
  for field in fields { with_nulls = with_field(with_nulls, field, "null") }
  expect by.post(path, with_nulls).status() == 201
}

test "each field that a body may leave out may be null instead" {
  with_server(() => {
    works = Works()
    Bench { lab, a, x_job, .. } = works.bench
    k = works.fail_a()
    expect review_flag(works.y, k, "upheld").status() == 201
    job = json.encode(Job { ..x_job, standards: [certified_standard()] })
    verdict = json.encode(Verdict { decision: "cleared", expected: 3 })

    expect_takes_null(lab.tom, "/certificates", job, ["corrects", "measured_again"])
    path = "/standards/{a}"
    expect_takes_null(manager(), "{path}/outside-certificates", outside_body(), ["corrects"])
    expect_takes_null(manager(), "{path}/checks", `{"outcome":"passed"}`, ["note", "withdraws"])

    (recall, bolt) = ("/recalls/{k}", works.bolt.client)
    expect_takes_null(manager(), "{recall}/reviews", verdict, [
      "subject", "min_uncertainty", "unit",
    ])
    expect_takes_null(bolt, "{recall}/acknowledgements", `{"expect":1}`, ["subject", "note"])
  })
}
