// Helpers for the tests that run the real server on a simulated network, disk and clock.
import json
import server/scenarios { Reply, TestClient, as_user }
import ./main

const manager_token = "the-quality-managers-token"

// The scene begins on 2027-03-01.
pub fn with_server(scene: fn()) {
  scenarios.run(main.main, settings: ["MANAGER_TOKENS=quinn:{manager_token}"], scene)
}

pub fn with_token(name: Str, token: Str) -> TestClient {
  as_user(name).with_header("authorization", "Bearer {token}")
}

pub fn manager() -> TestClient { with_token("quinn", manager_token) }

pub data Admitted { id: Text, client: TestClient }

pub fn admit(name: Str, role: Str) -> Admitted {
  reply = manager().post("/people", json.object().put("name", name).put("role", role).finish())
  Admitted { id: reply.text_at("id"), client: with_token(name, reply.text_at("token")) }
}

// Returns the id of a new standard, which has no certificate yet.
pub fn add_standard(name: Str) -> Text {
  manager().post("/standards", json.object().put("name", name).finish()).text_at("id")
}

pub fn outside_body(uncertainty: Str = "3", valid_until: Str = "2030-01-01") -> Text {
  json.object()
    .put("lab", "National Lab")
    .put("number", "N-1")
    .put("measurement", "10 mm + 2 um")
    .put("unit", "um")
    .put("uncertainty", uncertainty)
    .put("valid_until", valid_until)
    .finish()
}

pub fn record_outside(standard: Str, body: Str = outside_body()) -> Reply {
  manager().post("/standards/{standard}/outside-certificates", body)
}

pub fn expect_refusal(reply: Reply, status: Int, code: Str) {
  expect reply.status() == status and reply.text_at("error") == code
}
