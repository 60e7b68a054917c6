// Helpers for the tests that run the real server on a simulated network, disk and clock.
import json
import server/scenarios { TestClient, as_user }
import ./main

const manager_token = "the-quality-managers-token"

// The scene begins on 2027-03-01.
pub fn with_server(scene: fn()) {
  scenarios.run(main.main, settings: ["MANAGER_TOKENS=quinn:{manager_token}"], scene)
}

pub fn with_token(name: Str, token: Str) -> TestClient {
  as_user(name).with_header("authorization", "Bearer {token}")
}

pub fn manager() -> TestClient { with_token("quinn", manager_token) }

pub data Admitted { id: Text, client: TestClient }

pub fn admit(name: Str, role: Str) -> Admitted {
  reply = manager().post("/people", json.object().put("name", name).put("role", role).finish())
  Admitted { id: reply.text_at("id"), client: with_token(name, reply.text_at("token")) }
}

// Returns the id of a new standard, which has no certificate yet.
pub fn add_standard(name: Str) -> Text {
  manager().post("/standards", json.object().put("name", name).finish()).text_at("id")
}
