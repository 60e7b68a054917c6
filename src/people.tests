import server/scenarios { anonymous, count_writes_containing, kill, start }
import ./scenes { admit, expect_refusal, manager, with_server, with_token }

with scenarios

const new_customer = `{"name":"Acme","role":"customer"}`

test "only a manager adds people, and nobody adds a manager" {
  with_server(() => {
    expect anonymous().post("/people", new_customer).status() == 401
    expect with_token("eve", "a-token-that-nobody-issued").post("/people", new_customer).status()
      == 401
    expect admit("acme", "customer").client.post("/people", new_customer).status() == 403
    expect admit("tom", "technician").client.post("/people", new_customer).status() == 403
    expect manager().post("/people", `{"name":"Eve","role":"manager"}`).status() == 400
    expect manager().post("/people", new_customer).status() == 201
  })
}

test "a token outlasts a crash, though it's never written to the disk" {
  with_server(() => {
    token = manager().post("/people", new_customer).text_at("token")
    kill()
    start([])
    expect with_token("acme", token).post("/people", new_customer).status() == 403
    expect count_writes_containing("Acme") > 0 and count_writes_containing(token) == 0
  })
}

test "the lab's staff can list people a page at a time, and customers can't" {
  with_server(() => {
    (acme, tom) = (admit("acme", "customer"), admit("tom", "technician"))
    first = tom.client.get("/people?limit=1")
    expect first.int_at("items.size") == 1 and first.text_at("items.0.id") == acme.id
    second = tom.client.get("/people?limit=1&from={first.text_at("next")}")
    expect second.text_at("items.0.role") == "technician" and second.json_at("next") == "null"
    expect acme.client.get("/people").status() == 403
  })
}

test "a token stops working once a manager revokes or replaces it" {
  with_server(() => {
    tom = admit("tom", "technician")
    path = "/people/{tom.id}/token"
    expect tom.client.post(path, "").status() == 403 and tom.client.delete(path).status() == 403

    renewed = with_token("tom", manager().post(path, "").text_at("token"))
    expect tom.client.get("/people").status() == 401 and renewed.get("/people").status() == 200

    expect manager().delete(path).status() == 204
    expect renewed.get("/people").status() == 401
    expect manager().get("/people").json_at("items.0.has_token") == "false"
    expect manager().delete("/people/nobody/token").status() == 404
  })
}

test "repeating a request whose reply had a token shows no token, and adds nobody" {
  with_server(() => {
    (client, cole) =
      (manager().with_header("idempotency-key", "key"), `{"name":"Cole","role":"customer"}`)
    expect client.post("/people", cole).status() == 201
    expect_refusal(client.post("/people", cole), 409, "already_done")

    listed = manager().get("/people")
    expect listed.int_at("items.size") == 1 and listed.text_at("items.0.name") == "Cole"
  })
}
