import server/scenarios { anonymous, count_writes_containing, kill, start }
import ./scenes { admit, manager, with_server, with_token }

with scenarios

const new_customer = `{"name":"Acme","role":"customer"}`

test "only a manager adds people, and nobody adds a manager" {
  with_server(() => {
    expect anonymous().post("/people", new_customer).status() == 401
    expect with_token("eve", "a-token-that-nobody-issued").post("/people", new_customer).status()
      == 401
    expect admit("ann", "customer").client.post("/people", new_customer).status() == 403
    expect admit("tom", "technician").client.post("/people", new_customer).status() == 403
    expect manager().post("/people", `{"name":"Eve","role":"manager"}`).status() == 400
    expect manager().post("/people", new_customer).status() == 201
  })
}

test "a token outlasts a crash, though it's never written to the disk" {
  with_server(() => {
    token = manager().post("/people", new_customer).text_at("token")
    kill()
    start([])
    expect with_token("acme", token).post("/people", new_customer).status() == 403
    expect count_writes_containing("Acme") > 0 and count_writes_containing(token) == 0
  })
}
