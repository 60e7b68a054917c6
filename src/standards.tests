import server/scenarios
import ./scenes { add_standard, admit, manager, with_server }

with scenarios

test "a manager registers standards, and only the lab's staff can see them" {
  with_server(() => {
    (acme, tom) = (admit("acme", "customer").client, admit("tom", "technician").client)
    id = add_standard("gauge block")
    expect tom.get("/standards/{id}").text_at("name") == "gauge block"
    expect tom.get("/standards").text_at("items.0.id") == id
    expect tom.get("/standards/unknown").status() == 404

    expect tom.post("/standards", `{"name":"mine"}`).status() == 403
    expect manager().post("/standards", `{"name":" "}`).status() == 400
    expect acme.get("/standards").status() == 403 and acme.get("/standards/{id}").status() == 403
  })
}
