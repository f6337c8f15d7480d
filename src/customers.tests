import server/scenarios { anonymous, kill, start }
import ./scenes { add_customer, operator, with_server }

test "only an operator adds a customer, whose id is then taken for good" with scenarios {
  with_server(() => {
    expect anonymous().post("/customers", `{"id":"acme","name":"Acme"}`).status() == 401
    expect operator().post("/customers", `{"id":"a/b","name":"Acme"}`).status() == 400
    add_customer("acme")

    kill()
    start([])
    expect operator().post("/customers", `{"id":"acme","name":"Other"}`).status() == 409
  })
}

test "a key opens its own customer until it's revoked" with scenarios {
  with_server(() => {
    for id in ["acme", "bolt"] { add_customer(id) }
    ann = scenes.issue_key("acme", "Ann", "admin")
    expect ann.client.get("/customers/acme").text_at("name") == "acme Ltd"
    expect ann.client.get("/customers/bolt").status() == 404
    expect ann.client.get("/customers").status() == 403
    expect operator().get("/customers/acme/keys").text_at("keys.0.email") == "ann@acme.example"

    expect operator().delete(ann.key_path).status() == 204
    expect ann.client.get("/customers/acme").status() == 401
  })
}

test "customers are listed a page at a time" with scenarios {
  with_server(() => {
    for id in ["bolt", "acme"] { add_customer(id) }
    first = operator().get("/customers?limit=1")
    expect first.text_at("customers.0.id") == "acme"
    second = operator().get("/customers?limit=1&cursor={first.text_at("next")}")
    expect second.text_at("customers.0.id") == "bolt"
  })
}
