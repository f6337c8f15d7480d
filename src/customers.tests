import server/scenarios { anonymous, kill, start }
import ./scenes { add_customer, operator, with_server }

test "only an operator adds a customer, whose id is then taken for good" with scenarios {
  with_server(() => {
    expect anonymous().post("/customers", `{"id":"acme","name":"Acme"}`).status() == 401
    expect operator().post("/customers", `{"id":"a/b","name":"Acme"}`).status() == 400
    add_customer("acme")

    kill()
    start([])
    expect operator().post("/customers", `{"id":"acme","name":"Other"}`).status() == 409
  })
}
