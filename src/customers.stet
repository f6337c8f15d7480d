// The operator's routes for adding customers.
import error
import json { Json }
import server/http { Created, Reply, Request, Response, Staff }
import server/verbs { Verbs }
import ./state { Customer, CustomerId, CustomerName, database }

pub fn add_routes(edit router: http.Router<Text>) { router.write("POST /customers", add) }

data NamedCustomer is Json { id: CustomerId, name: CustomerName }

fn add(caller: Staff<Text>, request: Request, new: NamedCustomer) -> Response {
  database.write(request, caller, (state, _) => {
    if state.customers.has(new.id) { fail error.conflict("that id is taken", code: "taken") }
    state.customers.insert(new.id, Customer { name: new.name })
    Created(new).respond()
  })
}
