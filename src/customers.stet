// The routes for customers, and for the keys that their administrators and finance staff hold.
import codec
import error
import json { Json }
import server/auth
import server/http { Created, Reply, Request, Response, SignedIn, Staff }
import server/verbs { Verbs }
import ./access
import ./email
import ./paging { Paging }
import ./state { Customer, CustomerId, CustomerName, Key, KeyRole, database }

pub fn add_routes(edit router: http.Router<Text>) {
  router.write("POST /customers", add)
  router.read("GET /customers", list)
  router.read("GET /customers/:customer", show)
  router.write("POST /customers/:customer/keys", issue_key)
  router.read("GET /customers/:customer/keys", list_keys)
  router.write("DELETE /customers/:customer/keys/:id", revoke_key)
}

data NamedCustomer is Json { id: CustomerId, name: CustomerName }

fn add(caller: Staff<Text>, request: Request, new: NamedCustomer) -> Response {
  database.write(request, caller, (state, _) => {
    if state.customers.has(new.id) { fail error.conflict("that id is taken", code: "taken") }
    state.customers.insert(new.id, Customer { name: new.name })
    Created(new).respond()
  })
}

data CustomerList is Json { customers: List<NamedCustomer>, next: Text? }

fn list(_: Staff<Text>, request: Request, paging: Paging) -> CustomerList {
  database.read(request, state => {
    page = state.customers.all().page(paging.cursor, paging.limit, (id, customer) => {
      NamedCustomer { id, name: customer.name }
    })

    CustomerList { customers: page.items, next: page.next }
  })
}

fn show(caller: SignedIn<Text>, request: Request, customer: Str) -> NamedCustomer {
  database.read(request, state => {
    id = access.viewer(state, caller, customer, :billing).customer
    NamedCustomer { id, name: error.found(state.customers.get(id)).name }
  })
}

data NewKey is Json { email: email.Mailable, role: KeyRole }
data KeyView is Json { id: Text, email: Text, role: KeyRole }

fn issue_key(caller: Staff<Text>, request: Request, customer: Str, new: NewKey) -> Response {
  token = auth.new_token()
  key = Key { email: email.for_mail(new.email), role: new.role, hash: codec.hex(token.hash) }
  database.write(request, caller, (state, tx) => {
    if not state.customers.has(customer) { fail error.not_found() }
    id = tx.new_id()
    state.keys.insert((customer, id), key)
    http.json_of(201, KeyView { id, email: key.email, role: key.role }).with_token("token", token)
  })
}

data KeyList is Json { keys: List<KeyView>, next: Text? }

fn list_keys(_: Staff<Text>, request: Request, customer: Str, paging: Paging) -> KeyList {
  database.read(request, state => {
    if not state.customers.has(customer) { fail error.not_found() }
    page = state.keys.all().under(customer).page(paging.cursor, paging.limit, ((_, id), key) => {
      KeyView { id, email: key.email, role: key.role }
    })

    KeyList { keys: page.items, next: page.next }
  })
}

fn revoke_key(caller: Staff<Text>, request: Request, customer: Str, id: Str) -> Response {
  database.write(request, caller, (state, _) => {
    if not state.keys.has((customer, id)) { fail error.not_found() }
    state.keys.remove((customer, id))
    http.empty(204)
  })
}
