// Who is calling, and what they may do. Handlers don't test the caller themselves.
import codec
import error
import settings
import server/auth
import server/config
import server/http { SignedIn }
import server/store
import ./state {
  Customer, Key, KeyRole, State, customer_role, database, operator_role, product_role,
}

// The vendor's own credentials, which come from the settings.
pub data VendorTokens { operators: config.Tokens, product: config.Tokens }

pub fn read_vendor_tokens() -> VendorTokens {
  operators = config.tokens_from_env("OPERATOR_TOKENS")
  product = config.tokens_from_env("PRODUCT_TOKENS")

  // A token in both would make the product an operator, and a name in both would be one caller.
  if product.overlaps(operators) or product.names().any(name => operators.has(name)) {
    fail settings.invalid("PRODUCT_TOKENS", "it can't share a name or a token with OPERATOR_TOKENS")
  }

  VendorTokens { operators, product }
}

// Someone at a customer signs in with a key, and their id is the key's.
pub fn sign_in(tokens: VendorTokens, request: http.SignInRequest) -> auth.SignIn<Text> {
  if auth.verify_token(request.bearer(), tokens.operators) is some(proof) {
    return auth.by_proof(proof, operator_role)
  }

  if auth.verify_token(request.bearer(), tokens.product) is some(proof) {
    return auth.by_proof(proof, product_role)
  }

  auth.by_hash(request.bearer(), hash => {
    found = database.state().keys.find(it => it.hash, codec.hex(hash)) else return :unknown
    :found(found.0.1, customer_role)
  })
}

// Activity is the evidence for every charge, so not even an operator may add to it.
pub fn require_product(caller: SignedIn<Text>) {
  if caller.role != product_role { fail error.forbidden(code: "not_allowed") }
}

pub type Subject = billing | usage

table may_see(role: KeyRole, subject: Subject) -> Bool {
  :admin   | _        => true
  :finance | :billing => true
  :finance | :usage   => false
}

// Every key in a customer's tables begins with the customer's id, so a read that narrows its rows
// by `customer` sees nobody else's. Only `viewer` can make one.
pub check Viewer { pub readonly customer: Text }

// Another customer gets 404, as if this one didn't exist.
pub fn viewer(state: State, caller: SignedIn<Text>, customer: Str, subject: Subject) -> Viewer {
  claim if succeeds { result.customer == customer }
  claim if succeeds and caller.role != operator_role {
    state.keys.row((customer, caller.id)) is some(key)
      and (key.role is :admin or subject is :billing)
  }

  // The product's token never passes, even if its name is a key's id, and a fitting key always
  // does.
  claim if succeeds { caller.role == operator_role or caller.role == customer_role }
  claim if caller.role == customer_role
      and state.keys.row((customer, caller.id)) is some(key)
      and (key.role is :admin or subject is :billing) {
    succeeds
  }

  if caller.role == operator_role {
    if not state.customers.has(customer) { fail error.not_found() }
    return Viewer { customer }
  }

  if caller.role != customer_role { fail error.forbidden(code: "not_allowed") }
  key = error.found(state.keys.get((customer, caller.id)))
  if not may_see(key.role, subject) { fail error.forbidden(code: "not_allowed") }
  Viewer { customer }
}

type Outcome = admitted(Text) | refused(error.Error)

fn outcome_of(state: State, caller: SignedIn<Text>, customer: Str, subject: Subject) -> Outcome {
  admitted = viewer(state, caller, customer, subject) catch refusal { return :refused(refusal) }
  :admitted(admitted.customer)
}

// To anyone but an operator, the check's answer says nothing of which customers exist, or of other
// people's keys. Nothing calls this: it's here to be proved.
pub fn refusal_reveals_nothing(
  edit state: State,
  caller: SignedIn<Text>,
  customer: Str,
  subject: Subject,
  take other_customers: store.Table<Text, Customer>,
  key_id: (Text, Text),
  other_key: Key?,
) -> ProofOnly<Bool> fails nothing {
  claim result

  if caller.role == operator_role or key_id.1 == caller.id { return proof_only(true) }
  before = outcome_of(state, caller, customer, subject)
  state.customers = other_customers
  if other_key is some(key) { state.keys.put(key_id, key) } else { state.keys.remove(key_id) }
  proof_only(identical(before, outcome_of(state, caller, customer, subject)))
}
