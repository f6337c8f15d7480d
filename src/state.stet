// The stored data, and the rules that every change to it has to pass.
import error
import server/saved_state { Tx }
import server/store

// The operator chooses a customer's id, so that the product can use the one it already has.
pub type CustomerId = Text where is_customer_id(it), "must be 1 to 64 letters, digits, - or _"

fn is_customer_id(id: Str) -> Bool {
  1 <= id.size <= 64 and id.bytes.all(b => b.is_letter() or b.is_digit() or b is '-' | '_')
}

pub type CustomerName = Text where 1 <= it.size <= 200
pub data Customer { name: CustomerName }

pub type KeyRole = admin | finance

// A credential for someone at a customer. `hash` is its token's, since the token isn't stored.
pub data Key { email: Text, role: KeyRole, hash: Text }
pub data KeyIndexes { hash: store.Index<Text> }

pub KeyIndexes is store.Indexes<(Text, Text), Key> {
  fn add_keys(edit self, _id: (Text, Text), key: Key) { @hash.add_unique(key.hash) }
}

// The roles that sign-in gives to callers.
pub const customer_role = 1
pub const operator_role = 3

pub type State {
  pub customers: store.Table<Text, Customer> = store.Table(),

  // By customer and the key's id.
  pub keys: store.Table<(Text, Text), Key, store.InMemory, KeyIndexes> = store.Table(),
}

pub State is store.Tables

pub const database = saved_state.Database<State>.new()

pub State is saved_state.Stored {
  fn check_caller(self, user: saved_state.AppUser, _now: Moment) {
    hash = user.key_hash else return
    if @keys.find(it => it.hash, hash) is none { fail error.new(401, code: "key_revoked") }
  }

  // This runs after every change, whichever route or job made it. If a rule is broken, nothing is
  // saved. state.tests breaks each one.
  fn rules(before: State, after: State, edit tx: Tx) {
    // A new table won't compile until it's listed here.
    State { customers, keys } = after

    is_operator = tx.role == operator_role
    by_operator = customers.all_changes(before.customers, (_, _, _) => is_operator)
      and keys.all_changes(before.keys, (_, _, _) => is_operator)
    tx.guard_rule("only an operator sets up customers and keys", by_operator)
  }
}
