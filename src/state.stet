// The stored data, and the rules that every change to it has to pass.
import server/saved_state { Tx }
import server/store

// The operator chooses a customer's id, so that the product can use the one it already has.
pub type CustomerId = Text where is_customer_id(it), "must be 1 to 64 letters, digits, - or _"

fn is_customer_id(id: Str) -> Bool {
  1 <= id.size <= 64 and id.bytes.all(b => b.is_letter() or b.is_digit() or b is '-' | '_')
}

pub type CustomerName = Text where 1 <= it.size <= 200
pub data Customer { name: CustomerName }

// The roles that sign-in gives to callers.
pub const operator_role = 3

pub type State { pub customers: store.Table<Text, Customer> = store.Table() }
pub State is store.Tables

pub const database = saved_state.Database<State>.new()

pub State is saved_state.Stored {
  // This runs after every change, whichever route or job made it. If a rule is broken, nothing is
  // saved. state.tests breaks each one.
  fn rules(before: State, after: State, edit tx: Tx) {
    // A new table won't compile until it's listed here.
    State { customers } = after

    is_operator = tx.role == operator_role
    by_operator = customers.all_changes(before.customers, (_, _, _) => is_operator)
    tx.guard_rule("only an operator sets up customers", by_operator)
  }
}
