// The stored data, and the rules that every change to it has to pass.
import server/saved_state { Tx }
import server/store
import ./names { Name }

// The tick of a machine's clock. Two timestamps that are less than a tick apart can't be ordered.
pub type ResolutionMs = Int where 1 <= it <= 60_000

pub data Machine { customer: Name, model: Name, resolution_ms: ResolutionMs }

pub type State {
  pub machines: store.Table<Text, Machine> = store.Table(),  // by serial number
}

pub State is store.Tables

pub const database = saved_state.Database<State>.new()

// The role that `sign_in` gives to those in ADMIN_TOKENS.
pub const admin_role = 1

pub State is saved_state.Stored {
  fn rules(before: State, after: State, edit tx: Tx) {
    // A new table won't compile until it's listed here.
    State { machines } = after

    by_admin = machines.all_changes(before.machines, (_, _, _) => tx.role >= admin_role)
    tx.guard_rule("only an administrator changes machines", by_admin)

    // Otherwise a machine's history would pass to another customer.
    same_customer = machines.all_changes(before.machines, (_, was, now) => {
      was is none or was?.customer == now?.customer
    })

    tx.guard_rule("a machine stays with its customer", same_customer)
  }
}
