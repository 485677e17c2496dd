// The stored data, and the rules that every change to it has to pass.
import error
import server/saved_state { Tx }
import server/store
import ./analysis/period { HaltMs, ResolutionMs }
import ./calendar_book { CalendarBook }
import ./event_log { EventLog }
import ./names { Name }

// Machines that were saved without a halt are read with this one, so it mustn't change.
pub const usual_halt_ms = 5_000

pub data Machine {
  customer: Name,
  model: Name,
  resolution_ms: ResolutionMs,
  halt_ms: HaltMs = usual_halt_ms,
}

// Whom a key was issued to: a service engineer, a customer, or the machine with a serial number.
pub type Holder = engineer | customer(Name) | machine(Name)

pub type Label = Text where 1 <= it.size <= 200

// The token itself is never stored, only its hash.
pub data ApiKey { hash: Text, holder: Holder, label: Label }
pub data KeyIndexes { hash: store.Index<Text> }

pub KeyIndexes is store.Indexes<Text, ApiKey> {
  fn add_keys(edit self, _id: Text, key: ApiKey) { @hash.add_unique(key.hash) }
}

pub type State {
  pub machines: store.Table<Text, Machine> = store.Table(),  // by serial number
  pub keys: store.Table<Text, ApiKey, store.InMemory, KeyIndexes> = store.Table(),  // by id
  pub log: EventLog = EventLog(),
  pub calendars: CalendarBook = CalendarBook(),
}

pub State is store.Tables

// The serial number of the machine that holds this key, if a machine does.
pub fn State.machine_of_key(self, id: Str) -> Text? {
  if @keys.get(id)?.holder is some(:machine(serial)) { serial } else { none }
}

// Whether this key is held by the customer whose machine that is.
fn State.is_customers_key(self, id: Str, serial: Str) -> Bool {
  @keys.get(id)?.holder is some(:customer(name)) and @machines.get(serial)?.customer == name
}

pub const database = saved_state.Database<State>.new()

// The role that `sign_in` gives to those in ADMIN_TOKENS.
pub const admin_role = 1

pub State is saved_state.Stored {
  // A key may be revoked while a request that used it is still running.
  fn check_caller(self, user: saved_state.AppUser, _now: Moment) {
    if user.key_hash is not none and not @keys.has(user.id) {
      fail error.new(401, code: "key_revoked")
    }
  }

  fn rules(before: State, after: State, edit tx: Tx) {
    // A new table won't compile until it's listed here.
    State { machines, keys, log, calendars } = after

    by_admin = machines.all_changes(before.machines, (_, _, _) => tx.role >= admin_role)
      and keys.all_changes(before.keys, (_, _, _) => tx.role >= admin_role)
    kept_by_admin = tx.keeps_rule("only an administrator changes machines and keys", by_admin)
    proved require kept_by_admin

    // Otherwise a machine's history would pass to another customer.
    same_customer = machines.all_changes(before.machines, (_, was, now) => {
      was is none or was?.customer == now?.customer
    })

    kept_same_customer = tx.keeps_rule("a machine stays with its customer", same_customer)
    proved require kept_same_customer

    by_owner = calendars.only_changed(before.calendars, serial => {
      tx.role >= admin_role or before.is_customers_key(tx.user_id, serial)
    })

    kept_by_owner =
      tx.keeps_rule("only its customer or an administrator changes a calendar", by_owner)
    proved require kept_by_owner

    log.guard_rules(before.log, before.machine_of_key(tx.user_id), edit tx)
  }
}
