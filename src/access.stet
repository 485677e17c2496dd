// Who may see which machine, and who may report for it. Every test of a caller's key is here.
import error
import server/http { SignedIn }
import server/saved_state { Tx }
import ./state { admin_role, Holder, Machine, State }

// Whose eyes a request reads with. An administrator reads as an engineer does.
pub check Viewer { holder: Holder }

pub fn viewer_for(state: State, caller: SignedIn<Text>) -> Viewer {
  claim if succeeds and caller.role < admin_role {
    state.keys.get(caller.id) is some(key) and key.holder == result.holder
  }

  if caller.role >= admin_role { return Viewer { holder: :engineer } }
  key = state.keys.get(caller.id) else fail error.new(401, code: "key_revoked")
  Viewer { holder: key.holder }
}

// A machine that the viewer may see. Only `Viewer.sees` makes one.
pub check Visible { pub readonly serial: Text, pub readonly machine: Machine }

pub fn Viewer.sees(self, serial: Str, machine: Machine) -> Visible? {
  claim if result is some(seen) { seen.serial == serial and seen.machine == machine }
  claim if @holder is :engineer { result is not none }
  claim if @holder is :customer(name) { (result is not none) == (machine.customer == name) }
  claim if @holder is :machine(_) { result is none }

  may_see = match @holder {
    :engineer => true
    :customer(name) => machine.customer == name
    // A machine's key lies on a shop floor, so it can only report.
    :machine(_) => false
  }

  if may_see { Visible { serial, machine } } else { none }
}

// Another customer's machine gets 404, as if it didn't exist.
pub fn Viewer.machine(self, state: State, serial: Str) -> Visible {
  error.found(@sees(serial, error.found(state.machines.get(serial))))
}

// Every machine that the viewer may see, in the order of their serial numbers.
pub fn Viewer.machines(self, state: State) -> List<Visible> {
  var seen = List<Visible>()
  for row in state.machines.all() {
    if @sees(row.key(), row.value()) is some(machine) { seen.push(machine) }
  }

  seen
}

// Those of one model. A model that only other customers have gets 404.
pub fn Viewer.machines_of(self, state: State, model: Str) -> List<Visible> {
  var machines = @machines(state)
  machines.retain(seen => seen.machine.model == model)
  if machines.is_empty() { fail error.not_found() }
  machines
}

// Permission to add events for one machine.
pub check Reporter { pub readonly serial: Text }

pub fn reporter_for(state: State, tx: Tx, serial: Str) -> Reporter {
  claim succeeds
    == (state.keys.get(tx.user_id) is some(key) and key.holder is :machine(own) and own == serial)
  claim if succeeds { result.serial == serial }

  if not (state.machine_of_key(tx.user_id) is some(own) and own == serial) {
    fail error.forbidden("Only the machine's own key reports for it.")
  }

  Reporter { serial }
}
