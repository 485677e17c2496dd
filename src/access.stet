// Who may see which machine, change its calendar or report for it. Every test of a caller's key is
// here.
import error
import server/http { SignedIn }
import server/saved_state { Tx }
import ./state { admin_role, Holder, Machine, State }

// Whose eyes a request reads with. An administrator reads as an engineer does.
pub check Viewer { holder: Holder }

pub fn viewer_for(state: State, caller: SignedIn<Text>) -> Viewer {
  claim if succeeds and caller.role < admin_role {
    state.keys.get(caller.id) is some(key) and key.holder == result.holder
  }

  claim succeeds == (caller.role >= admin_role or state.keys.get(caller.id) is not none)
  claim if succeeds and caller.role >= admin_role { result.holder is :engineer }

  viewer_with(state, caller.id, caller.role)
}

fn viewer_with(state: State, id: Str, role: Int) -> Viewer {
  if role >= admin_role { return Viewer { holder: :engineer } }
  key = state.keys.get(id) else fail error.new(401, code: "key_revoked")
  Viewer { holder: key.holder }
}

// A machine that the viewer may see. Only `Viewer.sees` makes one.
pub check Visible { pub readonly serial: Text, pub readonly machine: Machine }

spec fn Viewer.is_entitled_to(self, machine: Machine) -> Bool {
  @holder is :engineer or (@holder is :customer(name) and machine.customer == name)
}

fn Viewer.sees(self, serial: Str, machine: Machine) -> Visible? {
  claim if result is some(seen) { seen.serial == serial and seen.machine == machine }
  claim if @holder is :engineer { result is not none }
  claim if @holder is :customer(name) { (result is not none) == (machine.customer == name) }
  claim if @holder is :machine(_) { result is none }

  may_see = match @holder {
    :engineer => true
    :customer(name) => machine.customer == name
    // A machine's key lies on a shop floor, so it can only report.
    :machine(_) => false
  }

  if may_see { Visible { serial, machine } } else { none }
}

// Another customer's machine gets 404, as if it didn't exist.
pub fn Viewer.machine(self, state: State, serial: Str) -> Visible {
  claim succeeds == (state.machines.row(serial) is some(machine) and @is_entitled_to(machine))
  claim if succeeds {
    result.serial == serial and state.machines.row(serial) == result.machine
  }

  error.found(@sees(serial, error.found(state.machines.get(serial))))
}

// Every machine that the viewer may see, in the order of their serial numbers.
pub fn Viewer.machines(self, state: State) -> List<Visible> {
  claim every it in result {
    state.machines.row(it.serial) == it.machine and @is_entitled_to(it.machine)
  }

  claim every serial: Text {
    if state.machines.row(serial) is some(machine) and @is_entitled_to(machine) {
      any it in result { it.serial == serial }
    }
  }

  var seen = List<Visible>()
  for row in state.machines.all() {
    if @sees(row.key(), row.value()) is some(machine) { seen.push(machine) }
  }

  seen
}

// Those of one model. A model that only other customers have gets 404.
pub fn Viewer.machines_of(self, state: State, model: Str) -> List<Visible> {
  claim if succeeds {
    not result.is_empty() and every it in result {
      state.machines.row(it.serial) == it.machine
        and @is_entitled_to(it.machine)
        and it.machine.model == model
    }
  }

  claim every serial: Text {
    if state.machines.row(serial) is some(machine)
        and @is_entitled_to(machine)
        and machine.model == model {
      succeeds and any it in result { it.serial == serial }
    }
  }

  var machines = @machines(state)
  machines.retain(seen => seen.machine.model == model)
  if machines.is_empty() { fail error.not_found() }
  machines
}

type Lookup = found(Visible) | refused(error.Error)

fn Viewer.look_up(self, state: State, serial: Str) -> Lookup {
  :found(@machine(state, serial) catch refusal { return :refused(refusal) })
}

// Whether another customer has a machine makes no difference to looking one up, even to the words
// of a refusal. Nothing calls this: it's here to be proved.
pub fn hidden_machine_changes_no_lookup(
  edit state: State,
  viewer: Viewer,
  asked: Str,
  hidden: Str,
) -> ProofOnly<Bool> fails nothing {
  claim result

  :customer(name) = viewer.holder else return proof_only(true)
  if state.machines.get(hidden)?.customer == name { return proof_only(true) }
  before = viewer.look_up(state, asked)
  state.machines.remove(hidden)
  after = viewer.look_up(state, asked)
  proof_only(identical(before, after))
}

// Permission to change one machine's calendar.
pub check Planner { pub readonly serial: Text }

// Whoever can't see the machine gets the 404 of one that doesn't exist.
pub fn planner_for(state: State, tx: Tx, serial: Str) -> Planner {
  claim succeeds
    == (state.machines.row(serial) is some(machine)
      and (tx.role >= admin_role
        or (state.keys.get(tx.user_id) is some(key)
          and key.holder is :customer(name)
          and machine.customer == name)))
  claim if succeeds { result.serial == serial }

  viewer = viewer_with(state, tx.user_id, tx.role)
  _ = viewer.machine(state, serial)
  if tx.role < admin_role and viewer.holder is not :customer(_) {
    fail error.forbidden("Only the machine's customer or an administrator changes its calendar.")
  }

  Planner { serial }
}

// Permission to add events for one machine.
pub check Reporter { pub readonly serial: Text }

pub fn reporter_for(state: State, tx: Tx, serial: Str) -> Reporter {
  claim succeeds
    == (state.keys.get(tx.user_id) is some(key) and key.holder is :machine(own) and own == serial)
  claim if succeeds { result.serial == serial }

  if not (state.machine_of_key(tx.user_id) is some(own) and own == serial) {
    fail error.forbidden("Only the machine's own key reports for it.")
  }

  Reporter { serial }
}
