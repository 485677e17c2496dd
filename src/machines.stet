// The routes that register and list machines.
import error
import json { Json }
import server/http { Request, Response, SignedIn, Staff }
import server/verbs { Verbs }
import ./access
import ./analysis/period { HaltMs, ResolutionMs }
import ./names { Name }
import ./state { database, Machine, usual_halt_ms }

pub fn add_routes(edit router: http.Router<Text>) {
  router.write("PUT /machines/:serial", register)
  router.read("GET /machines", list)
  router.read("GET /machines/:serial", show)
}

data Registration { customer: Name, model: Name, resolution_ms: ResolutionMs, halt_ms: HaltMs? }
Registration is Json { null_is_none = false }

data MachineReply is Json {
  serial: Text,
  customer: Text,
  model: Text,
  resolution_ms: Int,
  halt_ms: Int,
}

data MachinesReply is Json { machines: List<MachineReply> }

fn reply_for(serial: Str, machine: Machine) -> MachineReply {
  Machine { customer, model, resolution_ms, halt_ms } = machine
  MachineReply { serial, customer, model, resolution_ms, halt_ms }
}

// Registers a machine, or corrects its model, its clock's resolution or its halt.
fn register(caller: Staff<Text>, request: Request, serial: Name, sent: Registration) -> Response {
  database.write(request, caller, (state, _) => {
    known = state.machines.get(serial)
    if known is some(was) and was.customer != sent.customer {
      fail error.conflict("This machine belongs to another customer.", code: "other_customer")
    }

    machine = Machine {
      customer: sent.customer,
      model: sent.model,
      resolution_ms: sent.resolution_ms,
      halt_ms: sent.halt_ms else known?.halt_ms else usual_halt_ms,
    }

    status: u16 = if known is none { 201 } else { 200 }
    state.machines.put(serial, machine)
    http.json_of(status, reply_for(serial, machine))
  })
}

fn list(caller: SignedIn<Text>, request: Request) -> MachinesReply {
  database.read(request, state => {
    visible = access.viewer_for(state, caller).machines(state)
    MachinesReply { machines: visible.map(seen => reply_for(seen.serial, seen.machine)) }
  })
}

fn show(caller: SignedIn<Text>, request: Request, serial: Name) -> MachineReply {
  database.read(request, state => {
    reply_for(serial, access.viewer_for(state, caller).machine(state, serial).machine)
  })
}
