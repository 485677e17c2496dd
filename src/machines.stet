// The routes that register machines.
import error
import json { Json }
import server/http { Request, Response, Staff }
import server/verbs { Verbs }
import ./names { Name }
import ./state { database, Machine, ResolutionMs }

pub fn add_routes(edit router: http.Router<Text>) {
  router.write("PUT /machines/:serial", register)
}

data Registration is Json { customer: Name, model: Name, resolution_ms: ResolutionMs }
data MachineReply is Json { serial: Text, customer: Text, model: Text, resolution_ms: Int }

fn reply_for(serial: Str, machine: Machine) -> MachineReply {
  Machine { customer, model, resolution_ms } = machine
  MachineReply { serial, customer, model, resolution_ms }
}

// Registers a machine, or corrects its model or its clock's resolution.
fn register(caller: Staff<Text>, request: Request, serial: Name, sent: Registration) -> Response {
  database.write(request, caller, (state, _) => {
    known = state.machines.get(serial)
    if known is some(was) and was.customer != sent.customer {
      fail error.conflict("This machine belongs to another customer.", code: "other_customer")
    }

    machine = Machine {
      customer: sent.customer,
      model: sent.model,
      resolution_ms: sent.resolution_ms,
    }

    status: u16 = if known is none { 201 } else { 200 }
    state.machines.put(serial, machine)
    http.json_of(status, reply_for(serial, machine))
  })
}
