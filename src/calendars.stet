// The routes that set, show and remove a machine's calendar.
import error
import server/http { Later, Request, Response, SignedIn }
import server/verbs { Verbs }
import ./access
import ./calendar { Calendar }
import ./names { Name }
import ./state { database }

pub fn add_routes(edit router: http.Router<Text>) {
  // A calendar that's at every limit takes about 230 KB, or three times that if it's indented.
  router.with(http.Options { max_body: 1 << 20 }, group => {
    group.write("PUT /machines/:serial/calendar", set)
  })

  router.read("GET /machines/:serial/calendar", show)
  router.write("DELETE /machines/:serial/calendar", remove)
}

fn no_calendar() -> error.Error {
  error.new(404, "This machine has no calendar.", code: "no_calendar")
}

fn set(caller: SignedIn<Text>, request: Request, serial: Name, sent: Later<Calendar>) -> Response {
  database.write(request, caller, (state, tx) => {
    planner = access.planner_for(state, tx, serial)

    // allow(mass-assignment): every field of a calendar is its sender's to set.
    calendar = sent.read()
    calendar.check_zone()
    state.calendars.put(planner, calendar)
    http.json_of(200, calendar)
  })
}

fn show(caller: SignedIn<Text>, request: Request, serial: Name) -> Calendar {
  database.read(request, state => {
    machine = access.viewer_for(state, caller).machine(state, serial)
    state.calendars.get(machine) else fail no_calendar()
  })
}

fn remove(caller: SignedIn<Text>, request: Request, serial: Name) -> Response {
  database.write(request, caller, (state, tx) => {
    if not state.calendars.remove(access.planner_for(state, tx, serial)) { fail no_calendar() }
    http.empty(204)
  })
}
