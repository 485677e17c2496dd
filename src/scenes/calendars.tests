// Setting, reading and removing a machine's calendar.
import tasks
import server/scenarios { kill, start }
import ./server {
  admin, customer, engineer, holiday, install, register, set_calendar, weekdays, with_server,
}

fn repeated(item: Str, count: Int) -> Text { List.filled(count, Text(item)).join(",") }

fn calendar_of_size(patterns: Int, shifts: Int, extra: Int, closed: Int) -> Text {
  shift = `{"days":["sun","sat","fri","thu","wed","tue","mon"],"start":"23:59","end":"00:00"}`
  weeks = List.filled_by(patterns, i => {
    `{"from":"` + "{2015 + i}" + `-01-01","shifts":[` + repeated(shift, shifts) + "]}"
  })

  `{"zone":"Europe/Berlin","weeks":[`
    + weeks.join(",")
    + `],"extra":[`
    + repeated(holiday, extra)
    + `],"closed":[`
    + repeated(holiday, closed)
    + "]}"
}

test "a customer sets, reads and removes its machine's calendar, and an engineer only reads it"
    with scenarios {
  with_server(() => {
    _ = install("m1", "adler")
    (adler, eva, path) = (customer("adler"), engineer(), "/machines/m1/calendar")
    for refusal in [adler.get(path), adler.delete(path), eva.get(path)] {
      expect refusal.status() == 404 and refusal.text_at("error") == "no_calendar"
    }

    expect eva.delete(path).status() == 403
    set = adler.put(path, weekdays.replace(`,"extra":[],"closed":[]`, ""))
    expect set.status() == 200 and set.body == weekdays
    for refusal in [eva.put(path, weekdays), eva.put(path, `{}`), eva.delete(path)] {
      expect refusal.status() == 403
    }

    expect register("m1", "adler", "FZ-800").status() == 200
    kill()
    start([])
    for client in [adler, eva, admin()] { expect client.get(path).body == weekdays }

    expect adler.delete(path).status() == 204
    expect adler.get(path).text_at("error") == "no_calendar"
  })
}

test "to any other key, a machine's calendar is like that of one that doesn't exist"
    with scenarios {
  with_server(() => {
    m1 = install("m1", "adler")
    _ = set_calendar("m1", weekdays)
    for client in [customer("biber"), m1] {
      [real, unknown] = ["m1", "m9"].map(serial => {
        path = "/machines/{serial}/calendar"
        replies = [
          client.get(path),
          client.put(path, weekdays),
          client.put(path, `{}`),
          client.delete(path),
        ]
        replies.map(it => (it.status(), it.body))
      }) else panic("there are two")

      expect real == unknown and real.all(it => it == (404, client.get("/machines/m9").body))
    }

    expect admin().put("/machines/m9/calendar", weekdays).status() == 404
    expect admin().get("/machines/m1/calendar").body == weekdays
  })
}

test "a calendar that's wrong gets 400, which says where, and the saved one stays" with scenarios {
  with_server(() => {
    _ = install("m1", "adler")
    _ = set_calendar("m1", weekdays)
    closed = `"closed":[]`
    for (sent, says) in [
      (weekdays.replace("Berlin", "Atlantis"), "zone"),
      (weekdays.replace("Europe/Berlin", "+01:00"), "zone"),
      (calendar_of_size(0, 0, 0, 0), "1 to 50 patterns"),
      (calendar_of_size(51, 0, 0, 0), "1 to 50 patterns"),
      (calendar_of_size(2, 0, 0, 0).replace("2016", "2015"), "rising dates"),
      (weekdays.replace("2026-01-05", "2026-02-29"), "weeks[0].from"),
      (weekdays.replace("2026-01-05", "2014-12-29"), "2015 to 2099"),
      (weekdays.replace("22:00", "24:00"), "weeks[0].shifts[0].end"),
      (weekdays.replace("06:00", "6:00"), "HH:MM"),
      (weekdays.replace(`"mon","tue","wed","thu","fri"`, ""), "1 to 7 different days"),
      (weekdays.replace("tue", "mon"), "1 to 7 different days"),
      (calendar_of_size(1, 31, 0, 0), "weeks[0].shifts"),
      (calendar_of_size(1, 0, 0, 1).replace("2027-01-04", "2026-12-24"), "end after its start"),
      (calendar_of_size(1, 0, 0, 1).replace("24T00:00", "24T00:00Z"), "closed[0].start"),
      (calendar_of_size(1, 0, 1001, 0), "extra"),
      (calendar_of_size(1, 0, 0, 1001), "closed"),
      (weekdays.replace(closed, `"closed":null`), "closed"),
      (weekdays.replace(closed, `"holidays":[]`), "holidays"),
    ] {
      refusal = admin().put("/machines/m1/calendar", sent)
      expect refusal.status() == 400 and refusal.contains(says)
      expect admin().get("/machines/m1/calendar").body == weekdays
    }

    largest = calendar_of_size(50, 30, 1000, 1000)
    expect set_calendar("m1", largest).body == largest
    kill()
    start([])
    expect admin().get("/machines/m1/calendar").body == largest
  })
}

test "when a calendar is replaced and removed at once, the replies fit some order" with scenarios {
  with_server(() => {
    _ = install("m1", "adler")
    (adler, path) = (customer("adler"), "/machines/m1/calendar")
    statuses = simulate(only: [], () => tasks.map_index(2, i => {
      (if i == 0 { adler.put(path, weekdays) } else { admin().delete(path) }).status()
    }))

    is_there = adler.get(path).body == weekdays
    expect statuses == [200, if is_there { 404 } else { 204 }]
  })
}
