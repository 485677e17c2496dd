// Posting events: repeats, refusals, races and faults.
import json
import tasks
import server/scenarios
import ./reports { column, list_of }
import ./server { admin, engineer, install, issue_key, register, with_server, with_token }
import ./stories { batch_of, events_of, ignoring, install_alone, post_events, post_story, steps_of }
import ../slow_model

test "an event that's sent again is known, and a batch with a bad event saves nothing"
    with scenarios {
  with_server(() => {
    m1 = install("m1", "adler")
    expect post_story(m1, "0 start, 59 +A").body == `{"added":2,"already_known":0}`
    expect post_story(m1, "1 stop, 59 +B").text_at("error") == "event_differs"
    expect post_story(m1, "1 stop, 300000 start").text_at("error") == "clock_ahead"
    expect post_story(m1, "1 stop, 2 +").status() == 400
    for event in [`"kind":"alarm_raised"`, `"kind":"production_stopped","code":"A"`] {
      body = `{"events":[{"at":"2027-02-28T00:00:00Z","seq":1,` + event + "}]}"
      expect m1.post("/machines/m1/events", body).status() == 400
    }

    expect post_story(m1, "1 stop, 59 +A").body == `{"added":1,"already_known":1}`
  })
}

test "a batch with an event before 2015 is refused whole" with scenarios {
  with_server(() => {
    m1 = install("m1", "adler")
    stop = `{"at":"TIME","seq":1,"kind":"production_stopped"}`
    for time in [
      "2014-12-31T23:59:59.999Z", "2015-01-01T00:30:00+01:00", "0000-01-01T00:00:00+23:00",
    ] {
      events = events_of(steps_of("0 start")) + [stop.replace("TIME", time)]
      refusal = post_events(m1, events)
      expect refusal.status() == 400 and refusal.text_at("error") == "clock_behind"
    }

    expect post_story(m1, "0 start").int_at("added") == 1
    first = batch_of([stop.replace("TIME", "2015-01-01T00:00:00Z")])
    expect m1.post("/machines/m1/events", first).int_at("added") == 1
  })
}

test "the control characters that a code can't have are just ASCII's" with scenarios {
  with_server(() => {
    story = "0 start, 598 +A\u{85}B, 599 +PUMP, 600 stop, 900 start"
    install_alone("m1", story)
    list = json.decode<slow_model.Stoppages>(list_of("m1").body)
    expect list.stoppages.map(it => it.candidates.join(" ")) == ["A\u{85}B"]
    expect column(list_of("m1", ignoring("A%C2%85B")), "candidates") == [`["PUMP"]`]
    expect post_story(install("m2", "adler"), story.replace("\u{85}", "\u{7f}")).status() == 400
  })
}

test "when a batch is sent twice at once, it's added once" with scenarios {
  with_server(() => {
    m1 = install("m1", "adler")
    added = simulate(
      only: [],
      () => tasks.map_index(2, _ => post_story(m1, "59 +A, 60 stop").int_at("added")),
    )
    expect added.sorted() == [0, 2]
  })
}

test "of two different events that claim one place at once, the acknowledged one is kept"
    with scenarios {
  with_server(() => {
    m1 = install("m1", "adler")
    stories = ["59 +A", "59 +B"]
    statuses =
      simulate(only: [], () => tasks.map_index(2, i => post_story(m1, stories[i]).status()))
    expect statuses.sorted() == [200, 409]
    kept = engineer().get("/machines/m1/floods").text_at("floods.0.alarms.0.code")
    expect kept == if statuses[0] == 200 { "A" } else { "B" }
  })
}

test "a post whose key is revoked meanwhile is saved, or else gets 401" with scenarios {
  with_server(() => {
    _ = register("m1", "adler")
    key = issue_key("machine", "m1")
    m1 = with_token("m1", key.text_at("token"))
    statuses = simulate(only: [], () => tasks.map_index(2, i => {
      reply = if i == 0 {
        admin().delete("/keys/{key.text_at("id")}")
      } else {
        post_story(m1, "60 stop")
      }

      reply.status()
    }))

    saved = engineer().get("/machines/m1/stoppages").int_at("stoppages.size")
    expect statuses == [204, if saved == 1 { 200 } else { 401 }]
  })
}

test "whatever fails, a batch is kept whole or not at all, and kept if it was acknowledged"
    with scenarios {
  with_server(() => {
    m1 = install("m1", "adler")
    stories = ["59 +A, 60 stop", "90 -A, 100 start"]
    replies = simulate(() => tasks.map_index(2, i => post_story(m1, stories[i])))
    for i, reply in replies {
      known = post_story(m1, stories[i]).int_at("already_known")
      expect known == 2 or (known == 0 and reply.end is not :status(200))
    }
  })
}
