// Asks for reports, and picks out the parts that tests compare.
import json
import server/scenarios { Reply }
import ../slow_model
import ./server { admin }
import ./stories { first_2000_seconds }

pub fn list_of(serial: Str, query: Str = first_2000_seconds) -> Reply {
  admin().get("/machines/{serial}/stoppages?{query}")
}

// The rankings of a machine that's alone in its model, and of that model, have to agree.
pub fn ranking_of(serial: Str, query: Str = first_2000_seconds) -> Reply {
  ranking = admin().get("/machines/{serial}/causes?{query}")
  expect admin().get("/models/{serial}/causes?{query}").body == ranking.body
  ranking
}

// One field of each stoppage in a report, as JSON.
pub fn column(report: Reply, field: Str) -> List<Text> {
  List.filled_by(report.int_at("stoppages.size"), i => report.json_at("stoppages.{i}.{field}"))
}

// The same, for the first 2,000 seconds of a machine's story.
pub fn column_of(serial: Str, field: Str) -> List<Text> { column(list_of(serial), field) }

// Each cause's codes, lost time and number of stoppages.
pub fn places(ranking: Reply) -> List<Text> {
  json.decode<slow_model.Causes>(ranking.body).causes
    .map(it => "{it.codes.join("+")} {it.lost_ms} {it.stoppages}")
}

pub const nothing_unexplained = `{"lost_ms":0,"stoppages":0,"open_ms":0,"open_machines":[]}`

// The lost time of a cause or of `unexplained`, the part that's open, and its machines.
pub fn openness(ranking: Reply, entry: Str) -> Text {
  ["lost_ms", "open_ms", "open_machines"].map(it => ranking.json_at("{entry}.{it}")).join(" ")
}

// A report's lost, planned and working time.
pub fn totals(report: Reply) -> List<Duration> {
  ["lost_ms", "planned_ms", "working_ms"].map(field => Duration.from_ms(report.int_at(field)))
}

// A machine's list and its ranking have to agree on them.
pub fn totals_for(serial: Str, query: Str) -> List<Duration> {
  listed = totals(admin().get("/machines/{serial}/stoppages?{query}"))
  expect totals(admin().get("/machines/{serial}/causes?{query}")) == listed
  listed
}
