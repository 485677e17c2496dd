// The period that a report is asked for.
import error
import server/http
import ./analysis/period { Period }

const usual_length = 24h * 30
const max_length = 24h * 366

pub data Asked is http.Query { from: Moment?, to: Moment? }

// By default it's the last 30 days. It never reaches past `now`, since no time has been lost there
// yet, and a report says which period it covers.
pub fn Asked.period(self, now: Moment) -> Period {
  if @from is some(from) and @to is some(to) and from > to {
    fail error.bad_request("`from` is after `to`.")
  }

  end = min(@to else now, now)
  start = min(@from else end - usual_length, end)
  if end - start > max_length { fail error.bad_request("A report covers 366 days at most.") }
  Period { from: start.ms(), to: end.ms() }
}
