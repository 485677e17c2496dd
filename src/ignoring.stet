// The codes that a report is asked to pass over. They hold for that request alone.
import server/http
import ./names { Code }

type Codes = List<Code> where it.size <= 20

pub data Ignoring is http.Query { ignore: Codes = [] }

// Sorted, and each once.
pub fn Ignoring.codes(self) -> List<Text> {
  var codes = @ignore.map(code => Text(code))
  codes.sort()
  codes.dedup()
  codes
}
