// What the poll file and the thread file have in common.
import zone

pub data Mistake { line: Int?, message: Text }

// The file's lines, without a byte-order mark.
pub fn lines(file: [u8]) -> List<Str> {
  var all = List<Str>()
  for bytes in file.split('\n') {
    line = bytes.utf8() else fail Mistake { line: all.size + 1, message: "this isn't UTF-8 text" }
    all.push(line.trim_prefix("\u{feff}").trim_suffix("\r"))
  }

  all
}

pub const time_example = "2027-03-12 20:00"

// Times are only compared and shown again, so the forum's clock is treated as if it were UTC.
pub fn parse_time(text: Str) -> Moment? {
  parsed = try zone.parse("%Y-%m-%d %H:%M", text.trim())
  local = parsed.local_time()
  local.date.at(local.time)
}
