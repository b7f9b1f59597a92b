// A short way for tests to write logs.
import time
import ./cluster { Cluster }
import ./events { Entry, Source }

// Turns lines such as "5 place api-1 m 2Gi" into JSON Lines. The number is minutes after 10:00,
// unless it has a unit, as in "90s". A container's service is its name up to the dash, unless it's
// written as "api/pod". A placement may end with "replaces api-0".
pub fn json_lines(script: Str) -> Text {
  script.lines().map(line => json_line(line) + "\n").join("")
}

fn json_line(line: Str) -> Text {
  words = line.words().list()
  fields: List<(Str, Str)> = match words[1..] {
    ["limit", machine, memory] => [("machine", machine), ("memory", memory)]
    ["scale", service, replicas] => [("service", service), ("replicas", replicas)]
    ["place", container, machine, memory] => placement(container, machine, memory)
    ["place", container, machine, memory, "replaces", name] =>
      placement(container, machine, memory) + [("replaces", name)]
    ["sample", container, memory] => [("container", container), ("memory", memory)]
    ["kill", container, reason] => [("container", container), ("reason", reason)]
    else => panic("a script's line is an event")
  }

  var out = "\{\"event\":\"{words[1]}\",\"at\":\"{time_of(line)}\""
  for (name, value) in fields {
    is_bare = name == "replicas" or value == "null"
    out.add(if is_bare { ",\"{name}\":{value}" } else { ",\"{name}\":\"{value}\"" })
  }

  out + "}"
}

fn placement(container: Str, machine: Str, memory: Str) -> List<(Str, Str)> {
  (service, name) = container.cut('/')
  [
    ("container", name else container),
    ("service", service.cut('-').0),
    ("machine", machine),
    ("memory", memory),
  ]
}

fn time_of(line: Str) -> Moment {
  word = line.cut(' ').0
  if word.to_int() is some(minutes) { return minute(minutes) }
  minute(0) + (time.parse_duration(word) else panic("a script's line begins with its time"))
}

// Returns the time that many minutes after 2027-01-08T10:00:00Z.
pub fn minute(count: Int) -> Moment { Moment.from_seconds(1_799_402_400) + 1m * count }

pub fn replay(script: Str, window: Duration = 1h) -> Cluster {
  var entries = List<Entry>()
  for index, line in json_lines(script).lines() {
    source = Source { file: 0, line: index + 1 }
    entries.push(events.parse_line(line, source) else panic("no line is blank"))
  }

  events.sort_by_time(edit entries)
  cluster.replay(entries, window)
}

// The start of many tests' logs, in which hog-1 takes m over its limit, and n has 3Gi free.
pub const growing_hog = """
  0 limit m 10Gi
  0 limit n 10Gi
  0 limit p 10Gi
  0 scale db 2
  0 scale cache 1
  0 scale hog 1
  0 place db-0 m 4Gi
  0 place hog-1 m 4Gi
  0 place db-1 p 4Gi
  0 place cache-1 n 7Gi
  100s sample hog-1 7Gi

  """

pub type Year = Int where 1 <= it <= 9998

// A minute that may have a leap second, as it's written in some time zone.
pub data LeapMinute { year: Year, is_in_june: Bool, offset: time.Offset }

pub fn LeapMinute.start(self) -> Moment {
  time.parse("{@year.zero_pad(4)}-{if @is_in_june { "06-30" } else { "12-31" }}T23:59:00Z")
    else panic("it's a time")
}

// Writes the time that many seconds into the minute, such as "60.5".
pub fn LeapMinute.written(self, seconds: Str) -> Text {
  text = time.Timestamp.of(@start()).format_with_offset(@offset)
  "{text[..17]}{seconds}{text[19..]}"
}
