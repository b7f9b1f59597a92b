import ./logs { LeapMinute }

const first_line = Source { file: 0, line: 1 }

fn parse(line: Str) -> Entry? { parse_line(line, first_line) }

fn problem(line: Str) -> Text {
  _ = parse(line) catch e { return e.problem }
  "none"
}

fn sample_of(memory: Str) -> Text {
  `{"event":"sample","at":"1970-01-01T00:00:00Z","container":"a","memory":` + memory + "}"
}

fn sampled_bytes(memory: Str) -> Int? {
  :sample(sample) = (try parse(sample_of(memory))).event else return none
  sample.memory.bytes
}

test "memory is a number of bytes, or a size as Kubernetes writes it" {
  expect sampled_bytes("4096") == 4096
  expect sampled_bytes(`"1.5Gi"`) == 1_610_612_736
  expect sampled_bytes(`"2M"`) == 2_000_000
  expect sampled_bytes("9223372036854775807") == Int.max_value()
}

test "memory that isn't a whole number of bytes is refused" {
  memory = each("-1", "0.5", `"lots"`, `"400m"`, "9223372036854775808")
  expect problem(sample_of(memory))
    == `"memory": must be a number of bytes, or a size such as "512Mi"`
}

test "a time may have an offset, and unknown fields are skipped" {
  line = `{"event":"kill","at":"1970-01-01T01:01:00+01:00","container":"a","reason":"crash","x":1}`
  expect parse(line)?.event
    == :kill(Kill { at: Moment.epoch() + 1m, container: "a", reason: :crash })
}

test "a kill has to give a known reason" {
  start = `{"event":"kill","at":"1970-01-01T00:00:00Z","container":"a"`
  expect problem(start + "}") == `"reason": is needed`
  expect problem(start + `,"reason":"drain"}`).starts_with(`"reason": must be`)
}

test "a name can't be blank or steer the terminal" {
  line = sample_of("1").replace(`"a"`, each(`""`, `" "`, `"a\u001b[2J"`, `"a\nb"`))
  expect problem(line) == `"container": must be a name, with no control characters`
}

expect parse(" \t") is none

test "within an instant, settings come first and the rest keep their order" {
  now = Moment.epoch()
  memory = Memory { bytes: 1 }
  events: List<Event> = [
    :limit(Limit { at: now + 1us, machine: "m", memory }),
    :kill(Kill { at: now, container: "a", reason: :crash }),
    :sample(Sample { at: now, container: "a", memory }),
    :scale(Scale { at: now, service: "s", replicas: 1 }),
    :sample(Sample { at: now - 1us, container: "a", memory }),
  ]
  var entries = List<Entry>()
  for line, event in events {
    entries.push(Entry { event, source: Source { file: 0, line } })
  }

  sort_by_time(edit entries)
  expect entries.map(entry => entry.source.line) == [4, 3, 1, 2, 0]
}

test "any event's leap second is the last microsecond of its minute, and no other second moves" (
  minute: LeapMinute,
  nanos: u32,
) {
  event = each("limit m 1", "scale a 1", "place a-1 m 1", "sample a-1 1", "kill a-1 crash")
  fraction = Int(nanos) % 1_000_000_000
  for second in [0, 59, 60] {
    written = minute.written("{second.zero_pad(2)}.{fraction.zero_pad(9)}")
    line = logs.json_lines("0 {event}").replace("{logs.minute(0)}", written)
    into = if second == 60 { 1m - 1us } else { 1s * second + 1us * (fraction / 1000) }
    expect parse(line)?.event.at() == minute.start() + into
  }
}

test "a leap second counts however it's written, but only where there can be one" {
  at = each(
    "1970-12-31T23:59:60Z",
    "1970-12-31 23:59:60.9z",
    "1970-12-31T22:59:60-01",
    "+001970-12-31T23:59:60Z",
    `1970-12-31T23:59:\u00360Z`,
  )
  line = sample_of("1").replace("1970-01-01T00:00:00Z", at)
  expect parse(line)?.event.at() == Moment.epoch() + 24h * 365 - 1us
  expect problem(line.replace("12-31", "12-30"))
    == `"at": must be a date and time, such as 2026-01-02T03:04:05Z`
}
