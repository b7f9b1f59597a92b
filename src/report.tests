import ./logs

const start = """
  0 limit m 10
  0 limit n 10
  0 scale a 1
  0 scale b 1
  0 place a-1 m 4
  0 place b-1 n 7

  """

fn overview_of(lines: [Str]) -> Text { overview(logs.replay(start + lines.join("\n"))) }

test "a cascade says how it began, and how each step led to the next" {
  expected = """
    CASCADES
    Cascade 1: 2 evictions on 2 machines in 3m0s
      1. 2027-01-08T10:02:00Z  a-1 (a) evicted from m, 1 B over its 10 B
         cause: b-2 (b) arrived with 7 B, as an added copy
         replaced by a-2 on n after 1m0s
      2. 2027-01-08T10:05:00Z  b-1 (b) evicted from n, 2 B over its 10 B
         cause: a-2 (a) arrived with 5 B, moved there by step 1
         not replaced

    """
  text = overview_of([
    "1 scale b 2",
    "1 place b-2 m 7",
    "2 kill a-1 evicted",
    "3 place a-2 n 5",
    "5 kill b-1 evicted",
  ])
  expect text.contains(expected)
  expect text.ends_with("OTHER EVICTIONS\nNone.\n")
}

test "an eviction outside any cascade is listed with its cause" {
  (lines, cause) = each(
    ("1 sample a-1 11", "a-1 (a) grew by 7 B"),
    ("1 limit m 3", "the machine's limit was lowered from 10 B"),
    ("1 place b-2 m 7\n2 kill b-1 upgrade", "b-2 (b) arrived with 7 B, replacing b-1 (upgraded)"),
    (
      "1 sample a-1 11\n2 place b-2 m 7",
      "no one container; arrivals added 7 B and growth added 7 B",
    ),
    ("1 sample a-1 10", "unknown; the log doesn't show the machine over its limit"),
  )
  text = overview_of([lines, "3 kill a-1 evicted"])
  expect text.contains("CASCADES\nNone.\n")
  expect text.ends_with("\n    cause: {cause}\n    not replaced\n")
}

// Returns the cause that's printed when a-1 is evicted after these lines.
fn cause_after(lines: Str) -> Text {
  text = overview_of([lines, "9 kill a-1 evicted"])
  cause = text.cut_text("cause: ").1 else panic("an eviction has a cause")
  cause.lines()[0]
}

test "what a container arrived with is told apart from what it used later" {
  expect cause_after("1 place b-2 m 7\n2 sample b-2 9")
    == "b-2 (b) arrived with 7 B and grew to 9 B, as an added copy"
  expect cause_after("1 place b-2 m 9\n2 sample b-2 7")
    == "b-2 (b) arrived with 9 B and shrank to 7 B, as an added copy"
  expect cause_after("1 sample a-1 11\n2 place b-2 m 1\n3 sample b-2 8")
    == "no one container; arrivals added 1 B and growth added 14 B"
  expect cause_after("1 place b-2 m 4096Mi\n2 sample b-2 4097Mi")
    == "b-2 (b) arrived with 4.0 GiB, as an added copy"
}

test "a lowered limit is named, even if it isn't enough by itself" {
  expect cause_after("1 place b-2 m 7\n2 limit m 2")
    == "no one container; arrivals added 7 B, growth added 0 B and the limit was lowered from 10 B"
}

test "a lowered limit is measured from its highest point in the overload" {
  lowered = "1 sample a-1 20\n2 limit m 19\n3 limit m 5"
  expect cause_after("{lowered}\n4 sample a-1 {each(8, 15)}")
    == "the machine's limit was lowered from 19 B"
}

test "planned kills are counted apart from evictions" {
  expect overview_of(["1 kill a-1 upgrade", "1 kill b-1 scale_down"]).lines()[0]
    == "2 containers of 2 services on 2 machines: 0 evicted, 1 upgraded, 1 scaled down, 0 crashed"
}

test "a repeat offender's row names the first machines that it overloaded" {
  var lines: List<Text> = []
  for n in 1..=7 {
    lines.push("{n} limit m{n} 1\n{n} place a-x m{n} 2\n{n} kill a-x evicted")
  }

  expected = """
    REPEAT OFFENDERS
      service  overloads  evictions  by arrival  by growth  machines
      a                7          7           7          0  m1, m2, m3, m4, m5 and 2 more

    """
  expect overview_of([lines.join("\n")]).contains(expected)
}

test "every service's time below strength is listed, longest first" {
  expected = """
    TIME BELOW STRENGTH
      service  total  spells  longest  at the end
      b         5m0s       2     3m0s  0 of 1 running
      a           0s       0       0s  1 of 1 running

    """
  text = overview_of(["1 kill b-1 crash", "4 place b-2 n 1", "7 kill b-2 crash", "9 sample a-1 1"])
  expect text.contains(expected)
}

test "an empty log has nothing in any section" {
  expect overview(logs.replay("")).count("None.\n") == 4
}

test "the longest spell needn't be the first or the last" {
  text = overview_of([
    "1 kill b-1 crash\n2 place b-2 n 1",
    "3 kill b-2 crash\n8 place b-3 n 1",
    "9 kill b-3 crash\n11 place b-4 n 1",
  ])
  expect text.contains("  b         8m0s       3     5m0s  1 of 1 running\n")
}

// Returns the names of the victims, in the order that they're printed.
fn victims(text: Str) -> Text {
  text.lines()
    .filter(line => line.contains(" evicted from "))
    .map(line => line.words().list()[2])
    .join(" ")
}

test "the largest cascade is listed first" {
  var lines: List<Text> = ["1 kill a-1 evicted", "2 place a-2 m 11", "3 kill a-2 evicted"]
  lines.push("4 kill b-1 evicted")
  for n in 2..=3 { lines.push("5 place b-{n} n 11\n5 kill b-{n} evicted") }
  expect victims(overview_of([lines.join("\n")])) == "b-1 b-2 b-3 a-1 a-2"
}

test "other evictions are listed by time, even if that parts one arrival's victims" {
  text = overview_of([
    "1 place a-2 m 11", "2 kill a-1 evicted", "3 kill b-1 evicted", "4 kill a-2 evicted",
  ])
  expect text.contains("CASCADES\nNone.\n") and victims(text) == "a-1 b-1 a-2"
}

// Returns the cause that's printed for a-1, in a log that opens with its machine 1 B over its
// limit.
fn cause_in_mid_incident(lines: Str) -> Text { cause_after("0 place b-2 m 7\n{lines}") }

const from_start = "no one container; already over its limit when the log began; arrivals added"

test "an overload from the log's opening counts only later arrivals, and everyone's growth" {
  expect cause_in_mid_incident("1 place a-2 m 3") == "{from_start} 3 B and growth added 0 B"
  expect cause_in_mid_incident("1 sample b-2 9") == "{from_start} 0 B and growth added 2 B"
  expect cause_in_mid_incident("1 sample b-2 9\n2 limit m 8")
    == "{from_start} 0 B, growth added 2 B and the limit was lowered from 10 B"
}

test "a cause that's enough by itself is named, even in an overload from the log's opening" {
  expect cause_in_mid_incident("1 place a-2 m 3\n2 sample b-2 6")
    == "a-2 (a) arrived with 3 B, as an added copy"
  expect cause_in_mid_incident("1 sample b-2 6\n1 sample a-1 5") == "a-1 (a) grew by 1 B"
  expect cause_in_mid_incident("1 limit m 9\n2 sample b-2 6")
    == "the machine's limit was lowered from 10 B"
}

test "an overload isn't from the log's opening if the machine has fitted since" {
  expect cause_in_mid_incident("1 sample b-2 6\n2 place a-2 m 3\n2 place a-3 m 3")
    == "no one container; arrivals added 6 B and growth added 0 B"
}

test "an early replacement's head start is printed, however short, unless it has none" {
  (placed, ending) = each(("1m", " after 0s"), ("59.999s", ", placed 1ms earlier"))
  expect overview_of(["{placed} place a-2 n 1", "1 kill a-1 evicted"])
    .ends_with("    replaced by a-2 on n{ending}\n")
}

test "an evicted spare is neither replaced nor covered" {
  expect overview_of(["1 place a-2 m 1", "1 place a-3 n 1", "2 kill a-2 evicted"])
    .ends_with("    not replaced\n")
}

test "a sum of times is worded as any other time is" (micros: Size) {
  length = 1us * each(micros, micros % 10_000_000_000, 0, 3_599_999_999, 3_600_000_001)
  expect long_span(length.micros()) == span(length)
}
