// These tests run the real main on a simulated machine.
import server/scenarios { CommandResult, run_command, start_command, write_file }
import ./command { expect_result, with_tool }
import ./logs { LeapMinute }

const limit_line = `{"event":"limit","at":"2027-01-08T10:00:00Z","machine":"m","memory":"8Gi"}`

const two_machines = """
  0 limit n 4Gi
  0 limit m 8Gi
  0 scale api 2
  0 place api-1 m 512Mi
  5 place api-2 m 8Gi
  6 kill api-1 evicted
  """

// Reading the logs.

test "files and standard input are read together" with scenarios {
  with_tool(() => {
    write_file("a", limit_line)
    result = run_command("- a", input: logs.json_lines("1 place api-1 m 1\n0 scale api 1"))
    expect result.stdout.starts_with("1 container of 1 service on 1 machine: 0 evicted")
  })
}

test "the opening placements are the earliest, whichever files they're in" with scenarios {
  with_tool(() => {
    write_file(
      "a",
      logs.json_lines("0 limit m 8\n0 scale a 3\n2 place a-3 m 1\n3 kill a-1 evicted"),
    )
    write_file("b", logs.json_lines("1 place a-1 m 4"))
    write_file("c", logs.json_lines("1 place a-2 m 5"))
    expect run_command(each("a b c", "c b a")).stdout
      .contains("when the log began; arrivals added 1 B and growth added 0 B\n")
  })
}

test "skipped samples get a warning" with scenarios {
  with_tool(() => {
    result = run_command("", input: logs.json_lines(two_machines + "\n7 sample api-1 1Gi"))
    expect result.exit_code == 0
    expect result.stderr == "hog: skipped 1 sample whose container wasn't running, from -:7\n"
  })
}

// Bad lines, and other ways to fail.

test "a line that can't be read is named, and nothing is reported" with scenarios {
  with_tool(() => {
    write_file("a", limit_line)
    write_file("b", "{limit_line}\n\n{limit_line.replace("machine", "node")}\n")
    expect run_command("a b")
      == CommandResult { exit_code: 1, stderr: "hog: b:3: \"machine\": is needed\n" }
  })
}

test "a `replaces` that's neither a name nor null makes a bad line" with scenarios {
  (value, problem) = each(
    ("7", "must be a string"),
    ("false", "must be a string"),
    (`["a-1"]`, "must be a string"),
    (`""`, "must be a name, with no control characters"),
    (`" "`, "must be a name, with no control characters"),
    (`"a\u001b"`, "must be a name, with no control characters"),
  )
  log = """
    0 limit m 10Gi
    0 scale a 1
    0 place a-1 m 4Gi
    10s kill a-1 evicted
    20s place a-2 m 4Gi replaces null
    """
  with_tool(() => {
    write_file("log.jsonl", logs.json_lines(log).replace("null", value))
    expect run_command("log.jsonl")
      == CommandResult { exit_code: 1, stderr: "hog: log.jsonl:5: \"replaces\": {problem}\n" }
  })
}

test "a bad line spoils every kind of output, even if it's after the time that was asked for"
    with scenarios {
  options = each(
    "",
    " --tenants-at 2027-01-08T10:05:00Z",
    " --follow api-1",
    " --origins",
    " --origins --service api",
    " --origins --service unheard-of",
  )
  (last_line, problem) = each(
    (logs.json_lines("9 kill api-1 crash"), "container api-1 isn't running"),
    (logs.json_lines("9 place api-2 n 1"), "container api-2 is already running"),
    (logs.json_lines("9 place db-1 n 1"), "service db has had no scale event yet"),
    (logs.json_lines("9 place api-3 o 1"), "machine o has had no limit event yet"),
    (`{"event":"kill","at":"2027-01-08T10:09:00Z","container":"api-2"}`, `"reason": is needed`),
  )
  with_tool(() => {
    write_file("a", logs.json_lines(two_machines))
    write_file("b", "\n{last_line}")
    expect run_command("b a{options}")
      == CommandResult { exit_code: 1, stderr: "hog: b:2: {problem}\n" }
  })
}

test "a missing file or a wrong option exits with 2" with scenarios {
  with_tool(() => {
    expect run_command("x")
      == CommandResult { exit_code: 2, stderr: "hog: \"x\": no such file or folder\n" }
    expect run_command("--wrong").exit_code == 2
  })
}

test "a reader that goes away ends the tool with 141" with scenarios {
  with_tool(() => {
    write_file("a", limit_line)
    process = start_command("a")
    process.close_output()
    expect process.wait_for_exit(1m) == 141
  })
}

// Options that go together, and --window.

test "--origins can't be combined with another kind of output" with scenarios {
  with_tool(() => {
    other = each("--follow api-1", "--tenants-at 2027-01-08T10:05:00Z")
    result = run_command("--origins {other}", input: logs.json_lines(two_machines))
    expect result.exit_code == 2 and result.stdout == ""
    expect result.stderr.contains("--origins can't be combined with --tenants-at or --follow")
  })
}

test "--service needs --origins" with scenarios {
  with_tool(() => {
    other = each("", " --follow api-1", " --tenants-at 2027-01-08T10:05:00Z")
    result = run_command("--service api{other}", input: logs.json_lines(two_machines))
    expect result.exit_code == 2 and result.stdout == ""
    expect result.stderr.contains("--service needs --origins")
  })
}

test "--window sets how far back growth is measured, which is otherwise an hour" with scenarios {
  with_tool(() => {
    start = "-90 limit m 10\n-90 scale a 2\n-90 place a-1 m 1\n-90 place a-2 m 1\n"
    leak = "-61 sample a-1 4\n-60 sample a-1 6\n-30 sample a-1 9\n0 sample a-1 10\n"
    write_file("a", logs.json_lines(start + leak + "1 kill a-2 evicted"))
    for (options, bytes) in [("a", 6), ("a --window 0s", 1), ("a --window 61m", 9)] {
      expect run_command(options).stdout.contains("cause: a-1 (a) grew by {bytes} B\n")
    }

    expect run_command("a --window=-1s").exit_code == 2
  })
}

// --tenants-at and --follow.

test "--tenants-at lists each machine's tenants, counting the events of that instant"
    with scenarios {
  with_tool(() => {
    write_file("a", logs.json_lines(two_machines))
    expected = """
      m: 512.0 MiB over its 8.0 GiB
        api-2  api    8.0 GiB
        api-1  api  512.0 MiB
      n: using 0 B of its 4.0 GiB

      """
    expect run_command("a --tenants-at 2027-01-08T10:05:00Z") == CommandResult { stdout: expected }
    expect run_command("a --tenants-at 2027-01-08T09:00:00Z")
      == CommandResult { stdout: "No machines are known at that time.\n" }
  })
}

test "--tenants-at takes a time in any zone, and events from every input" with scenarios {
  places = """
    0 place web-2 m 2Gi
    0 place web-1 m 512Mi
    0 place db-1 p 6Gi
    60s place db-2 m 7Gi
    """
  settings = "0 limit n 4Gi\n0 limit m 10Gi\n0 limit p 8Gi\n0 scale web 2\n0 scale db 1"
  input = logs.json_lines("50s kill db-1 crash\n60s sample web-1 2Gi\n61s kill web-2 evicted")
  stdout = """
    m: 1.0 GiB over its 10.0 GiB
      db-2   db   7.0 GiB
      web-1  web  2.0 GiB
      web-2  web  2.0 GiB
    n: using 0 B of its 4.0 GiB
    p: using 0 B of its 8.0 GiB

    """
  with_tool(() => {
    write_file("places", logs.json_lines(places))
    write_file("settings", logs.json_lines(settings))
    expect run_command("places - settings --tenants-at 2027-01-08T11:01:00+01:00", input: input)
      == CommandResult { stdout }
  })
}

test "--follow lists a container's predecessors and replacements" with scenarios {
  with_tool(() => {
    later = "\n7 place api-3 n 1Gi\n8 place api-4 m 1Gi\n9 kill api-2 scale_down"
    write_file("a", logs.json_lines(two_machines + later))
    expected = """
      container  machine  placed                fate
      api-1      m        2027-01-08T10:00:00Z  evicted after 6m0s
      api-3      n        2027-01-08T10:07:00Z  still running

      """
    expect run_command("a --follow api-1") == CommandResult { stdout: expected }
    expect run_command("a --follow api-3") == CommandResult { stdout: expected }
    expect run_command("a --follow db-1")
      == CommandResult { exit_code: 2, stderr: "hog: no container is named db-1\n" }
    expect run_command("a --follow api-1 --tenants-at 2027-01-08T10:05:00Z").exit_code == 2
  })
}

test "--follow lists each chain that has the name once, though a name can be used again"
    with scenarios {
  with_tool(() => {
    later = """

      7 place api-1 n 1Gi
      8 kill api-1 scale_down
      9 place api-1 m 0
      """
    expected = """
      container  machine  placed                fate
      api-1      m        2027-01-08T10:00:00Z  evicted after 6m0s
      api-1      n        2027-01-08T10:07:00Z  scaled down after 1m0s

      container  machine  placed                fate
      api-1      m        2027-01-08T10:09:00Z  still running

      """
    expect run_command("--follow api-1", input: logs.json_lines(two_machines + later))
      == CommandResult { stdout: expected }
  })
}

test "--follow takes a container's whole name, and not its service's" with scenarios {
  log = """
    0 limit m 10Gi
    0 limit n 10Gi
    0 scale db 1
    0 place db-0 m 4Gi
    110s kill db-0 evicted
    111s place db-0 n 1Gi replaces db-0
    112s sample db-0 4Gi
    """
  stderr = "hog: no container is named db\n"
  expect_result("--follow db", log, CommandResult { exit_code: 2, stderr })
}

// --origins. incidents/origins.tests has more.

test "--service takes a service that never ran, and skipped samples are treated as for the report"
    with scenarios {
  with_tool(() => {
    log = logs.json_lines(two_machines + "\n6 scale db 1\n7 sample api-1 1Gi")
    stdout = """
      origin         evictions  knock-on  below strength  first                 services hit
      scaling of db          0         0            1m0s  2027-01-08T10:06:00Z  db
      total                  0         0            1m0s

      """
    stderr = "hog: skipped 1 sample whose container wasn't running, from -:8\n"
    expect run_command("--origins --service db", input: log) == CommandResult { stdout, stderr }
  })
}

test "--origins adds up time exactly, though it's more than a Duration or an Int holds"
    with scenarios {
  // Each of the 40 services is short for 9,000 years, which is 78,892,392 hours.
  scales = List.filled_by(40, n => "0 scale s{n} 1").join("\n")
  log = logs.json_lines(scales + "\n1 limit m 1")
    .replace("{logs.minute(0)}", "0000-01-01T00:00:00Z")
    .replace("{logs.minute(1)}", "9000-01-01T00:00:01Z")
  with_tool(() => {
    lines = run_command("--origins", input: log).stdout.lines().map(line => "{line}")
    expect lines[1].contains(" 78892392h0m1s ")
    expect lines[41].ends_with(" {78_892_392 * 40}h0m40s")
  })
}

// Leap seconds.

const leap_second = """
  \{"at":"2016-12-31T23:00:00Z","event":"limit","machine":"m","memory":"10Gi"}
  \{"at":"2016-12-31T23:00:00Z","event":"scale","service":"a","replicas":1}
  \{"at":"2016-12-31T23:00:00Z","event":"place","container":"a-1","service":"a","machine":"m","memory":"1Gi"}
  \{"at":"2016-12-31T23:59:60.5Z","event":"kill","container":"a-1","reason":"evicted"}
  \{"at":"2017-01-01T00:00:00.2Z","event":"place","container":"a-1","service":"a","machine":"m","memory":"1Gi"}

  """

test "a kill in a leap second comes before the next second's placement" with scenarios {
  stdout = """
    2 containers of 1 service on 1 machine: 1 evicted, 0 upgraded, 0 scaled down, 0 crashed

    CASCADES
    None.

    REPEAT OFFENDERS
    None.

    TIME BELOW STRENGTH
      service      total  spells    longest  at the end
      a        200.001ms       1  200.001ms  1 of 1 running

    OTHER EVICTIONS
      - 2016-12-31T23:59:59.999999Z  a-1 (a) evicted from m, using 1.0 GiB of its 10.0 GiB
        cause: unknown; the log doesn't show the machine over its limit
        replaced by a-1 on m after 200.001ms

    """
  with_tool(() => {
    expect run_command("", input: leap_second) == CommandResult { stdout }
  })
}

test "--tenants-at cuts the log at the end of a leap second" with scenarios {
  at = each("2016-12-31T23:59:60Z", "2016-12-31T23:59:60.9Z", "2017-01-01T00:59:60.3+01:00")
  with_tool(() => {
    expect run_command("--tenants-at {at}", input: leap_second)
      == CommandResult { stdout: "m: using 0 B of its 10.0 GiB\n" }
  })
}

test "--tenants-at takes any leap second as the last microsecond of its minute" (minute: LeapMinute)
    with scenarios {
  log = logs.json_lines("0 limit m 1\n1 limit m 2")
    .replace("{logs.minute(0)}", minute.written("59.999999"))
    .replace("{logs.minute(1)}", "{minute.start() + 1m}")
  with_tool(() => {
    for seconds in ["60", "60.999999999"] {
      expect run_command("--tenants-at {minute.written(seconds)}", input: log)
        == CommandResult { stdout: "m: using 0 B of its 1 B\n" }
    }
  })
}

// How times and counts are printed.

test "a time whose offset takes it out of the years 0 to 9999 is printed as it is" with scenarios {
  (written, printed) = each(
    ("0000-01-01T00:00:00+01:00", "-000001-12-31T23:00:00.000Z"),
    ("9999-12-31T23:59:59-01:00", "+010000-01-01T00:59:59.000Z"),
  )
  log = logs.json_lines("0 limit m 1\n0 scale a 1\n0 place a-1 m 1")
    .replace("{logs.minute(0)}", written)
  with_tool(() => {
    expect run_command("--follow a-1", input: log).stdout.contains("  {printed}  ")
  })
}

test "counts have no separators, in the report or in a warning" with scenarios {
  // The hog fits nowhere, so it's evicted from each machine in turn.
  var lines: List<Text> = ["0 scale hog 1", "0 limit m0 1", "0 place hog-0 m0 2"]
  for n in 1..1200 {
    lines.push("0 scale s{n} 0\n0 limit m{n} 1")
    lines.push("{n} kill hog-{n - 1} evicted\n{n} place hog-{n} m{n} 2\n{n} sample nobody 1")
  }

  with_tool(() => {
    result = run_command("", input: logs.json_lines(lines.join("\n")))
    expect result.stdout.starts_with(
      "1200 containers of 1200 services on 1200 machines: 1199 evicted,"
    )
    expect result.stdout.contains("Cascade 1: 1199 evictions on 1199 machines in ")
    expect result.stderr == "hog: skipped 1199 samples whose container wasn't running, from -:8\n"
  })
}
