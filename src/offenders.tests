import ./logs

const first_offense = """
  0 limit m 10
  0 limit n 10
  0 scale a 3
  0 scale hog 1
  0 place a-1 n 2
  0 place a-2 n 2
  0 place a-3 m 2
  1 place hog-1 n 9
  2 kill a-1 evicted
  3 kill a-2 evicted

  """

test "one overload with two victims isn't a repeat" {
  expect repeat_offenders(logs.replay(first_offense)).is_empty()
}

test "a service's offenses add up over its containers and machines" {
  later = """
    4 sample hog-1 12
    5 kill hog-1 evicted
    6 place hog-2 m 9
    7 kill a-3 evicted
    """
  [hog] = repeat_offenders(logs.replay(first_offense + later)) else panic("there's one offender")
  expect hog.service == "hog" and hog.overloads.size == 3
  expect hog.evicted_by_arrival == 3 and hog.evicted_by_growth == 1
  expect hog.machines() == ["n", "m"]
}

test "two overloads of one machine are a repeat, even within one instant" {
  start = "0 limit m 10\n0 scale a 2\n0 scale hog 1\n0 place a-1 m 1\n0 place a-2 m 1\n"
  twice = """
    1 place hog-1 m 9
    1 kill a-1 evicted
    1 sample hog-1 10
    1 kill a-2 evicted
    """
  expect repeat_offenders(logs.replay(start + twice)).map(hog => hog.overloads.size) == [2]
}

test "one instant's samples don't split an overload in two" {
  start = "0 limit m 10\n0 scale a 2\n0 scale hog 1\n0 place a-1 m 1\n0 place a-2 m 3\n"
  once = """
    1 place hog-1 m 8
    2 kill a-1 evicted
    3 sample a-2 2
    3 sample hog-1 9
    4 kill a-2 evicted
    """
  expect repeat_offenders(logs.replay(start + once)).is_empty()
}

test "offenders are listed by their overloads, then their evictions, and then their names" {
  var lines: List<Text> = ["0 limit m 10", "0 scale victim 0", "0 place victim-old m 0"]
  for (name, overloads, victims_each) in [("d", 2, 1), ("c", 2, 2), ("a", 2, 1), ("b", 3, 1)] {
    lines.push("0 scale {name} 0")
    for _ in 0..overloads {
      for n in 0..victims_each { lines.push("1 place victim-{n} m 1") }
      lines.push("1 place {name}-1 m 10")
      for n in 0..victims_each { lines.push("1 kill victim-{n} evicted") }
      lines.push("1 kill {name}-1 scale_down")
    }
  }

  found = repeat_offenders(logs.replay(lines.join("\n")))
  expect found.map(offender => offender.service).join(" ") == "b c a d"
}
