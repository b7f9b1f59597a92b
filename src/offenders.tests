import ./logs

const first_offense = """
  0 limit m 10
  0 limit n 10
  0 scale a 3
  0 scale hog 1
  0 place a-1 n 2
  0 place a-2 n 2
  0 place a-3 m 2
  1 place hog-1 n 9
  2 kill a-1 evicted
  3 kill a-2 evicted

  """

test "one overload with two victims isn't a repeat" {
  expect repeat_offenders(logs.replay(first_offense)).is_empty()
}

test "a service's offenses add up over its containers and machines" {
  later = """
    4 sample hog-1 11
    5 kill hog-1 evicted
    6 place hog-2 m 9
    7 kill a-3 evicted
    """
  [hog] = repeat_offenders(logs.replay(first_offense + later)) else panic("there's one offender")
  expect hog.service == "hog" and hog.overloads.size == 3
  expect hog.evicted_by_arrival == 3 and hog.evicted_by_growth == 1
  expect hog.machines() == ["n", "m"]
}
