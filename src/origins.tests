import ./logs

const start = """
  0 limit m 10
  0 limit n 10
  0 scale a 1
  0 scale b 1
  0 place a-1 m 4
  0 place b-1 n 7

  """

// Returns each eviction's origin, with a star if it's a knock-on.
fn origins_after(lines: [Str], window: Duration = 1h) -> List<Text> {
  trace_evictions(logs.replay(start + lines.join("\n"), window))
    .map(traced => traced.origin.wording() + if traced.is_knock_on { "*" } else { "" })
}

test "an eviction that no new container is blamed for goes by its cause" {
  (lines, origin) = each(
    ("1 sample a-1 11", "growth of a"),
    ("1 limit m 3", "lowered limit on m"),
    ("1 sample a-1 11\n2 place b-2 m 7", "crowding on m"),
    ("1 sample a-1 10", "unknown"),
  )
  expect origins_after([lines, "3 kill a-1 evicted"]) == [origin]
}

test "a new container's origin is why it was started, even if the log says so later" {
  (before, after, origin) = each(
    ("1 kill b-1 upgrade", "9 limit n 10", "upgrades of b"),
    ("1 limit n 10", "9 kill b-1 upgrade", "upgrades of b"),
    ("1 kill b-1 crash", "9 limit n 10", "crashes of b"),
    ("1 limit n 10", "3 kill b-1 evicted", "early replacements of b"),
    ("1 scale b 2", "9 limit n 10", "scaling of b"),
    ("1 kill b-1 scale_down", "9 limit n 10", "scaling of b"),
    ("1 limit n 10", "9 kill b-1 evicted", "scaling of b"),  // b-2 only covers for b-1.
  )
  expect origins_after([before, "2 place b-2 m 7", "3 kill a-1 evicted", after])[0] == origin
}

test "a container is new if it overloads its machine within the window, however late the kill" {
  lines = ["1 kill b-1 crash", "2 place b-2 m 1", "7 sample b-2 7", "99 kill a-1 evicted"]
  expect origins_after(lines, 5m) == ["crashes of b"]
  expect origins_after(lines, 5m - 1us) == ["growth of b"]
}

test "an opening placement is never new, but it can carry on a cascade" {
  (reason, origins) = each(("crash", "growth of b"), ("evicted", "unknown, unknown*"))
  lines = ["0 kill b-1 {reason}", "0 place b-2 m 1", "1 sample b-2 7", "2 kill a-1 evicted"]
  expect origins_after(lines).join(", ") == origins
}

test "a knock-on has the origin of the eviction that led to it" {
  lines = [
    "1 limit m 3",
    "2 kill a-1 evicted",
    "3 place a-2 n 4",
    "4 kill b-1 evicted",
    "5 place b-2 m 7",
    "6 kill b-2 evicted",
  ]
  expect origins_after(lines).join(", ")
    == "lowered limit on m, lowered limit on m*, lowered limit on m*"
}

test "one overload's evictions differ in origin if an early replacement's kill is between them" {
  lines = ["1 place b-2 m 11", "1 kill a-1 evicted", "2 kill b-1 evicted", "3 kill b-2 evicted"]
  expect origins_after(lines).join(", ") == "early replacements of b, unknown, unknown*"
}
