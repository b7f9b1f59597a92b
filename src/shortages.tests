import ./logs

// Returns the start and end of each spell of the first service, in minutes.
fn spells(lines: [Str]) -> List<(Int, Int)> {
  cluster = logs.replay("0 limit m 10\n0 scale a 1\n0 place a-1 m 1\n" + lines.join("\n"))
  cluster.services[0].shortages.spells(cluster.end)
    .map(spell => ((spell.from - logs.minute(0)) / 1m, (spell.to - logs.minute(0)) / 1m))
}

test "a service is short from a kill until its replacement" {
  expect spells(["2 kill a-1 {each("evicted", "upgrade", "crash")}", "5 place a-2 m 1"]) == [(2, 5)]
}

test "scaling up begins a spell, and scaling down ends one" {
  expect spells(["1 scale a 3", "2 place a-2 m 1", "4 scale a 2"]) == [(1, 4)]
}

test "scaling down, or an upgrade that starts the new copy first, leaves no shortage" {
  expect spells(["1 scale a 0", "2 kill a-1 scale_down", "9 limit m 10"]).is_empty()
  expect spells(["1 place a-2 m 1", "2 kill a-1 upgrade", "9 limit m 10"]).is_empty()
}

test "a spell that's still going on ends with the log" {
  expect spells(["2 kill a-1 evicted", "9 limit m 10"]) == [(2, 9)]
}

test "an instant neither makes a spell nor splits one" {
  expect spells(["2 kill a-1 crash", "2 place a-2 m 1"]).is_empty()
  expect spells(["2 kill a-1 crash", "3 place a-2 m 1", "3 kill a-2 crash", "5 place a-3 m 1"])
    == [(2, 5)]
}

// Returns each stretch of a service that starts with two containers, as "FROM-TO VACANCY".
fn stretches_of(lines: [Str]) -> List<Text> {
  start = "0 limit m 10\n0 scale a 2\n0 place a-1 m 1\n0 place a-2 m 1\n"
  cluster = logs.replay(start + lines.join("\n") + "\n9 limit m 10")
  service = cluster.services[0]
  service.shortages.stretches(cluster.end).map(stretch => {
    vacancy = stretch.vacancy.map(index => service.containers[index].name) else "none"
    "{(stretch.from - logs.minute(0)) / 1m}-{(stretch.to - logs.minute(0)) / 1m} {vacancy}"
  })
}

test "a spell is split where its oldest open vacancy changes" {
  lines = ["1 scale a 3", "2 kill a-2 crash", "3 kill a-1 evicted", "5 place a-3 m 1"]
  expect stretches_of(lines) == ["1-2 none", "2-5 a-2", "5-9 a-1"]
}

test "a vacancy that's canceled, or filled at once, has no more time" {
  expect stretches_of(["1 kill a-1 crash", "2 scale a 1", "2 scale a 2"]) == ["1-2 a-1", "2-9 none"]
  expect stretches_of(["1 kill a-1 crash", "1 kill a-2 crash", "1 place a-3 m 1"]) == ["1-9 a-2"]
}

test "a container that was scaled down leaves no vacancy, even if its service is then short" {
  expect stretches_of(["1 kill a-1 scale_down"]) == ["1-9 none"]
}
