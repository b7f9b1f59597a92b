import ./logs

const start = "0 limit m 8\n0 scale api 2\n0 place api-1 m 3\n"

fn refusal(lines: Str) -> Text {
  _ = logs.replay(start + lines) catch e { return "{e.source.line}: {e.problem}" }
  "none"
}

test "a log that contradicts itself is refused" {
  expect refusal("1 place api-1 m 1") == "4: container api-1 is already running"
  expect refusal("1 place db-1 m 1\n2 scale db 1") == "4: service db has had no scale event yet"
  expect refusal("1 place api-2 n 1\n2 limit n 8") == "4: machine n has had no limit event yet"
  expect refusal("1 kill api-2 crash") == "4: container api-2 isn't running"
  expect refusal("2 kill api-1 crash\n1 kill api-1 crash") == "4: container api-1 isn't running"
}

test "memory that can't be added up is refused" {
  problem = "the machine's tenants add up to more memory than can be counted"
  expect refusal("1 place api-2 m {Int.max_value()}") == "4: {problem}"
  expect refusal("1 place api-2 m 1\n2 sample api-2 {Int.max_value()}") == "5: {problem}"
  expect refusal("1 sample api-1 {Int.max_value()}") == "none"
}

test "a machine uses the latest memory of each running tenant" {
  cluster = logs.replay(start + "1 place api-2 m 2\n2 sample api-2 4\n3 kill api-1 crash")
  expect cluster.machines[0].used == 4
}

test "a sample of a container that isn't running is set aside" {
  cluster = logs.replay(start + "1 kill api-1 crash\n2 sample api-1 5\n2 sample other 5")
  expect cluster.machines[0].used == 0
  expect cluster.stray_samples.map(source => source.line) == [5, 6]
}

test "a name can be used again once its container is dead" {
  cluster = logs.replay(start + "1 limit n 8\n1 kill api-1 evicted\n1 place api-1 n 2")
  expect cluster.machines.map(machine => machine.used) == [0, 2]
  expect cluster.services[0].containers[1].predecessor == 0
}

// Returns the position of the last `api` container's predecessor. The first two die, oldest first.
fn last_predecessor(lines: Str) -> Size? {
  outage = "0 scale db 1\n0 place api-2 m 1\n1 kill api-1 evicted\n2 kill api-2 crash\n"
  logs.replay(start + outage + lines).services[0].containers.last()?.predecessor
}

test "`replaces` means the last container of that name before this one" {
  expect last_predecessor("3 place api-2 m 1 replaces api-2") == 1
  expect last_predecessor(
    "3 place api-2 m 1 replaces api-2\n4 kill api-2 crash\n5 place api-2 m 1 replaces api-2"
  ) == 2

  // The name now belongs to a running container, though the first api-2 is yet to be replaced.
  expect last_predecessor("3 scale api 1\n3 place api-2 m 1\n4 place api-3 m 1 replaces api-2")
    is none

  // A container that's placed later doesn't count.
  expect last_predecessor("3 place api-3 m 1 replaces api-2\n4 place db/api-2 m 1") == 1
}

test "`replaces` is ignored if the last container of that name is another service's" {
  name = each("db-1", "api-2")
  other = "3 place db-0 m 1\n3 place db/{name} m 1\n4 kill {name} evicted\n"
  expect last_predecessor(other + "5 place api-3 m 1 replaces {name}") == 0
}
