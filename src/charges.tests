import ./logs

const start = """
  0 limit m 10
  0 scale b 2
  0 scale a 1
  0 place a-1 m 1
  0 place b-1 m 1
  0 place b-2 m 1

  """

// Returns each account as "ORIGIN: EVICTIONS, MINUTES from MINUTE, SERVICES". The log ends at 9.
fn accounts_after(lines: [Str]) -> List<Text> {
  cluster = logs.replay(start + lines.join("\n") + "\n9 limit m 10")
  rank_origins(cluster, none).map(account => {
    "{account.origin.wording()}: {account.cost.evictions}, {account.cost.micros / 60_000_000}m"
      + " from {(account.first - logs.minute(0)) / 1m}, {account.services_hit(cluster).join(" ")}"
  })
}

test "a moment is charged once, to the oldest vacancy, however many copies are missing" {
  lines = ["1 scale b 3", "2 kill b-1 upgrade", "3 kill b-2 crash", "5 place b-3 m 1"]
  expect accounts_after(lines).join("; ")
    == "crashes of b: 0, 4m from 5, b; upgrades of b: 0, 3m from 2, b; scaling of b: 0, 1m from 1, b"
}

test "a shortage that lasts no time charges nothing, but its eviction still counts" {
  expect accounts_after(["1 kill a-1 crash", "1 place a-2 m 1", "9 kill b-1 crash"]).is_empty()
  expect accounts_after(["1 kill a-1 evicted", "1 place a-2 m 1"]) == ["unknown: 1, 0m from 1, a"]
}

test "an origin's evictions and its own time below strength are one account" {
  lines = ["1 kill a-1 crash", "2 place a-2 m 9", "3 kill b-1 evicted"]
  expect accounts_after(lines) == ["crashes of a: 1, 7m from 1, b a"]
}

test "a vacancy goes by its own container, though the name is used again" {
  lines = ["1 kill a-1 evicted", "2 place a-1 m 1", "3 limit m 2", "4 kill a-1 evicted"]
  expect accounts_after(lines).join("; ")
    == "lowered limit on m: 1, 5m from 4, a; unknown: 1, 1m from 1, a"
}

test "ties go by wording and by name, and not by the order of the log" {
  expect accounts_after(["1 kill b-1 upgrade", "1 scale a 2", "1 scale B 1"]).join("; ")
    == "scaling of B: 0, 8m from 1, B; scaling of a: 0, 8m from 1, a; upgrades of b: 0, 8m from 1, b"
  expect accounts_after(["1 kill b-1 evicted", "1 kill a-1 evicted"])
    == ["unknown: 2, 16m from 1, a b"]
}
