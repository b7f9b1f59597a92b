import ./logs

// The machine has room for 10, and its two old tenants use 7.
const start = """
  -90 limit m 10
  -90 scale old 2
  -90 scale new 2
  -90 place old-1 m 5
  -90 place old-2 m 2

  """

// Returns the cause of each eviction.
fn causes(lines: [Str], window: Duration = 1h) -> Text {
  cluster = logs.replay(start + lines.join("\n"), window)
  cluster.evictions
    .map(eviction => match eviction.cause {
      :arrival(culprit) => "arrival of {cluster.container(culprit.id).name} with {culprit.bytes}"
      :growth(culprit) => "growth of {cluster.container(culprit.id).name} by {culprit.bytes}"
      :limit_cut(from) => "cut from {from}"
      :shared(arrived, grown, _, _) => "{arrived} arrived and {grown} grown"
      :unknown => "unknown"
    })
    .join(", ")
}

const evict = "9 kill old-2 evicted"

test "an arrival that doesn't fit is blamed, and one that fits exactly isn't" {
  expect causes(["1 place new-1 m 4", evict]) == "arrival of new-1 with 4"
  expect causes(["1 place new-1 m 3", evict]) == "unknown"
}

test "a planned kill or a crash is no eviction, even on an overloaded machine" {
  expect causes(["1 place new-1 m 9", "2 kill old-2 {each("upgrade", "scale_down", "crash")}"])
    == ""
}

test "an arrival is blamed for each eviction that it takes to make room" {
  expect causes(["1 place new-1 m 9", evict, "9 kill old-1 evicted"])
    == "arrival of new-1 with 9, arrival of new-1 with 9"
}

test "an arrival isn't blamed if the machine is over its limit without it" {
  expect causes(["1 sample old-1 9", "2 place new-1 m 6", evict]) == "6 arrived and 4 grown"
  expect causes(["1 place new-1 m 4", "2 sample old-1 9", evict]) == "4 arrived and 4 grown"
  expect causes(["1 place new-1 m 4", "2 place new-2 m 4", evict]) == "8 arrived and 0 grown"
}

test "of two arrivals that are each enough, the one that tipped the machine is blamed" {
  expect causes(["1 place new-1 m 4", "2 place new-2 m 1", evict]) == "arrival of new-1 with 4"
  expect causes(["1 place new-1 m 2", "2 place new-2 m 2", evict]) == "arrival of new-2 with 2"
}

test "an arrival that fitted isn't blamed for a neighbor's growth that comes near its size" {
  expect causes(["1 place new-1 m 3", "2 sample old-1 6", evict]) == "growth of old-1 by 1"
}

test "of the recent arrivals, the largest is blamed, or the later in a tie" {
  (first, second, blamed) = each((9, 8, 1), (8, 9, 2), (9, 9, 2))
  expect causes([
    "0 limit m {7 + first + second}",
    "1 place new-1 m {first}",
    "2 place new-2 m {second}",
    "3 sample old-1 6",
    evict,
  ]) == "arrival of new-{blamed} with 9"
}

test "a recent arrival's own growth counts against blaming its arrival" {
  expect causes(["0 limit m 15", "1 place new-1 m 7", "2 sample new-1 9", evict])
    == "arrival of new-1 with 9"
  expect causes(["0 limit m 15", "1 place new-1 m 6", "2 sample new-1 9", evict])
    == "growth of new-1 by 3"
}

test "an opening placement isn't a recent arrival, and a lowered limit comes before one" {
  expect causes(["-90 limit m 16", "-90 place new-1 m 9", "-89 sample old-1 6", evict])
    == "growth of old-1 by 1"
  expect causes(["0 limit m 16", "1 place new-1 m 9", "2 limit m 15", evict]) == "cut from 16"
}

test "growth may be too large to multiply" {
  expect causes(["1 place new-1 m 3", "2 sample old-1 {1 << 62}", evict])
    == "growth of old-1 by {(1 << 62) - 5}"
}

test "a steady leak is blamed, and not the small rise that tipped the machine" {
  expect causes(["1 sample old-1 6", "2 sample old-1 8", "3 sample old-2 3", evict])
    == "growth of old-1 by 3"
}

test "growth counts from a tenant's lowest point in the window" {
  expect causes(["1 sample old-1 1", "2 place new-1 m 4", "3 sample old-1 5", evict])
    == "growth of old-1 by 4"
  expect causes(["-57 sample old-1 8", "3 sample old-2 3", evict]) == "growth of old-1 by 3"
  expect causes(["-58 sample old-1 8", "3 sample old-2 3", evict]) == "growth of old-2 by 1"
}

test "the window may be shorter or longer than an hour" {
  recent = ["1 sample old-1 8", "3 sample old-2 3", evict]
  expect causes(recent, 2m) == "growth of old-1 by 3"
  expect causes(recent, each(0s, 2m - 1us)) == "growth of old-2 by 1"
  expect causes(["-80 sample old-1 8", "3 sample old-2 3", evict], 83m) == "growth of old-1 by 3"
}

test "a lowered limit is blamed, and not what had fitted before it" {
  expect causes(["1 sample old-1 8", "2 limit m 9", evict]) == "cut from 10"
}

test "the order of one instant's samples doesn't decide who is blamed" {
  (first, second) = each(("old-1 1", "old-2 6"), ("old-2 6", "old-1 1"))
  expect causes(["1 place new-1 m 4", "2 sample {first}", "2 sample {second}", evict])
    == "arrival of new-1 with 4"
}

test "samples do end an overload if they're apart in time, or another change comes between" {
  later = each("3 sample old-2 6", "2 place new-2 m 0\n2 sample old-2 6")
  expect causes(["1 place new-1 m 4", "2 sample old-1 1", later, evict]) == "growth of old-2 by 4"
}

type Small = Int where 0 <= it <= 40
type Tiny = Int where 0 <= it <= 3

// Random logs seldom come near these edges, so this draws only logs of that shape.
test "an arrival that fitted is blamed exactly if it's recent, and dwarfs the growth" (
  memory: Small,
  room: Tiny,
  excess: Tiny,
) {
  growth = room + excess + 1
  age = each(0s, 5m, 5m + 1us)
  found = causes(
    [
      "0 limit m {7 + memory + room}",
      "1 place new-1 m {memory}",
      "{1m + age} sample old-1 {5 + growth}",
      evict,
    ],
    window: each(0s, 1h),
  )
  is_blamed = age <= 5m and memory > 4 * growth
  expect found
    == if is_blamed { "arrival of new-1 with {memory}" } else { "growth of old-1 by {growth}" }
}

test "an overload explains an eviction for 60 seconds, however it ended" {
  end = each("limit m 11", "sample old-1 1", "kill old-1 crash", "kill new-1 scale_down")
  overload = "1 place new-1 m 4"
  expect causes([overload, "8 {end}", evict]) == "arrival of new-1 with 4"
  expect causes([overload, "{8m - 1us} {end}", evict]) == "unknown"
}

test "an overload that samples end is judged from before all of that instant's" {
  (first, second) = each(("old-1 1", "old-2 5"), ("old-2 5", "old-1 1"))
  expect causes(["1 sample old-1 9", "8 sample {first}", "8 sample {second}", evict])
    == "growth of old-1 by 4"

  // And one instant's samples make no overload on their way, which would hide the real one.
  expect causes(["1 limit m 6", "8 limit m 7", "9 sample {first}", "9 sample {second}", evict])
    == "cut from 10"
}

test "only the last overload counts, and only for those who were in it" {
  twice = "1 sample old-1 9\n500s sample old-1 5\n510s place new-1 m 4\n520s kill new-1 crash"
  expect causes([twice, evict]) == "arrival of new-1 with 4"
  expect causes([twice, "520s place new-1 m 1", "9 kill new-1 evicted"]) == "unknown"
}
