import ./logs

// Each machine has room for 10. Service a runs on m, b on n and c on o.
const start = """
  -90 limit m 10
  -90 limit n 10
  -90 limit o 10
  -90 scale a 1
  -90 scale b 1
  -90 scale c 1
  -90 scale big 2
  -90 place a-1 m 4
  -90 place b-1 n 7
  -90 place c-1 o 7

  """

// Returns each group's victims, with "<" and the victim whose replacement pushed it out.
fn groups(lines: [Str], window: Duration = 1h) -> Text {
  cluster = logs.replay(start + lines.join("\n"), window)
  group_evictions(cluster)
    .map(group => {
      names = group.steps.map(step => cluster.container(step.eviction.victim).name)
      var words = List<Text>()
      for index, step in group.steps {
        words.push(
          if step.parent is some(parent) { "{names[index]}<{names[parent]}" } else { names[index] }
        )
      }

      words.join(" ")
    })
    .join(" | ")
}

const first_eviction = "1 place big-1 m 7\n2 kill a-1 evicted"

test "a cascade follows replacements from machine to machine" {
  expect groups([
    first_eviction,
    "3 place a-2 n 4",
    "4 kill b-1 evicted",
    "5 place b-2 o 7",
    "6 kill c-1 evicted",
  ]) == "a-1 b-1<a-1 c-1<b-1"
}

test "victims of one arrival share a cascade, which can branch" {
  expect groups([
    "0 place big-1 m 4",
    "1 place big-2 m 9",
    "2 kill a-1 evicted",
    "2 kill big-1 evicted",
    "3 place a-2 n 4",
    "3 place big-3 o 4",
    "4 kill c-1 evicted",
    "4 kill b-1 evicted",
  ]) == "a-1 big-1 c-1<big-1 b-1<a-1"
}

test "the replacement of an upgraded or crashed container starts a group of its own" {
  expect groups([
    first_eviction,
    "3 place a-2 m 1",
    "4 kill a-2 {each("upgrade", "crash")}",
    "5 place a-3 n 4",
    "6 kill b-1 evicted",
  ]) == "a-1 | b-1"
}

test "a replacement's growth continues the cascade only within the window" {
  moved = first_eviction + "\n3 place a-2 n 1"
  expect groups([moved, "63 sample a-2 4", "70 kill b-1 evicted"]) == "a-1 b-1<a-1"
  expect groups([moved, "64 sample a-2 4", "70 kill b-1 evicted"]) == "a-1 | b-1"
}

test "a hog that is evicted for its own growth wanders on" {
  expect groups([
    "1 sample a-1 11",
    "2 kill a-1 evicted",
    "3 place a-2 n 1",
    "4 sample a-2 4",
    "5 kill a-2 evicted",
  ]) == "a-1 a-2<a-1"
}

test "a replacement that is logged just before the kill still links, but never to itself" {
  expect groups([
    "1 place big-1 m 7", "2 place a-2 n 4", "2 kill a-1 evicted", "3 kill b-1 evicted",
  ]) == "a-1 b-1<a-1"
  expect groups(["1 place a-2 m 7", "1 kill a-1 evicted"]) == "a-1"
}

test "a replacement's arrival continues the cascade, however late the eviction comes" {
  expect groups([first_eviction, "3 place a-2 n 4", "500 kill b-1 evicted"]) == "a-1 b-1<a-1"
}

test "a replacement continues the cascade, however late it is placed" {
  expect groups([first_eviction, "500 place a-2 n 4", "501 kill b-1 evicted"]) == "a-1 b-1<a-1"
}

test "the window runs from the move to the overload, and may be any length" {
  lines = [first_eviction, "3 place a-2 n 1", "93 sample a-2 4", "500 kill b-1 evicted"]
  expect groups(lines, 90m) == "a-1 b-1<a-1"
  expect groups(lines, 90m - 1us) == "a-1 | b-1"
}

test "one container's victims in separate overloads aren't grouped together" {
  at = each(2, 3)
  expect groups([
    first_eviction,
    "{at} place c-2 m 1",
    "{at} sample big-1 10",
    "{at} kill c-2 evicted",
  ]) == "a-1 | c-2"
}

test "a victim that is logged before its culprit's predecessor joins its siblings' cascade" {
  expect groups([
    "0 place big-1 n 2",
    "1 place a-2 n 9",
    "1 kill big-1 evicted",
    "1 kill a-1 evicted",
    "1 kill b-1 evicted",
  ]) == "big-1 a-1 b-1<a-1"
}

test "an early replacement links only the evictions that are logged after its predecessor's" {
  early = "10s place a-2 n 9\n20s kill b-1 evicted\n30s kill a-1 evicted"
  expect groups([early]) == "b-1 | a-1"
  expect groups(["0 place big-1 n 2", early, "40s kill big-1 evicted"]) == "b-1 a-1 big-1<a-1"
}

test "a spare that only covers for an evicted container joins no cascade" {
  expect groups(["1 place a-2 n 4", "3 kill a-1 evicted", "4 kill b-1 evicted"]) == "a-1 | b-1"
}
