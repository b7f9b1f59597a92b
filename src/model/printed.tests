// All that the command should print for a log, according to the model.
import time
import unicode
import ../logs
import ./causes { Blame, Ouster }
import ./groups { Link, groups_of, offenders_of }
import ./losses { Loss }
import ./pictures { Pod }
import ./takeovers { takeovers_of }
import ./timeline { Fate, machines, minutes, services }
import ./world { World }

pub fn instant(world: World, minute: Int) -> Text {
  time.Timestamp.of(logs.minute(0) + world.log.minute_length * minute).text()
}

pub fn span(world: World, length: Int) -> Text {
  time.format_duration(world.log.minute_length * length)
}

fn label(pod: Pod) -> Text { "{pod.name} (s{pod.service})" }

fn usage(used: Int, limit: Int) -> Text {
  if used > limit {
    "{used - limit} B over its {limit} B"
  } else {
    "using {used} B of its {limit} B"
  }
}

data Life {
  pod: Pod,
  placed: Int,
  ended: Int? = none,
  fate: Fate? = none,
  predecessor: Int? = none,
  successor: Int? = none,
}

// Says how the container died.
fn Life.ending(self) -> Str { (@fate else panic("{@pod.name} is dead")).past_tense }

// Returns every container's life, in the order that they were placed. Links are positions in it.
fn lives_of(world: World) -> List<Life> {
  var lives = List<Life>()
  for index, picture in world.pictures {
    if picture.pods.first_where(pod => pod.born == index) is some(pod) {
      lives.push(Life { pod, placed: picture.minute })
    } else if world.log.events[index].action is :kill(name, fate) {
      edit life = lives[position_of(lives, name)]
      life.ended = picture.minute
      life.fate = fate
    }
  }

  for service in 0..services {
    for join in takeovers_of(world, service).joins {
      before = position_of(lives, join.dead)
      after = position_of(lives, join.taker)
      lives[before].successor = after
      lives[after].predecessor = before
    }
  }

  lives
}

fn position_of(lives: [Life], name: Str) -> Int {
  lives.find_where(life => life.pod.name == name) else panic("{name} was placed")
}

fn summary(lives: [Life]) -> Text {
  deaths = Fate.all.map(fate => "{lives.count(life => life.fate == fate)} {fate.past_tense}")
  "{lives.size} containers of {services} services on {machines} machines: {deaths.join(", ")}\n"
}

fn arrival(pod: Pod) -> Text {
  var text = "arrived with {pod.placed_with} B"
  if pod.memory > pod.placed_with { text.add(" and grew to {pod.memory} B") }
  if pod.memory < pod.placed_with { text.add(" and shrank to {pod.memory} B") }
  text
}

fn blame_text(lives: [Life], blame: Blame, parent: Int?) -> Text {
  deed = if blame.is_arrival { arrival(blame.pod) } else { "grew by {blame.bytes} B" }
  act = "{label(blame.pod)} {deed}"
  if parent is some(step) { return "{act}, moved there by step {step + 1}" }
  if not blame.is_arrival { return act }

  before =
    lives[position_of(lives, blame.pod.name)].predecessor else return "{act}, as an added copy"
  "{act}, replacing {lives[before].pod.name} ({lives[before].ending()})"
}

fn nobody(is_from_start: Bool) -> Text {
  "no one container{if is_from_start { "; already over its limit when the log began" } else { "" }}"
}

fn outcome(world: World, lives: [Life], ouster: Ouster) -> Text {
  if lives[position_of(lives, ouster.victim.name)].successor is some(index) {
    next = lives[index]
    replaced = "replaced by {next.pod.name} on m{next.pod.machine}"
    delay = next.placed - ouster.minute
    if delay < 0 { return "{replaced}, placed {span(world, -delay)} earlier" }
    return "{replaced} after {span(world, delay)}"
  }

  covers = takeovers_of(world, ouster.victim.service).covers.keys()
  cover = covers.first_where(pair => pair.dead == ouster.victim.name) else return "not replaced"
  spare = lives[position_of(lives, cover.taker)].pod
  "covered by {spare.name} on m{spare.machine}, which was already running"
}

fn step_text(world: World, lives: [Life], bullet: Str, link: Link) -> Text {
  ouster = link.ouster
  cause: Text = match ouster.why {
    :blamed(blame) => blame_text(lives, blame, link.parent)
    :limit(from) => "the machine's limit was lowered from {from} B"
    :shared(arrived, grown, none, is_from_start) =>
      "{nobody(is_from_start)}; arrivals added {arrived} B and growth added {grown} B"
    :shared(arrived, grown, some(from), is_from_start) =>
      "{nobody(is_from_start)}; arrivals added {arrived} B, growth added {grown} B"
        + " and the limit was lowered from {from} B"
    :unknown => "unknown; the log doesn't show the machine over its limit"
  }

  indent = " ".repeat(bullet.size)
  earlier = ouster.minutes_since_over.map(gap => ", but over it {span(world, gap)} earlier")
  "{bullet}{instant(world, ouster.minute)}  {label(ouster.victim)} evicted from m{ouster.victim.machine}, "
    + "{usage(ouster.used, ouster.limit)}{earlier else ""}\n"
    + "{indent}cause: {cause}\n{indent}{outcome(world, lives, ouster)}\n"
}

fn is_cascade(group: [Link]) -> Bool { group.any(link => link.parent is not none) }

fn cascades_text(world: World, lives: [Life]) -> Text {
  var parts = List<Text>()
  for group in groups_of(world).filter(group => is_cascade(group)).sorted_by(group => -group.size) {
    hosts = Set.of(group.map(link => link.ouster.victim.machine)).size
    length = group[group.size - 1].ouster.minute - group[0].ouster.minute
    var out = "Cascade {parts.size + 1}: {group.size} evictions"
      + " on {hosts.with_noun("machine", "machines")} in {span(world, length)}\n"
    for index, link in group {
      padding = if group.size >= 10 and index < 9 { "   " } else { "  " }
      out.add(step_text(world, lives, "{padding}{index + 1}. ", link))
    }

    parts.push(out)
  }

  parts.join("\n")
}

fn others_text(world: World, lives: [Life]) -> Text {
  links = groups_of(world).filter(group => not is_cascade(group)).flat_map(group => group)
  links
    .sorted_by(link => link.ouster.minute)
    .map(link => step_text(world, lives, "  - ", link))
    .join("")
}

fn offenders_text(world: World) -> Text {
  var rows: List<List<Text>> = [
    ["", "service", "overloads", "evictions", "by arrival", "by growth", "machines"],
  ]
  for record in offenders_of(world) {
    counts = [
      record.overloads,
      record.by_arrival + record.by_growth,
      record.by_arrival,
      record.by_growth,
    ]
    var row: List<Text> = ["", "s{record.service}"]
    row.append(counts.map(count => "{count}"))
    row.push(record.machines.join(", "))
    rows.push(row)
  }

  if rows.size == 1 { return "" }
  unicode.format_table(rows, [:left, :left, :right, :right, :right, :right])
}

// Returns the length of each run of minutes that the service ended below strength.
fn spells(world: World, service: Int) -> List<Int> {
  List
    .filled_by(minutes, minute => world.after(minute).is_short(service))
    .split_where(is_short => not is_short)
    .map(run => run.size)
    .filter(length => length > 0)
}

fn strength_text(world: World) -> Text {
  last = world.after(minutes)
  var rows: List<List<Text>> = [["", "service", "total", "spells", "longest", "at the end"]]
  for service in List.filled_by(services, n => n).sorted_by(n => -spells(world, n).sum()) {
    lengths = spells(world, service)
    running = last.pods.count(pod => pod.service == service)
    rows.push([
      "",
      "s{service}",
      span(world, lengths.sum()),
      "{lengths.size}",
      span(world, lengths.max() else 0),
      "{running} of {last.wanted[service]} running",
    ])
  }

  unicode.format_table(rows, [:left, :left, :right, :right, :right])
}

fn or_none(text: Str) -> Text {
  if text.is_empty() { "None.\n" } else { text }
}

pub fn report_text(world: World) -> Text {
  lives = lives_of(world)
  summary(lives)
    + "\nCASCADES\n{or_none(cascades_text(world, lives))}"
    + "\nREPEAT OFFENDERS\n{or_none(offenders_text(world))}"
    + "\nTIME BELOW STRENGTH\n{strength_text(world)}"
    + "\nOTHER EVICTIONS\n{or_none(others_text(world, lives))}"
}

pub fn tenants_text(world: World, minute: Int) -> Text {
  picture = world.after(minute)
  var out = ""
  for machine in 0..machines {
    out.add("m{machine}: {usage(picture.used(machine), picture.limits[machine])}\n")
    rows = picture.pods
      .filter(pod => pod.machine == machine)
      .sorted_by(pod => (-pod.memory, pod.name[..]))
      .map(pod => {
        row: List<Text> = ["", pod.name, "s{pod.service}", "{pod.memory} B"]
        row
      })

    out.add(unicode.format_table(rows, [:left, :left, :left, :right]))
  }

  out
}

pub fn follow_text(world: World, name: Str) -> Text {
  lives = lives_of(world)
  var chain: List<Int> = [position_of(lives, name)]
  while lives[chain[0]].predecessor is some(before) { chain.insert(0, before) }
  while lives[chain[chain.size - 1]].successor is some(after) { chain.push(after) }

  var rows: List<List<Text>> = [["container", "machine", "placed", "fate"]]
  for index in chain {
    life = lives[index]
    fate = life.ended.map(ended => "{life.ending()} after {span(world, ended - life.placed)}")
    rows.push([
      life.pod.name,
      "m{life.pod.machine}",
      instant(world, life.placed),
      fate else "still running",
    ])
  }

  unicode.format_table(rows, [])
}

fn minutes_lost(losses: [Loss]) -> Int { losses.count(loss => not loss.is_eviction) }

fn amounts(world: World, title: Str, losses: [Loss]) -> List<Text> {
  [
    title,
    "{losses.count(loss => loss.is_eviction)}",
    "{losses.count(loss => loss.is_knock_on)}",
    span(world, minutes_lost(losses)),
  ]
}

pub fn origins_text(world: World, losses: [Loss]) -> Text {
  if losses.is_empty() { return "None.\n" }

  var rows: List<List<Text>> = [
    ["origin", "evictions", "knock-on", "below strength", "first", "services hit"],
  ]
  worst_first = Set.of(losses.map(loss => loss.origin))
    .keys()
    .sorted()
    .map(origin => losses.filter(loss => loss.origin == origin))
    .sorted_by(own => (-own.count(loss => loss.is_eviction), -minutes_lost(own)))
  for own in worst_first {
    first = own.map(loss => loss.minute).min() else panic("an origin has a loss")
    hit = Set.of(own.map(loss => loss.service))
      .keys()
      .sorted()
      .sorted_by(service => -minutes_lost(own.filter(loss => loss.service == service)))
    var row = amounts(world, own[0].origin, own)
    row.push(instant(world, first))
    row.push(hit.map(service => "s{service}").join(", "))
    rows.push(row)
  }

  rows.push(amounts(world, "total", losses))
  unicode.format_table(rows, [:left, :right, :right, :right])
}
