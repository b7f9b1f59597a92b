// Puts the findings into words.
import printf
import time
import unicode
import ./blame { Culprit }
import ./cascades { Group, Step }
import ./charges { Cost }
import ./cluster { Cluster, Eviction }
import ./events { Reason }
import ./offenders
import ./service { Container, ContainerId, Service }
import ./shortages

const max_names_listed = 5

pub fn overview(cluster: Cluster) -> Text {
  groups = cascades.group_evictions(cluster)
  sections = [
    summary(cluster),
    section("CASCADES", cascade_list(cluster, groups)),
    section("REPEAT OFFENDERS", offender_table(cluster)),
    section("TIME BELOW STRENGTH", strength_table(cluster)),
    section("OTHER EVICTIONS", other_evictions(cluster, groups)),
  ]

  sections.join("\n")
}

fn section(title: Str, body: Str) -> Text {
  "{title}\n{if body.is_empty() { "None.\n" } else { body }}"
}

fn summary(cluster: Cluster) -> Text {
  containers = cluster.services.sum(service => service.containers.size)
  deaths = Reason.all.map(reason => "{death_count(cluster, reason)} {reason.past_tense}")
  counted(containers, "container")
    + " of {counted(cluster.services.size, "service")}"
    + " on {counted(cluster.machines.size, "machine")}: {deaths.join(", ")}\n"
}

fn death_count(cluster: Cluster, reason: Reason) -> Int {
  cluster.services.sum(service => {
    service.containers.count(container => container.death?.reason == reason)
  })
}

fn cascade_list(cluster: Cluster, groups: [Group]) -> Text {
  largest_first = groups.filter(group => group.is_cascade()).sorted_by(group => -group.steps.size)
  var parts = List<Text>()
  for index, group in largest_first {
    var out = "Cascade {index + 1}: {cascade_extent(cluster, group.steps)}\n"
    width = "{group.steps.size}".size + 2
    for position, step in group.steps {
      add_step(edit out, "{position + 1}".pad_start(width) + ". ", cluster, step)
    }

    parts.push(out)
  }

  parts.join("\n")
}

fn cascade_extent(cluster: Cluster, steps: [Step]) -> Text {
  machines = Set.of(steps.map(step => cluster.container(step.eviction.victim).machine))
  duration = steps[steps.size - 1].eviction.at - steps[0].eviction.at
  "{steps.size} evictions on {counted(machines.size, "machine")} in {span(duration)}"
}

fn other_evictions(cluster: Cluster, groups: [Group]) -> Text {
  steps = groups.filter(group => not group.is_cascade()).flat_map(group => group.steps)
  var out = ""
  for step in steps.sorted_by(step => step.eviction.at) {
    add_step(edit out, "  - ", cluster, step)
  }

  out
}

fn add_step(edit out: Text, bullet: Str, cluster: Cluster, step: Step) {
  eviction = step.eviction
  indent = " ".repeat(bullet.size)
  out.add("{bullet}{instant(eviction.at)}  {label(cluster, eviction.victim)} evicted from ")
  out.add("{cluster.container(eviction.victim).machine}, {load(eviction)}\n")
  out.add("{indent}cause: {cause(cluster, step)}\n")
  out.add("{indent}{outcome(cluster, eviction)}\n")
}

fn load(eviction: Eviction) -> Text {
  figures = usage(eviction.used, eviction.limit)
  ended = eviction.overload_ended else return figures
  "{figures}, but over it {span(eviction.at - ended)} earlier"
}

fn cause(cluster: Cluster, step: Step) -> Text {
  moved = step.parent.map(parent => ", moved there by step {parent + 1}")
  match step.eviction.cause {
    :arrival(culprit) =>
      "{label(cluster, culprit.id)} {arrival(culprit)}{moved else why_placed(cluster, culprit.id)}"
    :growth(culprit) => "{label(cluster, culprit.id)} grew by {size(culprit.bytes)}{moved else ""}"
    :limit_cut(from) => "the machine's limit was lowered from {size(from)}"
    :shared(arrived, grown, limit_cut_from, is_from_start) => {
      start = if is_from_start { "already over its limit when the log began; " } else { "" }
      "no one container; {start}{shares(arrived, grown, limit_cut_from)}"
    }
    :unknown => "unknown; the log doesn't show the machine over its limit"
  }
}

fn shares(arrived: Int, grown: Int, limit_cut_from: Int?) -> Text {
  from = limit_cut_from else return "arrivals added {size(arrived)} and growth added {size(grown)}"
  "arrivals added {size(arrived)}, growth added {size(grown)}"
    + " and the limit was lowered from {size(from)}"
}

// Leaves out a change since the placement that's too small to show.
fn arrival(culprit: Culprit) -> Text {
  first = size(culprit.placed_with)
  latest = size(culprit.bytes)
  if latest == first { return "arrived with {first}" }

  change = if culprit.bytes > culprit.placed_with { "grew" } else { "shrank" }
  "arrived with {first} and {change} to {latest}"
}

// Says why a container was placed, where no step of the cascade explains it.
fn why_placed(cluster: Cluster, id: ContainerId) -> Text {
  index = cluster.container(id).predecessor else return ", as an added copy"
  predecessor = cluster.container(ContainerId { ..id, index })
  death = predecessor.death else panic("only a dead container is replaced")
  ", replacing {predecessor.name} ({death.reason.past_tense})"
}

fn outcome(cluster: Cluster, eviction: Eviction) -> Text {
  victim = cluster.container(eviction.victim)
  index = victim.successor else victim.cover else return "not replaced"
  next = cluster.container(ContainerId { ..eviction.victim, index })
  who = "{next.name} on {next.machine}"
  if victim.successor is none { return "covered by {who}, which was already running" }

  delay = next.placed_at - eviction.at
  if delay < 0s { return "replaced by {who}, placed {span(-delay)} earlier" }
  "replaced by {who} after {span(delay)}"
}

fn label(cluster: Cluster, id: ContainerId) -> Text {
  "{cluster.container(id).name} ({cluster.services[id.service].name})"
}

fn offender_table(cluster: Cluster) -> Text {
  found = offenders.repeat_offenders(cluster)
  if found.is_empty() { return "" }

  var rows: List<List<Text>> = [
    ["", "service", "overloads", "evictions", "by arrival", "by growth", "machines"],
  ]
  for offender in found {
    rows.push([
      "",
      offender.service,
      "{offender.overloads.size}",
      "{offender.evictions()}",
      "{offender.evicted_by_arrival}",
      "{offender.evicted_by_growth}",
      short_list(offender.machines()),
    ])
  }

  unicode.format_table(rows, [:left, :left, :right, :right, :right, :right])
}

fn short_list(names: [Text]) -> Text {
  named = names.first_items(max_names_listed).join(", ")
  rest = names.size - max_names_listed
  if rest > 0 { "{named} and {rest} more" } else { named }
}

data Strength { service: read Service, below: Duration, spells: Int, longest: Duration }

fn strength(service: Service, end: Moment) -> Strength {
  // A Duration stops at 2^60 microseconds, which is the longest time between any two Moments.
  claim if service.shortages.began_by(end) {
    result.below.micros() == min(service.shortages.micros_until(end), 1 << 60)
  }

  spells = service.shortages.spells(end)
  var below = 0s, longest = 0s
  for at, spell in spells {
    invariant below.micros() == min(shortages.micros_in(spells[..at]), 1 << 60)

    below += spell.length()
    longest = max(longest, spell.length())
  }

  Strength { service, below, spells: spells.size, longest }
}

fn strength_table(cluster: Cluster) -> Text {
  if cluster.services.is_empty() { return "" }

  var strengths = List<Strength>()
  for service in cluster.services { strengths.push(strength(service, cluster.end)) }
  strengths.sort_by(row => (-row.below, row.service.name[..]))

  var rows: List<List<Text>> = [["", "service", "total", "spells", "longest", "at the end"]]
  for row in strengths {
    rows.push([
      "",
      row.service.name,
      span(row.below),
      "{row.spells}",
      span(row.longest),
      "{row.service.running} of {row.service.wanted} running",
    ])
  }

  unicode.format_table(rows, [:left, :left, :right, :right, :right])
}

// Ranks the origins of the churn, with what each one cost whom, or what it cost `only` one service.
pub fn origins(cluster: Cluster, only: Size?) -> Text {
  accounts = charges.rank_origins(cluster, only)
  if accounts.is_empty() { return "None.\n" }

  var rows: List<List<Text>> = [
    ["origin", "evictions", "knock-on", "below strength", "first", "services hit"],
  ]
  for account in accounts {
    var row = cost_row(account.origin.wording(), account.cost)
    row.push(instant(account.first))
    row.push(short_list(account.services_hit(cluster)))
    rows.push(row)
  }

  rows.push(cost_row("total", charges.total(accounts)))
  unicode.format_table(rows, [:left, :right, :right, :right])
}

fn cost_row(title: Str, cost: Cost) -> List<Text> {
  [title, "{cost.evictions}", "{cost.knock_ons}", long_span(cost.micros)]
}

// Lists each machine's tenants, largest first.
pub fn tenants(cluster: Cluster) -> Text {
  if cluster.machines.is_empty() { return "No machines are known at that time.\n" }

  var out = ""
  for machine in cluster.machines.sorted_by(machine => machine.name[..]) {
    out.add("{machine.name}: {usage(machine.used, machine.limit)}\n")
    largest_first = machine.tenants.entry_list()
      .sorted_by(entry => (-entry.value.memory, cluster.container(entry.key).name[..]))
    rows = largest_first.map(entry => {
      name = cluster.container(entry.key).name
      row: List<Text> = [
        "",
        name,
        cluster.services[entry.key.service].name,
        size(entry.value.memory),
      ]
      row
    })

    out.add(unicode.format_table(rows, [:left, :left, :left, :right]))
  }

  out
}

// Lists the containers that came before and after each one with this name, or returns none if there
// is no such container.
pub fn follow(cluster: Cluster, name: Str) -> Text? {
  var tables = List<Text>()
  for service in cluster.services {
    for index, first in service.containers {
      if first.predecessor is not none { continue }
      chain = service.succession(index)
      if not chain.any(link => service.containers[link].name == name) { continue }

      var rows: List<List<Text>> = [["container", "machine", "placed", "fate"]]
      for link in chain { rows.push(life_row(service.containers[link])) }
      tables.push(unicode.format_table(rows, []))
    }
  }

  if tables.is_empty() { none } else { tables.join("\n") }
}

fn life_row(container: Container) -> List<Text> {
  fate = if container.death is some(death) {
    "{death.reason.past_tense} after {span(death.at - container.placed_at)}"
  } else {
    "still running"
  }

  [container.name, container.machine, instant(container.placed_at), fate]
}

fn usage(used: Int, limit: Int) -> Text {
  if used > limit {
    "{size(used - limit)} over its {size(limit)}"
  } else {
    "using {size(used)} of its {size(limit)}"
  }
}

pub fn counted(count: Int, noun: Str) -> Text {
  "{count} {noun}{if count == 1 { "" } else { "s" }}"
}

fn size(bytes: Int) -> Text { printf.format_size(bytes, :binary) }

// An offset can take a time out of the years 0 to 9999, to which a Timestamp would clamp it.
fn instant(at: Moment) -> Text {
  timestamp = time.Timestamp.of(at)
  if timestamp.moment() == at { timestamp.text() } else { "{at}" }
}

fn span(duration: Duration) -> Text { time.format_duration(duration) }

// Like `span`, for a sum that may be too long for a Duration.
fn long_span(micros: i128) -> Text {
  hours = micros / 1h.micros()
  rest = 1us * Int(micros % 1h.micros())
  if hours == 0 { return span(rest) }

  // After hours, the rest has to read as "0m0.005s", but `span` would write it alone as "5ms". So
  // it's written after one hour, which is then trimmed off.
  "{hours}h{span(1h + rest).trim_prefix("1h")}"
}
