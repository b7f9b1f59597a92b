// Puts the findings into words.
import printf
import time
import unicode
import ./cluster { Cluster }
import ./service { Container }

// Lists each machine's tenants, largest first.
pub fn tenants(cluster: Cluster) -> Text {
  if cluster.machines.is_empty() { return "No machines are known at that time.\n" }

  var out = ""
  for machine in cluster.machines.sorted_by(machine => machine.name[..]) {
    out.add("{machine.name}: {usage(machine.used, machine.limit)}\n")
    largest_first = machine.tenants.entry_list()
      .sorted_by(entry => (-entry.value.memory, cluster.container(entry.key).name[..]))
    rows = largest_first.map(entry => {
      name = cluster.container(entry.key).name
      row: List<Text> = [
        "",
        name,
        cluster.services[entry.key.service].name,
        size(entry.value.memory),
      ]
      row
    })

    out.add(unicode.format_table(rows, [:left, :left, :left, :right]))
  }

  out
}

// Lists the containers that came before and after each one with this name, or returns none if there
// is no such container.
pub fn follow(cluster: Cluster, name: Str) -> Text? {
  var tables = List<Text>()
  for service in cluster.services {
    for index, first in service.containers {
      if first.predecessor is not none { continue }
      chain = service.succession(index)
      if not chain.any(link => service.containers[link].name == name) { continue }

      var rows: List<List<Text>> = [["container", "machine", "placed", "fate"]]
      for link in chain { rows.push(life_row(service.containers[link])) }
      tables.push(unicode.format_table(rows, []))
    }
  }

  if tables.is_empty() { none } else { tables.join("\n") }
}

fn life_row(container: Container) -> List<Text> {
  fate = if container.death is some(death) {
    "{death.reason.past_tense} after {span(death.at - container.placed_at)}"
  } else {
    "still running"
  }

  [container.name, container.machine, instant(container.placed_at), fate]
}

fn usage(used: Int, limit: Int) -> Text {
  if used > limit {
    "{size(used - limit)} over its {size(limit)}"
  } else {
    "using {size(used)} of its {size(limit)}"
  }
}

fn size(bytes: Int) -> Text { printf.format_size(bytes, :binary) }

fn instant(at: Moment) -> Text { time.Timestamp.of(at).text() }

fn span(duration: Duration) -> Text { time.format_duration(duration) }
