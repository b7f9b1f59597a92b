// Puts the findings into words.
import printf
import unicode
import ./cluster { Cluster }

// Lists each machine's tenants, largest first.
pub fn tenants(cluster: Cluster) -> Text {
  if cluster.machines.is_empty() { return "No machines are known at that time.\n" }

  var out = ""
  for machine in cluster.machines.sorted_by(machine => machine.name[..]) {
    out.add("{machine.name}: {usage(machine.used, machine.limit)}\n")
    largest_first = machine.tenants.entry_list()
      .sorted_by(entry => (-entry.value.memory, cluster.container(entry.key).name[..]))
    rows = largest_first.map(entry => {
      name = cluster.container(entry.key).name
      row: List<Text> = [
        "",
        name,
        cluster.services[entry.key.service].name,
        size(entry.value.memory),
      ]
      row
    })

    out.add(unicode.format_table(rows, [:left, :left, :left, :right]))
  }

  out
}

fn usage(used: Int, limit: Int) -> Text {
  if used > limit {
    "{size(used - limit)} over its {size(limit)}"
  } else {
    "using {size(used)} of its {size(limit)}"
  }
}

fn size(bytes: Int) -> Text { printf.format_size(bytes, :binary) }
