// The command: reads the logs, and prints what the other modules make of them.
import cli
import io
import system
import ./cluster
import ./events { BadLine, Entry, Instant, Source }
import ./report

type Window = Duration where it >= 0s, "can't be negative"

// Traces evictions back to the arrivals and growth that caused them.
data Options {
  files: List<cli.FileOrDash>,  // logs in JSON Lines (default: standard input)
  window: Window = 1h,          // how far back growth is measured
  tenants_at: Instant?,         // list each machine's tenants at this time
  follow: Text?,                // list a container's predecessors and replacements
  origins: Bool,                // rank where the evictions and the time below strength began
  service: Text?,               // with --origins, count only what this service lost
}
  where tenants_at is none or follow is none, "give only one of --tenants-at and --follow",
    not origins or (tenants_at is none and follow is none),
    "--origins can't be combined with --tenants-at or --follow",
    origins or service is none, "--service needs --origins"

Options is cli.Cli {
  files as "FILE",
  tenants_at as "--tenants-at TIME",
  follow as "--follow CONTAINER",
  service as "--service NAME"
}

data NoSuchContainer { name: Text }
data NoSuchService { name: Text }

fn read_file(path: Path?, file: Int, edit entries: List<Entry>) {
  claim if succeeds {
    entries == old entries + events.parse_line.calls.filter_map(call => try call.result)
  }

  var line = 0
  io.reader_or_stdin(path).each_line(text => {
    line += 1
    if events.parse_line(text, Source { file, line }) is some(entry) { entries.push(entry) }
  })
}

fn read_logs(files: [cli.FileOrDash]) -> List<Entry> {
  claim if succeeds {
    events.parse_line never failed and events.is_in_order(result)
  }

  // No event that was parsed is dropped, repeated or changed, so none can hide a contradiction.
  claim if succeeds {
    is_permutation(result, events.parse_line.calls.filter_map(call => try call.result))
  }

  var entries = List<Entry>()
  if files.is_empty() { read_file(none, 0, edit entries) }
  for index, file in files { read_file(file.path(), index, edit entries) }
  events.sort_by_time(edit entries)
  entries
}

fn location(files: [cli.FileOrDash], source: Source) -> Text {
  name = if files.is_empty() { "-" } else { files[source.file].text() }
  "{name}:{source.line}"
}

fn report_error(exit_code: u8, message: Str) -> u8 {
  io.report(exit_code, "hog: {system.unquoted_line(message)}")
}

fn run(options: Options) -> Text {
  // Whatever was asked for, there's no output unless the whole log was read and replayed.
  claim if succeeds {
    any read_logs(_) returned log { cluster.replay(log, _) returned _ }
  }

  // The report is of that replay, so it runs to the log's last event, even a skipped sample.
  claim before report.overview(shown) {
    any read_logs(_) returned log {
      any cluster.replay(replayed, window) returned history {
        replayed == log and window == options.window and identical(history, shown)
      }
    }
  }

  // So are the origins.
  claim before report.origins(shown, _) {
    any read_logs(_) returned log {
      any cluster.replay(replayed, window) returned history {
        replayed == log and window == options.window and identical(history, shown)
      }
    }
  }

  entries = read_logs(options.files)
  history = cluster.replay(entries, options.window)
  if history.stray_samples.first() is some(first) {
    count = report.counted(history.stray_samples.size, "sample")
    io.print_error(
      "hog: skipped {count} whose container wasn't running, from {location(options.files, first)}"
    )
  }

  if options.follow is some(name) {
    return report.follow(history, name) else fail NoSuchContainer { name }
  }

  if options.tenants_at is some(at) {
    count = entries.partition_point(entry => entry.event.at() <= at.moment)
    return report.tenants(cluster.replay(entries[..count], options.window))
  }

  if options.origins {
    name = options.service else return report.origins(history, none)
    service = history.find_service(name) else fail NoSuchService { name }
    return report.origins(history, service)
  }

  report.overview(history)
}

fn main() -> u8 {
  claim before io.with_stdout(_) { run returned _ }

  options = cli.read<Options>("hog") catch e { return cli.report(e) }
  output = run(options) catch e {
    return match e {
      BadLine(bad) => report_error(1, "{location(options.files, bad.source)}: {bad.problem}")
      NoSuchContainer(missing) => report_error(2, "no container is named {missing.name}")
      NoSuchService(missing) => report_error(2, "no service is named {missing.name}")
      io.Error(unreadable) => report_error(2, "{unreadable}")
    }
  }

  io.with_stdout(print => print(output)) catch e {
    return report_error(3, "the output is incomplete: {e}")
  }

  0
}
