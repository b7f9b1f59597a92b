// Runs the real main on random logs, and compares all that it prints with what the model would.
import random
import server/scenarios { CommandResult, run_command }
import ../command { expect_result, with_tool }
import ../logs
import ../model/losses { losses_of }
import ../model/printed
import ../model/timeline { Timeline, minutes, services }
import ../model/world { World }
import ./generator { random_log, random_world }

// Runs the tool on the log, with the instants shuffled and each one's settings put last.
fn expect_output(world: World, options: Str, expected: Str) {
  var rng = random.new(u64(world.log.events.size))
  ranks = List.filled_by(minutes + 1, _ => rng.below(1000))
  events = world.log.events.sorted_by(
    event => (ranks[event.minute], event.action is :limit(_, _) | :scale(_, _))
  )
  arguments = "--window {printed.span(world, world.log.window)} {options}".trim()
  expect_result(arguments, Timeline { ..world.log, events }.script(), CommandResult {
    stdout: expected,
  })
}

test "the report matches the model's" (seed: u64) with scenarios {
  world = random_world(seed)
  expect_output(world, "", printed.report_text(world))
}

test "--tenants-at matches the model's picture" (seed: u64) with scenarios {
  world = random_world(seed)
  minute = Int(seed % u64(minutes + 1))
  at = printed.instant(world, minute)
  expect_output(world, "--tenants-at {at}", printed.tenants_text(world, minute))
}

test "--follow matches the model's chain" (seed: u64) with scenarios {
  world = random_world(seed)
  placed = world.log.events.filter_map(event => event.placement())
  name = placed[Int(seed % u64(placed.size))].name
  expect_output(world, "--follow {name}", printed.follow_text(world, name))
}

test "--origins matches the model's" (seed: u64) with scenarios {
  world = random_world(seed)
  expect_output(world, "--origins", printed.origins_text(world, losses_of(world)))
}

test "--origins for one service matches the model's" (seed: u64) with scenarios {
  world = random_world(seed)
  service = Int(seed % u64(services))
  own = losses_of(world).filter(loss => loss.service == service)
  expect_output(world, "--origins --service s{service}", printed.origins_text(world, own))
}

test "any placement or kill that's logged twice is refused at its second line" (seed: u64)
    with scenarios {
  var log = random_log(seed)
  candidates = log.events.filter(event => event.action is :place(_) | :kill(_, _))
  repeated = candidates[Int(seed % u64(candidates.size))]
  index = log.events.find(repeated) else panic("it came from the log")
  log.events.insert(index, repeated)

  problem: Text = match repeated.action {
    :place(pod) => "{pod.name} is already running"
    :kill(name, _) => "{name} isn't running"
    else => panic("it's a placement or a kill")
  }

  stderr = "hog: -:{index + 2}: container {problem}\n"
  expect_result("", log.script(), CommandResult { exit_code: 1, stderr })
}

test "a skipped sample ends a log just as an event that changes nothing does" (seed: u64)
    with scenarios {
  world = random_world(seed)
  log = logs.json_lines(world.log.script())
  end = world.log.minute_length * (minutes + 1)
  skipped = logs.json_lines("{end} sample nobody 1")
  unchanged = logs.json_lines("{end} scale s0 {world.after(minutes).wanted[0]}")
  with_tool(() => {
    result = run_command("", input: log + skipped)
    expect result.exit_code == 0 and result.stdout == run_command("", input: log + unchanged).stdout
  })
}
