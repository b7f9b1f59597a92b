// These tests run the real main on a simulated machine.
import server/scenarios { CommandResult, run_command, start_command, write_file }

fn with_tool(scene: fn()) { scenarios.run(main, autostart: false, scene) }

const limit_line = `{"event":"limit","at":"2027-01-08T10:00:00Z","machine":"m","memory":"8Gi"}`

test "files and standard input are read together" with scenarios {
  with_tool(() => {
    write_file("a", limit_line)
    expect run_command("a -", input: limit_line) == CommandResult { stdout: "2 events\n" }
  })
}

test "a line that can't be read is named, and nothing is reported" with scenarios {
  with_tool(() => {
    write_file("a", limit_line)
    write_file("b", "{limit_line}\n\n{limit_line.replace("machine", "node")}\n")
    expect run_command("a b")
      == CommandResult { exit_code: 1, stderr: "hog: b:3: \"machine\": is needed\n" }
  })
}

test "a missing file or a wrong option exits with 2" with scenarios {
  with_tool(() => {
    expect run_command("x")
      == CommandResult { exit_code: 2, stderr: "hog: \"x\": no such file or folder\n" }
    expect run_command("--wrong").exit_code == 2
  })
}

test "a reader that goes away ends the tool with 141" with scenarios {
  with_tool(() => {
    write_file("a", limit_line)
    process = start_command("a")
    process.close_output()
    expect process.wait_for_exit(1m) == 141
  })
}
