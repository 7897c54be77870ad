// These tests run the real main on a simulated machine, to try its command line and exit codes.
// Whole notebooks and their reports are in cases/, by subject.
import random
import server/scenarios { CommandResult, run_command, start_command, write_file }
import ./model { Model }
import ./sketches

const sound = "conclusion c: C\n  rests on: s\nsource s: S\n  firsthand\n"

fn with_tool(scene: fn()) {
  scenarios.run(main, autostart: false, files: [("notes.txt", sound)], scene)
}

// Runs the command on a notebook, both as a file and on standard input.
pub fn expect_report(input: Str, stdout: Str, exit_code: u8) {
  with_tool(() => {
    expected = CommandResult { exit_code, stdout }
    write_file("notes.txt", input)
    expect run_command("notes.txt") == expected
    expect run_command("", input: input) == expected
    expect run_command("-", input: input) == expected
  })
}

test "reads a file, or standard input" with scenarios {
  with_tool(() => {
    from_file = run_command("notes.txt")
    expect from_file.exit_code == 0 and from_file.stdout.starts_with("STANDS: conclusion c")
    expect run_command("", input: sound) == from_file
      and run_command("-", input: sound) == from_file
  })
}

test "a rejected conclusion, a flagged quotation or a problem exits with 1" with scenarios {
  with_tool(() => {
    expect run_command("", input: "conclusion c: C").exit_code == 1
    expect run_command("", input: sound + "oops").exit_code == 1
    flagged = sound + "  passage: It's \{not} safe\nquote q: It's ... safe\n  from: s"
    expect run_command("", input: flagged).exit_code == 1
    expect run_command("", input: "").exit_code == 0
  })
}

test "a drawn notebook gets the model's output and exit code" (seed: u32) with scenarios {
  with_tool(() => {
    var rng = random.new(seed)
    for round in 0..10 {
      model = Model { all: sketches.draw(edit rng, with_groups: round >= 5) }
      expect run_command("", input: sketches.written(model.all))
        == CommandResult { exit_code: model.exit_code(), stdout: model.report() }
    }
  })
}

test "a notebook that can't be read, or a wrong option, exits with 2" with scenarios {
  with_tool(() => {
    for name in ["x", "missing.txt"] {
      stderr = "claimcheck: \"{name}\": no such file or folder\n"
      expect run_command(name) == CommandResult { exit_code: 2, stderr }
    }

    expect run_command("--oops").exit_code == 2
  })
}

test "a reader that goes away ends the tool with 141" with scenarios {
  with_tool(() => {
    process = start_command("notes.txt")
    process.close_output()
    expect process.wait_for_exit(1m) == 141
  })
}
