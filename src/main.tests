// These tests run the real main on a simulated machine.
import random
import server/scenarios { CommandResult, run_command, start_command, write_file }
import ./model { Model }
import ./sketches

const sound = "conclusion c: C\n  rests on: s\nsource s: S\n  firsthand\n"

fn with_tool(scene: fn()) {
  scenarios.run(main, autostart: false, files: [("notes.txt", sound)], scene)
}

test "reads a file, or standard input" with scenarios {
  with_tool(() => {
    from_file = run_command("notes.txt")
    expect from_file.exit_code == 0 and from_file.stdout.starts_with("STANDS: conclusion c")
    expect run_command("", input: sound) == from_file
      and run_command("-", input: sound) == from_file
  })
}

test "a rejected conclusion, a flagged quotation or a problem exits with 1" with scenarios {
  with_tool(() => {
    expect run_command("", input: "conclusion c: C").exit_code == 1
    expect run_command("", input: sound + "oops").exit_code == 1
    flagged = sound + "  passage: It's \{not} safe\nquote q: It's ... safe\n  from: s"
    expect run_command("", input: flagged).exit_code == 1
    expect run_command("", input: "").exit_code == 0
  })
}

test "a drawn notebook gets the model's output and exit code" (seed: u32) with scenarios {
  with_tool(() => {
    var rng = random.new(seed)
    for _ in 0..5 {
      model = Model { all: sketches.draw(edit rng) }
      expect run_command("", input: sketches.written(model.all))
        == CommandResult { exit_code: model.exit_code(), stdout: model.report() }
    }
  })
}

test "a notebook that can't be read, or a wrong option, exits with 2" with scenarios {
  with_tool(() => {
    expect run_command("x")
      == CommandResult { exit_code: 2, stderr: "claimcheck: \"x\": no such file or folder\n" }
    expect run_command("--oops").exit_code == 2
  })
}

test "a reader that goes away ends the tool with 141" with scenarios {
  with_tool(() => {
    process = start_command("notes.txt")
    process.close_output()
    expect process.wait_for_exit(1m) == 141
  })
}

test "a half commented out field gives no support, and is reported" with scenarios {
  input = """
    source trial: Trial
      firsthand
    source blog: Blog
      cites: blog
    source memo: Memo
    conclusion c: It works.
      rests on: blog
      # rests on: memo,
        | trial

    """
  stdout = """
    REJECTED: conclusion c (line 6): It works.
      It's malformed. See the problems below.

    PROBLEM: line 9: conclusion c is malformed: this line continues a field that's commented out

    Conclusions: 0 standing, 1 rejected
    Quotations: 0 faithful, 0 flagged, 0 unchecked
    Problems: 1

    """
  with_tool(() => {
    write_file("notes.txt", input)
    expect run_command("notes.txt") == CommandResult { exit_code: 1, stdout }
  })
}

test "a quotation of a half commented out passage isn't faithful" with scenarios {
  input = """
    source trial: Trial
      firsthand
      passage: The drug is \{not} safe.
      # passage: An early draft said this.
        | The drug is safe for all.
    quote q: The drug is safe for all
      from: trial
    conclusion c: It is safe.
      rests on: q

    """
  stdout = """
    REJECTED: conclusion c (line 8): It is safe.
      It reaches no firsthand evidence.
      Trace:
        rests on quote q (line 6) [unchecked]: The drug is safe for all
          is from source trial (line 1) [malformed]: Trial

    PROBLEM: line 5: source trial is malformed: this line continues a field that's commented out

    Conclusions: 0 standing, 1 rejected
    Quotations: 0 faithful, 0 flagged, 1 unchecked
    Problems: 1

    """
  with_tool(() => {
    expect run_command("", input: input) == CommandResult { exit_code: 1, stdout }
  })
}

test "each half commented out field is reported once, beside other mistakes" with scenarios {
  input = """
    source trial: Trial
      firsthand
    source blog: Blog
      ##CITES: memo,

        # ask the library
        | trial,
        | nowhere
      cites: lost
      # passage:
        | It \{never} failed.
    conclusion c: It works.
      rests on: blog

    """
  stdout = """
    REJECTED: conclusion c (line 12): It works.
      It reaches no firsthand evidence.
      Trace:
        rests on source blog (line 3) [malformed]: Blog

    PROBLEM: line 7: source blog is malformed: this line continues a field that's commented out
    PROBLEM: line 9: source blog has an unknown reference: no entry is named lost
    PROBLEM: line 11: source blog is malformed: this line continues a field that's commented out

    Conclusions: 0 standing, 1 rejected
    Quotations: 0 faithful, 0 flagged, 0 unchecked
    Problems: 3

    """
  with_tool(() => {
    expect run_command("", input: input) == CommandResult { exit_code: 1, stdout }
  })
}

test "a wholly commented out field, or a comment within a field, is no problem" with scenarios {
  input = """
    source trial: Trial
      firsthand
      passage: The drug works
        # passage goes on at page 4
        | \{only in mice}.
    source memo: Memo
    quote q: The drug works only in mice
      from: trial
    conclusion c: It works in mice.
      # rests on: old,
        # | older
      rests on: memo,
        # | blog,
        | q

    """
  stdout = """
    STANDS: conclusion c (line 9): It works in mice.
      It reaches firsthand evidence: c -> q -> trial
      Trace:
        rests on source memo (line 6) [dead end]: Memo
        rests on quote q (line 7) [faithful]: The drug works only in mice
          is from source trial (line 1) [firsthand]: Trial

    Conclusions: 1 standing, 0 rejected
    Quotations: 1 faithful, 0 flagged, 0 unchecked
    Problems: 0

    """
  with_tool(() => {
    expect run_command("", input: input) == CommandResult { exit_code: 0, stdout }
  })
}

test "two notebooks that each begin with a byte order mark can be joined" with scenarios {
  input = "\u{feff}conclusion c: It works.\n  rests on: s\n\u{feff}source s: Trial\n  firsthand\n"
  stdout = """
    STANDS: conclusion c (line 1): It works.
      It reaches firsthand evidence: c -> s
      Trace:
        rests on source s (line 3) [firsthand]: Trial

    Conclusions: 1 standing, 0 rejected
    Quotations: 0 faithful, 0 flagged, 0 unchecked
    Problems: 0

    """
  with_tool(() => {
    expect run_command("", input: input) == CommandResult { exit_code: 0, stdout }
  })
}

test "a byte order mark may begin a blank line, a comment or a field" with scenarios {
  input = "\u{feff}# Findings\r\nconclusion c: It works.\r\n  rests on: s\r\n\u{feff}\r\n"
    + "\u{feff}# Sources\r\nsource s: Trial\r\n\u{feff}  firsthand\r\n"
  stdout = """
    STANDS: conclusion c (line 2): It works.
      It reaches firsthand evidence: c -> s
      Trace:
        rests on source s (line 6) [firsthand]: Trial

    Conclusions: 1 standing, 0 rejected
    Quotations: 0 faithful, 0 flagged, 0 unchecked
    Problems: 0

    """
  with_tool(() => {
    write_file("notes.txt", input)
    expect run_command("notes.txt") == CommandResult { exit_code: 0, stdout }
  })
}
