// claimcheck [NOTEBOOK]
import cli
import io
import ./notebook
import ./report

// Traces each conclusion of a research notebook back to its evidence, and checks its quotations
// for dropped qualifiers. Exits with 1 if it rejects a conclusion, flags a quotation or finds a
// problem.
data Options {
  notebook: cli.FileOrDash?,  // the notebook to check (standard input if it's left out)
}

Options is cli.Cli { notebook as "NOTEBOOK" }

// A report has nothing that could command a terminal, but for the end of each line.
claim before Stdout.write(bytes) inside report.write {
  bytes.utf8() is some(text) and every c in text.chars { c == '\n' or not c.is_unsafe_to_print() }
}

claim never uses Stdout except [io.with_stdout, cli.read, cli.report]

fn read_input(file: cli.FileOrDash?) -> List<u8> {
  reader = io.reader_or_stdin(file?.path())
  reader.read_all()
}

fn main() -> u8 {
  // Only the command line can keep it from reading a notebook.
  claim cli.read<Options> failed _ or read_input called
  claim if read_input failed _ { result == 2 }

  // Once a notebook is read, the exit code says whether all is well in it, unless output was lost.
  claim every read_input(_) returned input {
    if io.with_stdout failed _ {
      result == 3
    } else if report.is_all_well(notebook.parse(input)) {
      result == 0
    } else {
      result == 1
    }
  }

  options = cli.read<Options>("claimcheck") catch e { return cli.report(e) }
  input = read_input(options.notebook) catch e { return io.report(2, "claimcheck: {e}") }
  var is_clean = false
  io.with_stdout(add => {
    is_clean = report.write(notebook.parse(input), add).is_clean()
  }) catch e {
    return io.report(3, "claimcheck: the report is incomplete: {e}")
  }

  if is_clean { 0 } else { 1 }
}
