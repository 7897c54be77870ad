// The byte order marks that joined files leave at the start of a line.
import server/scenarios
import ../main { expect_report }

test "two notebooks that each begin with a byte order mark can be joined" with scenarios {
  input = "\u{feff}conclusion c: It works.\n  rests on: s\n\u{feff}source s: Trial\n  firsthand\n"
  stdout = """
    STANDS: conclusion c (line 1): It works.
      It reaches firsthand evidence: c -> s
      Trace:
        rests on source s (line 3) [firsthand]: Trial

    Conclusions: 1 standing, 0 rejected
    Quotations: 0 faithful, 0 flagged, 0 unchecked
    Problems: 0

    """
  expect_report(input, stdout, exit_code: 0)
}

test "a byte order mark may begin a blank line, a comment or a field" with scenarios {
  input = "\u{feff}# Findings\r\nconclusion c: It works.\r\n  rests on: s\r\n\u{feff}\r\n"
    + "\u{feff}# Sources\r\nsource s: Trial\r\n\u{feff}  firsthand\r\n"
  stdout = """
    STANDS: conclusion c (line 2): It works.
      It reaches firsthand evidence: c -> s
      Trace:
        rests on source s (line 6) [firsthand]: Trial

    Conclusions: 1 standing, 0 rejected
    Quotations: 0 faithful, 0 flagged, 0 unchecked
    Problems: 0

    """
  expect_report(input, stdout, exit_code: 0)
}
