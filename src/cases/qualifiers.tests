// The statements that qualifiers govern, and the flags for dropping them.
import server/scenarios
import ../main { expect_report }

test "a flag may be ambiguous, and a marked statement may be wider or narrower than a sentence"
    with scenarios {
  input = """
    source lab: Lab book
      passage: In rats it was \{not} safe. In dogs it was quite safe.
    quote either: it was ... safe
      from: lab
    source trial: Ruiz (2021)
      passage: [[It works. \{That was only in mice}.]] It is cheap, and [[it \{never} fails]].
    quote works: It works.
      from: trial
    quote cheap: It is cheap
      from: trial

    """
  stdout = """
    FLAGGED: quote either (line 3) [ambiguous]: it was ... safe
      It fits the passage of lab in several ways, and some of them drop a qualifier.
      Quote more words to show which is meant. This is one that does:
        Statement: "In rats it was not safe"
          Dropped qualifier: "not"
          Missing words: "In rats", "not"

    FLAGGED: quote works (line 7): It works.
      It drops a qualifier from the passage of trial.
        Statement: "It works. That was only in mice"
          Dropped qualifier: "That was only in mice"
          Missing words: "That was only in mice"

    Conclusions: 0 standing, 0 rejected
    Quotations: 1 faithful, 2 flagged, 0 unchecked
    Problems: 0

    """
  expect_report(input, stdout, exit_code: 1)
}
