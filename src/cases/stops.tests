// Where a stop ends a sentence. One that doesn't, as in a title, mustn't hide a flag.
import server/scenarios
import ../main { expect_report }
import ../quotation { check_against }

test "a word that begins with a dot hides no flag" with scenarios {
  input = """
    source audit: A paper
      passage: There is \{no} evidence that .NET is insecure. We still use it.
    quote weak: .NET is insecure
      from: audit
    quote used: We still use it.
      from: audit
    source alert: A paper
      passage: The bug is exploitable in .NET \{only with physical access}.
    quote open: The bug is exploitable
      from: alert

    """
  stdout = """
    FLAGGED: quote weak (line 3): .NET is insecure
      It drops a qualifier from the passage of audit.
        Statement: "There is no evidence that .NET is insecure"
          Dropped qualifier: "no"
          Missing words: "There is no evidence that"

    FLAGGED: quote open (line 9): The bug is exploitable
      It drops a qualifier from the passage of alert.
        Statement: "The bug is exploitable in .NET only with physical access"
          Dropped qualifier: "only with physical access"
          Missing words: "in .NET only with physical access"

    Conclusions: 0 standing, 0 rejected
    Quotations: 1 faithful, 2 flagged, 0 unchecked
    Problems: 0

    """
  expect_report(input, stdout, exit_code: 1)
}

test "a quoted title hides no flag, whatever comes after it" with scenarios {
  input = """
    source s1: A paper
      passage: There is \{no} evidence that "Got Milk?" — America's campaign — raised sales.
    quote q1: sales
      from: s1
    source s2: A paper
      passage: There is \{no} evidence that "Got Milk?" (Goodby 1993) TV ads raised sales.
    quote q2: sales
      from: s2
    source s3: A paper
      passage: There is \{no} evidence that "Stop! Think!"—the campaign— raised sales.
    quote q3: sales
      from: s3
    source s4: A paper
      passage: There is \{no} evidence that "... stop! Think" raised sales.
    quote q4: sales
      from: s4

    """
  stdout = """
    FLAGGED: quote q1 (line 3): sales
      It drops a qualifier from the passage of s1.
        Statement: "There is no evidence that "Got Milk?" — America's campaign — raised sales"
          Dropped qualifier: "no"
          Missing words: "There is no evidence that "Got Milk?" — America's campaign — raised"

    FLAGGED: quote q2 (line 7): sales
      It drops a qualifier from the passage of s2.
        Statement: "There is no evidence that "Got Milk?" (Goodby 1993) TV ads raised sales"
          Dropped qualifier: "no"
          Missing words: "There is no evidence that "Got Milk?" (Goodby 1993) TV ads raised"

    FLAGGED: quote q3 (line 11): sales
      It drops a qualifier from the passage of s3.
        Statement: "There is no evidence that "Stop! Think!"—the campaign— raised sales"
          Dropped qualifier: "no"
          Missing words: "There is no evidence that "Stop! Think!"—the campaign— raised"

    FLAGGED: quote q4 (line 15): sales
      It drops a qualifier from the passage of s4.
        Statement: "There is no evidence that "... stop! Think" raised sales"
          Dropped qualifier: "no"
          Missing words: "There is no evidence that "... stop! Think" raised"

    Conclusions: 0 standing, 0 rejected
    Quotations: 0 faithful, 4 flagged, 0 unchecked
    Problems: 0

    """
  expect_report(input, stdout, exit_code: 1)
}

test "a title in the quotation marks of another language hides no flag" with scenarios {
  input = """
    source s1: A paper
      passage: There is \{no} evidence that »Achtung! Baby« raised sales.
    quote q1: sales
      from: s1
    source s2: A paper
      passage: There is \{no} evidence that „Achtung! Baby” raised sales.
    quote q2: sales
      from: s2
    source novel: A paper
      passage: \{没有}证据表明《谁杀了他？》是抄袭的。
    quote copied: 抄袭的
      from: novel
    source diary: A paper
      passage: Er las »Faust« gern. Das Mittel war \{nie} giftig. Sie las »Werther« gern.
    quote read: Sie las »Werther« gern.
      from: diary

    """
  stdout = """
    FLAGGED: quote q1 (line 3): sales
      It drops a qualifier from the passage of s1.
        Statement: "There is no evidence that »Achtung! Baby« raised sales"
          Dropped qualifier: "no"
          Missing words: "There is no evidence that »Achtung! Baby« raised"

    FLAGGED: quote q2 (line 7): sales
      It drops a qualifier from the passage of s2.
        Statement: "There is no evidence that „Achtung! Baby” raised sales"
          Dropped qualifier: "no"
          Missing words: "There is no evidence that „Achtung! Baby” raised"

    FLAGGED: quote copied (line 11): 抄袭的
      It drops a qualifier from the passage of novel.
        Statement: "没有证据表明《谁杀了他？》是抄袭的"
          Dropped qualifier: "没有"
          Missing words: "没有证据表明《谁杀了他？》是"

    Conclusions: 0 standing, 0 rejected
    Quotations: 1 faithful, 3 flagged, 0 unchecked
    Problems: 0

    """
  expect_report(input, stdout, exit_code: 1)
}

test "speech and inch marks leave sentences apart, and a spaced title or an aside doesn't"
    with scenarios {
  input = """
    source speech: An interview
      passage: She said: “I \{never} took it. It helped!” Then she left.
    quote helped: It helped
      from: speech
    source inches: A manual
      passage: The 6” pipe \{never} leaked. The 8” pipe burst.
    quote burst: The 8” pipe burst
      from: inches
    source french: Un article
      passage: Le film « Stop ! Pense » \{ne} plaît guère. Le livre plaît.
    quote film: Le film « Stop
      from: french
    quote livre: Le livre plaît
      from: french
    source aside: A paper
      passage: It is safe for 10 min. (Table 2), but \{only in mice}.
    quote safe: It is safe for 10 min.
      from: aside

    """
  stdout = """
    FLAGGED: quote film (line 11): Le film « Stop
      It drops a qualifier from the passage of french.
        Statement: "Le film « Stop ! Pense » ne plaît guère"
          Dropped qualifier: "ne"
          Missing words: "Pense » ne plaît guère"

    FLAGGED: quote safe (line 17): It is safe for 10 min.
      It drops a qualifier from the passage of aside.
        Statement: "It is safe for 10 min. (Table 2), but only in mice"
          Dropped qualifier: "only in mice"
          Missing words: "Table 2), but only in mice"

    Conclusions: 0 standing, 0 rejected
    Quotations: 3 faithful, 2 flagged, 0 unchecked
    Problems: 0

    """
  expect_report(input, stdout, exit_code: 1)
}

test "a stop in the middle of a sentence doesn't part a qualifier from its statement" {
  text = each(
    `The drug is safe (Lee, J. Clin. Oncol. 2019) {only in mice}.`,
    `The drug is safe for 10 min. (Table 2), but {only in mice}.`,
    `The drug is safe with Bacillus sp. PS3 {only in mice}.`,
    `"The drug is safe!" Lee {falsely} claimed.`,
    `It is {not} true, as Drs. Lee and Okafor say, that the drug is safe.`,
    `It is {not} by "Yahoo! Mail" that we heard the drug is safe.`,
  )
  expect check_against(text, "the drug is safe ...") is :flagged(_)
  expect check_against(`「安全だ。」とは{言えない}。`, "安全だ…") is :flagged(_)
}

test "a stop in a quoted title doesn't part a qualifier from its statement" {
  title = each(
    `"Got Milk?" — America's campaign —`,
    `"Got Milk?" (Goodby 1993) TV ads`,
    `"Stop! Think!"—the campaign—`,
    `"Stop! Think!" TV ads`,
    `"... stop! Think"`,
    "»Achtung! Baby«",
    "‚Achtung! Baby‘",
    "„Achtung! Baby”",
    "”Achtung! Baby”",
  )
  expect check_against("There is \{no} evidence that {title} raised sales.", "raised sales")
    is :flagged(_)
}

test "nor does one in a Chinese title, which has no spaces around it" {
  title = each("《谁杀了他？》", "【谁杀了他？】", `"谁杀了他？"`)
  expect check_against("\{没有}证据表明{title}是抄袭的。", "是抄袭的") is :flagged(_)
}
