# claimcheck

Reads a plain-text notebook of claims, sources and quotations, and traces each conclusion back to its
evidence. It rejects a conclusion whose support only goes around in a circle, and flags a quotation
that cuts out a qualifier such as "never" or "only in mice".

    stet release -o out/claimcheck
    out/claimcheck examples/drug.txt

With no file, or with `-`, it reads standard input. It exits with 0 if all is well, 1 if it rejects a
conclusion, flags a quotation or finds a problem, 2 if it can't read the notebook or its options, and
3 if it can't write the report. A pipe that closes early, as with `| head`, ends it with 141.

## The notebook

    source trial: Lee and Okafor (2019)
      firsthand
      passage: Compound X shrank tumors, though {only in mice},
        | at every dose.

    source blog: Wellness Daily
      cites: wire

    source wire: Newswire item
      cites: blog

    quote shrank: Compound X shrank tumors ... at every dose.
      from: trial

    conclusion cure: Compound X cures cancer.
      rests on: blog

An entry starts at the margin, as `KIND NAME: TEXT`, and its fields are indented below it. A line that
starts with `|` continues the one above, and one that starts with `#` is a comment. A name has
letters, digits, `-`, `_` and `.`. Entries can come in any order. A byte order mark at the start of a
line is ignored, so you can join notebooks that begin with one.

| Kind | Fields |
|-|-|
| `source` | `firsthand`, `cites: SOURCE, …` and `passage: TEXT`, all optional |
| `quote` | `from: SOURCE` |
| `claim`, `conclusion` | `rests on: NAME, …`, which may name entries of any kind |

To withdraw a `rests on`, `cites` or `passage`, comment out its `|` lines too. An indented comment is a
*commented-out field* if taking away its leading `#` marks would leave one of those three, with its
colon, in any case or spacing and in any kind of entry. The `|` lines after it, up to the next field or
the entry's end, aren't read, even past blank lines and other indented comments. They make the entry
malformed, with a problem at the first of them. The rule goes no further: `|` lines after any other
indented comment, such as `# page 4` or `# | trial,`, continue the line above the comment.

In a passage, `{…}` tags a qualifier, which governs the sentence that it's in. To make it govern less
or more, put `[[…]]` around the statement, as in `[[It works. {That was only in mice}.]]`. These can
nest, and a qualifier governs the nearest. A backslash makes a brace, a bracket or a backslash plain
text. In a quotation, an ellipsis is `...`, `…`, `. . .` or `[...]`.

Where a sentence ends is a guess, and a wrong one can hide a flag. So use `[[…]]` if a statement has a
stop in it, as after a rare abbreviation or in "Yahoo! Mail".

## The report

The notebook above gives this. [examples/drug.report.txt](examples/drug.report.txt) is a longer one.

    REJECTED: conclusion cure (line 15): Compound X cures cancer.
      Its support is circular, and reaches no firsthand evidence.
      Way in: cure -> blog
      Loop: blog -> wire -> blog
      Trace:
        rests on source blog (line 6): Wellness Daily
          cites source wire (line 9): Newswire item
            cites source blog (line 6) [loops back]: Wellness Daily

    FLAGGED: quote shrank (line 12): Compound X shrank tumors ... at every dose.
      It drops a qualifier from the passage of trial.
        Statement: "Compound X shrank tumors, though only in mice, at every dose"
          Dropped qualifier: "only in mice"
          Missing words: "though only in mice"

    Conclusions: 0 standing, 1 rejected
    Quotations: 0 faithful, 1 flagged, 0 unchecked
    Problems: 0

- **A conclusion** stands if any of its support leads to a firsthand source, and is rejected if none
  does. You're warned if every way there goes through a flagged quotation.
- **A quotation** is flagged if it keeps any word of a statement and loses any word of its qualifier,
  whether to an ellipsis or by starting late or stopping early. It's compared word by word, ignoring
  case and punctuation. If its source has no passage, it's unchecked, and still counts as support.
- **A quotation that fits its passage in several ways** is faithful only if none of them drops a
  qualifier. If some do and some don't, it's flagged as `[ambiguous]`. Quote more words to settle it.
- **Problems** are listed by line. A malformed entry supports nothing, and that includes a quotation
  whose words aren't in its passage. An unknown reference supports nothing either, but its entry's
  other references still count.

[NOTES.md](NOTES.md) has the finer points.

## What's proved, and what's tested

The proofs cover every run that doesn't crash, and take Stet's libraries at their word.

**Entries and references**
- Proved, once the lines are grouped under their headings: each group gives a well-formed entry, or a
  problem at one of its own lines. Only a source that says `firsthand` is firsthand. Entries that share
  a name are all malformed. Each reference that's read leads to an entry of that name and of a kind
  that's allowed there. Or else no well-formed entry is one, and there's a problem at its line. An entry
  in which a commented-out field's `|` lines were found is malformed, with a problem where they begin.
- Only tested: numbering and grouping the lines, which includes finding those `|` lines and leaving
  them unread. Also reading kinds, names, texts and references from the lines, that a source which says
  `firsthand` is taken as such, which other mistakes make an entry malformed, that a good entry is
  accepted, and a problem's wording.

**Conclusions**
- Proved, of the entries that were read: a conclusion stands exactly when a chain of references leads
  from it to a firsthand source, with no malformed entry or unresolved reference in it. The chain
  that's shown is such a chain. It gets the warning exactly when every such chain has a flagged
  quotation. A rejected conclusion whose support leads into a loop is shown a loop that it leads into.
- Checked on every call: that last proof rests on a check of each link in the loop, which a library
  finds. A wrong one would crash the program, and never be shown.
- Only tested: that the check passes, and that the loop is the nearest and the shortest, on every graph
  of four nodes. Also that a chain is the shortest, the "Way in" line, and the trace.

**Quotations**
- Proved, once the text is split into words and the tags are found: a well-formed quotation is compared
  with its own source's passage, if that source is well-formed and has one. It's faithful exactly when
  it fits and no fit drops a qualifier, flagged exactly when some fit drops one, and malformed if none
  fits. A flag has the statements, the dropped qualifiers and the missing words of one real fit.
- Proved of the steps before that: a quotation is divided at the ellipses that are found, and loses no
  word. Each tag that's found becomes a qualifier of just the words that it touches, which governs
  those in its brackets, or else its sentence.
- Only tested: what counts as a word, as the same word, as an ellipsis or as a sentence's end; finding
  the tags and handing them on; which fit is shown; and whether a flag is `[ambiguous]`.

**The report**
- Proved: the lines of every verdict, flag and problem are handed over to be printed, and then those
  of the totals, which count them rightly. The exit code is 0 or 1 as described above, unless the
  command line ends the run, the notebook can't be read (2) or the report can't be written (3). A
  report has no control character or direction mark, apart from line ends.
- Only tested: the wording of the lines, the loop that prints them, their order, that there are no
  others, and that a line with a control character keeps the rest of its text. Also that damaged
  notebooks, and ones with 200,000 sources or a book for a passage, get a report with no crash.

Besides examples, the tests compare the program with models that share none of its code, and try every
walk or every fit. `src/model.tests` gives the whole report and the exit code of a drawn notebook, and
`src/drafts.tests` the printed flag of a drawn passage and quotation. Each is tried on thousands.
