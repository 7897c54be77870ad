# claimcheck

Reads a plain-text notebook of claims, sources and quotations, and traces each conclusion back to its
evidence. It rejects a conclusion whose support only goes around in a circle, and flags a quotation
that cuts out a qualifier such as "never" or "only in mice".

    stet release -o out/claimcheck
    out/claimcheck examples/drug.txt

With no file, or with `-`, it reads standard input. It exits with 0 if all is well, 1 if it rejects a
conclusion, flags a quotation or finds a problem, 2 if it can't read the notebook or its options, and
3 if it can't write the report.

## The notebook

    source trial: Lee and Okafor (2019)
      firsthand
      passage: Compound X shrank tumors, though {only in mice},
        | at every dose.

    source blog: Wellness Daily
      cites: wire

    source wire: Newswire item
      cites: blog

    quote shrank: Compound X shrank tumors ... at every dose.
      from: trial

    conclusion cure: Compound X cures cancer.
      rests on: blog

An entry starts at the margin, as `KIND NAME: TEXT`, and its fields are indented below it. A line that
starts with `|` continues the one above, and one that starts with `#` is a comment. A name has
letters, digits, `-`, `_` and `.`. Entries can come in any order.

| Kind | Fields |
|-|-|
| `source` | `firsthand`, `cites: SOURCE, …` and `passage: TEXT`, all optional |
| `quote` | `from: SOURCE` |
| `claim`, `conclusion` | `rests on: NAME, …`, which may name entries of any kind |

In a passage, `{…}` tags a qualifier, which governs the sentence that it's in. To make it govern less
or more, put `[[…]]` around the statement, as in `[[It works. {That was only in mice}.]]`. These can
nest, and a qualifier governs the nearest. A backslash makes a brace, a bracket or a backslash plain
text. In a quotation, an ellipsis is `...`, `…`, `. . .` or `[...]`.

## The report

The notebook above gives this. [examples/drug.report.txt](examples/drug.report.txt) is a longer one.

    REJECTED: conclusion cure (line 15): Compound X cures cancer.
      Its support is circular, and reaches no firsthand evidence.
      Way in: cure -> blog
      Loop: blog -> wire -> blog
      Trace:
        rests on source blog (line 6): Wellness Daily
          cites source wire (line 9): Newswire item
            cites source blog (line 6) [loops back]: Wellness Daily

    FLAGGED: quote shrank (line 12): Compound X shrank tumors ... at every dose.
      It drops a qualifier from the passage of trial.
        Statement: "Compound X shrank tumors, though only in mice, at every dose"
          Dropped qualifier: "only in mice"
          Missing words: "though only in mice"

    Conclusions: 0 standing, 1 rejected
    Quotations: 0 faithful, 1 flagged, 0 unchecked
    Problems: 0

- **A conclusion** stands if any of its support leads to a firsthand source, and is rejected if none
  does. You're warned if every way there goes through a flagged quotation.
- **A quotation** is flagged if it keeps any word of a statement and loses any word of its qualifier,
  whether to an ellipsis or by starting late or stopping early. It's compared word by word, ignoring
  case and punctuation. If its source has no passage, it's unchecked, and still counts as support.
- **A quotation that fits its passage in several ways** is faithful only if none of them drops a
  qualifier. If some do and some don't, it's flagged as `[ambiguous]`. Quote more words to settle it.
- **Problems** are listed by line. A malformed entry supports nothing, and that includes a quotation
  whose words aren't in its passage. An unknown reference supports nothing either, but its entry's
  other references still count.

[NOTES.md](NOTES.md) has the finer points.

## What's proved, and what's tested

These are proved, for every run that doesn't crash:

- Once the entries are read and their names resolved, a conclusion is judged to stand exactly when a
  chain of references leads from it to a firsthand source, with no malformed entry or unresolved
  reference in it. The chain that's found is such a chain.
- Once a quotation and its passage are split into words and tags, the search passes the quotation only
  if it fits, and no way that it fits drops a qualifier. It never misses a fit. When it flags one, it
  gives a real fit that drops a qualifier, and the missing words that are worked out for a statement
  are exactly those that this fit leaves out.

These are only tested:

- Finding the loop, and telling a quotation that always drops a qualifier from an ambiguous one. Both
  are compared with models that try every possibility, on small cases.
- Reading the notation, deciding what's malformed, resolving names, splitting words and sentences, the
  trace, the warning about flagged quotations, and printing the report, by examples.
- That damaged notebooks, and ones with 200,000 sources or a book for a passage, get a report with no
  crash, and that a notebook can't put control characters in its report.
