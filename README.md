# claimcheck

claimcheck is a command for researchers who keep their claims, sources and quotations in a plain-text
notebook. It traces each conclusion back to its evidence. It rejects a conclusion whose support only
goes around in a circle, or that needs a premise which lacks evidence. It also flags a quotation that
cuts out a qualifier, such as "never" or "only in mice".

## Checking a notebook

This notebook is [examples/cure.txt](examples/cure.txt). Its conclusion rests on two sources that only
cite each other, and its quotation skips the qualifier that's tagged in braces.

    source trial: Lee and Okafor (2019)
      firsthand
      passage: Compound X shrank tumors, though {only in mice},
        | at every dose.

    source blog: Wellness Daily
      cites: wire

    source wire: Newswire item
      cites: blog

    quote shrank: Compound X shrank tumors ... at every dose.
      from: trial

    conclusion cure: Compound X cures cancer.
      rests on: blog

From the top of this project, build the program with Stet, and then give it the notebook.

    stet release -o out/claimcheck
    out/claimcheck examples/cure.txt

The second command prints this report.

    REJECTED: conclusion cure (line 15): Compound X cures cancer.
      Its support is circular, and reaches no firsthand evidence.
      Way in: cure -> blog
      Loop: blog -> wire -> blog
      Trace:
        rests on source blog (line 6): Wellness Daily
          cites source wire (line 9): Newswire item
            cites source blog (line 6) [loops back]: Wellness Daily

    FLAGGED: quote shrank (line 12): Compound X shrank tumors ... at every dose.
      It drops a qualifier from the passage of trial.
        Statement: "Compound X shrank tumors, though only in mice, at every dose"
          Dropped qualifier: "only in mice"
          Missing words: "though only in mice"

    Conclusions: 0 standing, 1 rejected
    Quotations: 0 faithful, 1 flagged, 0 unchecked
    Problems: 0

[examples/drug.txt](examples/drug.txt) is a longer notebook, and
[examples/drug.report.txt](examples/drug.report.txt) is its report. Before you rely on a clean report,
read the [known limits](#known-limits) and [what's proved](#whats-proved-and-whats-tested).

With no file, or with `-`, the program reads standard input. It exits with 0 if all is well, and with 1
if it rejects a conclusion, flags a quotation or finds a problem. It exits with 2 if it can't read the
notebook or its options, and with 3 if it can't write the report. A pipe that closes early, as with
`| head`, ends it with 141.

## Writing a notebook

An entry starts at the margin, as `KIND NAME: TEXT`, and its fields are indented below it. A line that
starts with `|` continues the one above, and one that starts with `#` is a [comment](#comments).
A name has letters, digits, `-`, `_` and `.`. Entries can come in any order. A byte order mark at the
start of a line is ignored, so you can join notebooks that begin with one.

| Kind | Fields |
|-|-|
| `source` | `firsthand`, `cites: SOURCE, …` and `passage: TEXT`, all optional |
| `quote` | `from: SOURCE` |
| `claim`, `conclusion` | `rests on: NAME, …`, which may name entries of any kind, and [groups](#groups) such as `NAME + NAME` |

A `firsthand` source is evidence in itself. Any other entry has to get its evidence from those that it
names.

In a passage, `{…}` tags a qualifier, which governs the [sentence](#sentences) that it's in. To make it
govern less or more, put `[[…]]` around the statement, as in `[[It works. {That was only in mice}.]]`.
These can nest, and a qualifier governs the nearest. A backslash makes a brace, a bracket or a backslash
plain text. In a quotation, an ellipsis is `...`, `…`, `. . .` or `[...]`, and other
[square brackets](#square-brackets) mark the writer's changes.

## Reading the report

- **A conclusion** stands if it has evidence, and is rejected if it doesn't. A well-formed entry *has
  evidence* if it's a firsthand source, or if every name in one of its alternatives has evidence. An
  alternative is a single reference or a [group](#groups). Nothing gets evidence by way of itself.
  A flagged quotation still counts as support, but you're warned if the conclusion would have no
  evidence without such quotations.
- **A quotation** is flagged if it keeps any word of a statement and loses any word of its qualifier,
  whether to an ellipsis or an insertion, or by starting late or stopping early. It's compared word by
  word, ignoring case and punctuation. If its source has no passage, it's unchecked, and still counts
  as support.
- **A number** keeps its sign and its decimals, so the 5 of `0·5` or `-$5` can't be quoted alone.
- **A dash** that ends a word counts, whether it's typed as `-`, `–` or `−`. So "HER2- tumors" fits
  `HER2− tumors`, and "HER2 tumors" doesn't.
- **A quotation that fits its passage in several ways** is faithful only if none of them drops a
  qualifier. If some do and some don't, it's flagged as `[ambiguous]`. Quote more words to settle it.
- **Problems** are listed by line. A malformed entry supports nothing, and that includes a quotation
  whose words aren't in its passage. An unknown reference supports nothing either. Each spoils any
  group that it's in, but the other alternatives still count.

## Groups

In `rests on`, names joined by `+` form a *group* of premises that only count together. So
`works + safe, review` means both of the first two, or else the review. Spaces around `+` are optional.
A group crosses a line end if the `+` ends one line or begins the next `|` line. Otherwise commas, line
ends and repeated fields separate *alternatives*. A `+` without a name on each side makes its entry
malformed. `cites` and `from` take no groups.

    source trial: Ruiz (2021)
      firsthand
    source review: Narrative review
      cites: trial
    claim works: It works.
      rests on: review
    claim safe: It is safe.
      rests on: review
    claim cheap: It is cheap.
    conclusion adopt: Adopt the drug.
      rests on: works + safe
    conclusion stock: Stock the drug.
      rests on: works + cheap

That gives these verdicts.

    STANDS: conclusion adopt (line 10): Adopt the drug.
      It reaches firsthand evidence: adopt -> works + safe
        works -> review -> trial
        safe -> review
      Trace:
        rests on works + safe
          needs claim works (line 5): It works.
            rests on source review (line 3): Narrative review
              cites source trial (line 1) [firsthand]: Ruiz (2021)
          needs claim safe (line 7): It is safe.
            rests on source review (line 3) [traced above]: Narrative review

    REJECTED: conclusion stock (line 12): Stock the drug.
      It needs a premise that lacks evidence: stock -> cheap
      Trace:
        rests on works + cheap [lacks cheap]
          needs claim works (line 5) [traced above]: It works.
          needs claim cheap (line 9) [dead end]: It is cheap.

- **A standing conclusion** shows a whole argument, with no flagged quotation unless it's warned. Each
  entry uses the alternative whose longest chain is shortest, and the first written in a tie. A chain
  stops at a group, and each member then gets a chain of its own, depth first. A member gets no line
  if it's firsthand, or if a chain of this verdict has already led on from it. A chain also stops at
  such an entry, as `safe -> review` does.
- **A rejected conclusion** is explained only by way of well-formed entries that lack evidence. If it
  has a group, or reaches one that way, you're shown the shortest chain to a group's member that lacks
  evidence. "Way in" and "Loop" follow if those entries lead into a loop among themselves.
- **The trace** gives a group a line, which lists the members that lack evidence, whatever the verdict.

## Square brackets

A quotation may be adapted with square brackets, and needs no ellipsis for that. If it fits its passage
with the brackets taken as punctuation, as one that copies the passage's own `[12]` does, it's judged
that way. In any other quotation:

- **A change of case** is one letter in brackets that begins a longer word, as in `[T]he`. It's that
  word's first letter, and the word is compared whole.
- **An insertion** is any other text from a `[` to the next `]`, as in `[The drug] shrank tumors` or
  `childern [sic]`, even if it touches a word or crosses a `|` line. It's the writer's own, and isn't
  looked for in the passage. It may replace any number of the passage's words at that place, or none.
- `[...]` is an ellipsis, and a bracket with no partner is punctuation.

The quotation is malformed if it still doesn't fit, or has no words outside its insertions. The report
shows it as it's written. Replaced words count as missing, so replacing a qualifier drops it, even
with words that say the same. Given the passage `It was {never} toxic.`, "[The drug] was never toxic" is
faithful, but this isn't:

    FLAGGED: quote mild (line 3): [The drug] was [rarely] toxic.
      It drops a qualifier from the passage of trial.
        Statement: "It was never toxic"
          Dropped qualifier: "never"
          Missing words: "It", "never"

## Comments

A comment is a *commented-out heading* if taking away its leading `#` marks would leave a kind, a name
and a colon, in any case or spacing, whatever follows. Even indented, it ends the entry above, as any
comment at the margin does. So the fields of a withdrawn entry belong to no other, and each one that
you leave is a problem. `# source: page 4` has no name, so it's an ordinary comment.

To withdraw a `rests on`, `cites` or `passage`, comment out its `|` lines too. An indented comment is a
*commented-out field* if taking away its leading `#` marks would leave one of those three, with its
colon, in any case or spacing and in any kind of entry. The `|` lines after it, up to the next field or
the entry's end, aren't read, even past blank lines and other indented comments. They make the entry
malformed, with a problem at the first of them. The rule goes no further: `|` lines after an ordinary
indented comment, such as `# page 4` or `# | trial,`, continue the line above the comment.

## Sentences

The program has to guess where a sentence ends, and `[[…]]` overrides its guess. It only knows these
marks.

- **The stops** are `.`, `!`, `?` and `؟`, which need a space and then a letter that isn't in lower case,
  and `。`, `！`, `？` and `।`, which don't.
- **The brackets** are `(…)`, `[…]` and `（…）`.
- **The quotation marks** are `"…"`, `'…'`, `“…”`, `‘…’`, `„…“`, `‚…‘`, `„…”`, `”…”`, `«…»`, `»…«`, `「…」`,
  `『…』`, `《…》` and `【…】`.

A stop in brackets or in a quoted title doesn't end the sentence around them. A `?` or `!` just before
a closing mark never ends one, even where that costs a needless flag.

[NOTES.md](NOTES.md) has the finer points of these rules and the others.

## Known limits

The program compares words, and doesn't understand them. In these examples the passage is `like this`,
and the quotation is "like this".

**An unfair quotation can pass with no warning.**
- A wrong guess at a sentence's end can hide a flag. "Democrats took bribes" is faithful to `There is
  {no} evidence that Calif. Democrats took bribes.` The stops of `bzw.`, `am 3. Mai` and `Yahoo! Mail`
  do the same. Put `[[…]]` around a statement that has such a stop in it.
- Quoted speech has sentences of its own. So "The drug is toxic" is faithful to `{No one says} "Lee is
  lying. The drug is toxic." We agree.`
- The program can't tell whether the writer's own words are fair. "It was [not] safe" is faithful to
  `It was safe.`, so read each insertion yourself.
- A question can be quoted as a statement. "The drug is toxic." is faithful to `The drug is toxic?`
- A number that has a space, an apostrophe or a slash is several words. So "10 ... patients" is faithful
  to `10 000 patients` and to `10'000 patients`, and "5 of patients" is faithful to `1/5 of patients`.
- A raised decimal point only counts between digits, so "p<05" is faithful to `p<·05`.
- Any quotation of a firsthand source that has no passage is evidence. It's only labeled `[unchecked]`.

**A slip in the notebook's layout can change its meaning.**
- A wrapped line that begins with `#`, as in `#1 in trials, but {only in mice}`, is a comment if you
  forget its `|`. Its words and its qualifiers are lost with no warning.
- If you join two files and the first has no final line end, two lines become one. The last source of
  the first file can then get a `firsthand` from the second, with no warning.
- A group that's wrapped without its `+` becomes alternatives. So `rests on: a` and then `| b` stands on
  either one alone.
- A line that wraps to the margin without its `|` is reported, but doesn't make the entry above it
  malformed. The passage or the group that it cuts short is used as it stands.
- An indented comment that's nearly a [heading or a field](#comments) is an ordinary one. So the fields
  below `# source O'Neil: A paper`, whose name isn't well-formed, go to the entry above. The `|` lines
  below `# rests on x +`, which has no colon, go to the field above.

**A fair quotation can be refused as malformed.**
- A line that ends in `well-`, and is continued by `| known`, doesn't fit "well-known". So don't break a
  line at a hyphen.
- A dash that ends a word has to be copied, even that of `pre- and postwar`. And "3 - 2" doesn't fit
  `3 − 2`, which has a minus sign.
- A raised or lowered digit is a part of its word, and doesn't match a plain one. So "Tumors shrank"
  doesn't fit `Tumors shrank¹`, and "CO2" doesn't fit `CO₂`.
- Case isn't ignored for the Turkish i. "İlaç" doesn't fit `ilaç`, and "Işık" doesn't fit `ışık`.
- The Japanese `ー` joins a digit or a Latin letter that touches it, so "100人" doesn't fit `ユーザー100人`.
- Only whole words can be skipped or replaced. "[Lee]'s drug worked" doesn't fit `His drug worked.`
- A quotation that's refused isn't also flagged. So "It did ... work" is malformed, given `It did{n't}
  work`, and you aren't shown the qualifier that it drops.

**A fair quotation can be flagged.**
- If the end of a sentence is missed, its qualifiers govern the next one too. That happens in `toxic.[1]
  All`, `toxic. 40 mice`, `toxic. . . . All`, `compound X. It` and `"Safe!" Then`. It also happens at
  the full-width stop `．`, and between two apostrophes that look like a pair, as in `the '90s` and a
  later `patients' tumors`.
- An insertion may always have replaced something. "The childern [sic] slept" is ambiguous, given `The
  childern slept. Adults {never} slept.`
- A qualifier that's restated in brackets is dropped. "It was [not ever] toxic" is flagged, given `It
  was {never} toxic.` So is "[A] few mice [sic]", given `It helped {a few} mice.`

**A few extreme notebooks are slow.** It can take ten seconds or more to check tens of thousands of
conclusions in one tangle of loops, thousands of quotations of a passage as long as a book, a flagged
quotation of 100,000 sentences, or hundreds of thousands of nested quotation marks.

## What's proved, and what's tested

Stet's compiler checks a proof for every possible notebook, while a test only tries some. The proofs
cover every run that finishes without a crash, and take Stet's libraries at their word. To check it all,
run `stet prove --thorough` and then `stet test --thorough --scripts`.

Two jobs are only tested, and every rule below depends on them.
- **Reading the notebook's lines** is only tested. That's numbering them, telling which entry each
  belongs to, and reading their kinds, names, texts, references and groups.
- **Writing the report's lines** is only tested. That's their wording, the names and texts in them,
  their order, and that each is printed, with no others.

### Entries and references

These rules are proved.
- Each entry is well-formed, or gets a problem at one of its own lines.
- Only a source that says `firsthand` is firsthand.
- Entries that share a name are all malformed.
- A reference leads to an entry of that name, and of a kind that's allowed there. If it leads nowhere,
  no well-formed entry fits it, and there's a problem at its line.
- If a commented-out field's `|` lines are found, their entry is malformed, with a problem where they
  begin.

Finding those `|` lines and leaving them unread is only tested. It's also only tested which other
mistakes make an entry malformed, that a good entry is accepted, and that a source which says
`firsthand` is taken as such.

### Conclusions

These rules are proved.
- A conclusion stands exactly when it has evidence. It's then warned exactly when it would have none
  without flagged quotations.
- Its argument uses whole alternatives of well-formed entries, and leads every member to firsthand
  sources, never by way of itself. It has no flagged quotation unless there's the warning.
- The members that are picked for a trace's `[lacks …]` are just those that lack evidence.

These are proved of a rejected conclusion, following only well-formed entries that lack evidence.
- It's said to need a premise exactly when it has or reaches a group. That premise lacks evidence, and
  is a member of a group at the end of the chain that's shown.
- It's shown a loop exactly when it leads into one.

A library finds the loop, and the program checks on every call that it's really in the notebook. A wrong
one would crash the program before it was shown, and it's only tested that this never happens. It's also
only tested which argument, chain or loop is chosen when there are several. So are the "Way in" line and
the rest of the trace.

### Quotations

These rules are proved, once the text is split into words and the tags are found.
- A well-formed quotation is compared with its own source's passage, if that source is well-formed and
  has one.
- It fits exactly when all of its words are in the passage, in their order, with none of the passage's
  between them except at an ellipsis.
- It's faithful if it fits and no fit drops a qualifier, flagged if some fit drops one, and malformed if
  it doesn't fit.
- A flag has the statements, the dropped qualifiers and the missing words of one real fit.
- A tag becomes a qualifier of just the words that it touches. That governs the words in its `[[…]]`, or
  else its sentence.
- A quotation that fits with its square brackets taken as punctuation is judged just that way. Any other
  is rewritten, and then judged as above. It's malformed if no word is left.

The rest is only tested.
- The rewriting takes the brackets off a change of case, puts an ellipsis for each insertion, and keeps
  every other word. So where an editor's brackets are read, it's only tested that the other words must
  be in the passage, and that replacing a qualifier is flagged.
- It's only tested what counts as a word or a number, as the same word, as an ellipsis or as a
  sentence's end. That includes signs, decimal points, dashes and quotation marks. A mistake there can
  pass a misquotation, and the [known limits](#known-limits) have examples.
- Finding the tags, and passing their qualifiers to the comparison, is only tested.
- It's only tested which fit is shown, and whether a flag is `[ambiguous]`.

### The report

These rules are proved.
- Every verdict, flag and problem is passed on to be printed. So are the totals, which count them
  rightly.
- The exit code is 0 or 1 as described above, unless the command line ends the run, the notebook can't
  be read (2) or the report can't be written (3).
- A report has no control character or direction mark, apart from line ends.

It's only tested that a line with a control character keeps the rest of its text. It's also only tested
that damaged notebooks, and ones with 200,000 sources, 100,000 groups or a book for a passage, get a
report with no crash.

### The tests

Each module's tests are beside it in `src/`, and those in `src/cases/` try whole notebooks and
quotations, by subject. The scripts in `test/` run the built program.

Besides examples, the tests compare the program with models that share none of its code, and try every
walk or every fit. `src/model.tests` gives the whole report and the exit code of a drawn notebook, and
`src/drafts.tests` the printed flag of a drawn passage and quotation. Each is tried on thousands.
