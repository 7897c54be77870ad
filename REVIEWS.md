# Reviews
Three of the bugs below are still open: the Turkish i, the Japanese `ー`, and the stop `．`. The others
are mended. The known gaps remain, except that of an indented `#` before a heading.

## 2027-01-06, of e44eae6

### Bugs, worst first
Each is seen with this notebook:

    source s: S
      firsthand
      passage: PASSAGE
    quote q: QUOTATION
      from: s
    conclusion c: C
      rests on: q

1. **A quotation that changes a number passes as faithful.**
   - Input: the passage `In all, 0·5% of patients died.`, with a raised decimal point (U+00B7) as some
     medical journals print it, and the quotation `5% of patients died`. Likewise the passage
     `Profit was -$5 million.` and the quotation `Profit was $5 million`.
   - Right answer: malformed, as it is when the passage has `0.5%` or `−$5`. NOTES.md says that a
     number's sign and decimals are part of it.
   - What it did: called both faithful, let the conclusion stand with no warning, and exited with 0.
     It also refuses the honest `The ratio was 0.5`, given `The ratio was 0·5 overall.`
2. **An exact quotation is refused if it has a typed hyphen for a minus sign that no digit follows.**
   - Input: the passage `Tumors shrank {only in p53−/− mice}.`, with U+2212, and the quotation
     `Tumors shrank only in p53-/- mice.` Likewise `HER2−` and `HER2-`, either way around.
   - Right answer: faithful, and the conclusion stands, as it does when the passage has en dashes.
     NOTES.md says that a typeset dash such as `−` matches a typed one.
   - What it did: said that the passage "doesn't have these words in this order", and rejected the
     conclusion. Given `HER2− tumors {never} shrank.`, `HER2- tumors ... shrank` gets that problem too,
     so the dropped "never" isn't shown. A test means such a `−` to count as a word, but NOTES.md
     makes no exception to its matching a typed one.
3. **A change of case is refused for Turkish i and ı.**
   - Input: the passage `Bu ilaç {asla} zararlı değil.` and the quotation `[İ]laç asla zararlı değil`,
     with or without its brackets. Likewise `[I]şık` for `ışık`.
   - Right answer: faithful. README.md says that case is ignored, and names no exception.
   - What it did: called the quotation malformed, and rejected the conclusion.

### Known gaps, for the owner to decide
These follow README.md or NOTES.md, and each was seen. The first five give no warning, and exit with 0.
- **A wrong guess at a sentence's end hides a flag.** "Democrats took bribes" is faithful to `There is
  {no} evidence that Calif. Democrats took bribes.` So is "alle starben" to `Es ist {nicht} wahr, dass
  am 3. Mai alle starben.`
- **So does quoted speech.** "The drug is toxic" is faithful to `{No one says} "Lee is lying. The drug
  is toxic." We agree.`
- **An insertion can reverse the meaning.** "It was [not] safe" is faithful to `It was safe.`
- **A half commented out entry can give support.** If the `#` before a source's heading is indented,
  even by one space, the `firsthand` below it goes to the source above. And `# rests on x +`, with no
  colon, leaves the `| s` below it as a whole alternative of the field above.
- **Any quotation of a firsthand source with no passage is evidence.** It's only labeled `[unchecked]`.
- **A passage that's cut short is still used.** If `{only in mice}.` wraps to the margin, that line is a
  problem, but a quotation that drops those words is labeled `[faithful]`.
- **Fair uses of brackets are flagged or refused.**
  - "The childern [sic] slept" is ambiguous, given `The childern slept. Adults {never} slept.`
  - "[A] few mice [sic]" is flagged for losing "a", given `It helped {a few} mice.`
  - "It was [not ever] toxic" is flagged, given `It was {never} toxic.` That's NOTES.md's open question.
  - "[Lee]'s drug worked" is malformed, given `His drug worked.`
- **A missed sentence end costs a needless flag.** "It is safe" is flagged, given `In the '90s it was
  {never} used. It is safe. The patients' tumors shrank.` So is "All mice lived", given `It was {never}
  toxic.[1] All mice lived.`
- **Some dropped qualifiers are refused without being shown.** "It did ... work" is malformed and not
  flagged, given `It did{n't} work`.

### What was tried, with no other bug found
- About 100 quotations by hand: brackets, ellipses, numbers, sentence ends and several languages.
- 60,000 random quotations with brackets, against a separate model that tries every fit, and 10,000
  random notebooks with groups, against another. Every finding and verdict agreed, and every loop that
  was shown was real.
- 200,000 passages and quotations of odd characters. None crashed it or printed a control character.
- The example cut at every byte, joined to itself, with CR LF, in UTF-16 and through a link. Also its
  report as input, no input, a folder, a missing file, closed streams and a full disk.
- Large notebooks. The slowest were 30,000 conclusions in one tangle of loops (15 s), and one flagged
  quotation of 100,000 sentences (17 s, against 1.2 s for a quarter of that). Neither is a likely input.

## 2027-01-06, second review, of 018983f
The code is the same as in the review above, so its three bugs are still open.

### Bugs, worst first
Each is seen with the notebook above. In the first two, the program called the quotation faithful, let
the conclusion stand with no warning, and exited with 0. Neither is one of the wrong guesses that
NOTES.md allows for, since each ends a sentence where NOTES.md says that none ends.

1. **A dropped qualifier isn't flagged if its sentence has a word like `.NET`.**
   - Input: the passage `There is {no} evidence that .NET is insecure.` and the quotation
     `.NET is insecure`. Likewise `The bug is exploitable in .NET {only with physical access}.` and
     `The bug is exploitable`.
   - Right answer: flagged, as it is with `.net` or `Java`. NOTES.md ends a sentence at a stop *before*
     a space, and this one comes after it.
2. **Nor is it flagged after some quoted titles and slogans that have a stop in them.**
   - Input, as a passage and its quotation:
     - `There is {no} evidence that "Got Milk?" — America's best-known campaign — raised sales.` and
       `America's best-known campaign ... raised sales`
     - `There is {no} evidence that "Got Milk?" (Goodby 1993) TV ads raised sales.` and
       `TV ads raised sales`
     - `There is {no} evidence that "Stop! Think!"—the 2019 campaign—reduced accidents.` and
       `reduced accidents`
     - `There is {no} evidence that "... stop! Think" reduced accidents.` and `reduced accidents`
     - `Es ist {nicht} wahr, dass »Achtung! Baby« ein Plagiat ist.` and `ein Plagiat ist`. Likewise
       with `‚…‘`, with Polish `„…”` and with Swedish `”…”`.
     - `{没有}证据表明《谁杀了他？》是抄袭的。` and `是抄袭的`. Likewise with `"…"` and with `【…】`.
   - Right answer: flagged. NOTES.md says that no sentence ends inside brackets or quotation marks that
     open in the middle of one, nor at a `?` just before a closing mark. The first is flagged without
     the spaces around its dashes, and the second without its citation. The third, fourth and sixth
     are flagged with `“…”`, and the fifth with `„…“`.
3. **A full-width percent sign or decimal point is ignored, so a changed number passes.**
   - Input: the passage `死亡率は5％だった。`, with U+FF05 as is usual in Japanese, and the quotation
     `死亡率は5だった`. Also `死亡率は０．５％だった。` and `死亡率は…５％だった`. The Arabic decimal
     point does the same, with `توفي ٠٫٥ من المرضى` and `٥ من المرضى`. The decimals are akin to the
     first bug of the review above.
   - Right answer: malformed, as it is with `5%` and `0.5%`. NOTES.md says that a symbol such as `%` is
     a word, and that a number's decimals are part of it.
   - What it did: called each faithful, and exited with 0. It also refuses the honest `死亡率は5%だった`
     for the first passage.
4. **An exact Japanese quotation is refused if it starts or stops between `ー` and a digit or a Latin
   letter.**
   - Input: the passage `ユーザー100人が回答した。` and the quotation `100人が回答した`, or
     `ユーザー…回答した`.
   - Right answer: faithful, as it is with `利用者` for `ユーザー`. NOTES.md says that each letter of a
     script that has no spaces is a word.
   - What it did: called the quotation malformed, and rejected the conclusion. Given
     `ユーザー100人が{一度も}回答しなかった。`, so is `ユーザー…回答しなかった`, and its dropped
     qualifier isn't shown.
5. **A whole sentence, quoted exactly, is flagged for another sentence's qualifier.**
   - Input: the passage `Er las »Faust« gern. Das Mittel war {nie} giftig. Sie las »Werther« gern.` and
     the quotation `Sie las »Werther« gern.` Likewise `毒性は{なかった}．全例が生存した．`, with the stop
     of Japanese papers (U+FF0E), and `全例が生存した．`
   - Right answer: faithful, as it is with `„…“` and with `。`. The German stops are outside the
     quotation marks, and NOTES.md says that the stops of Japanese end a sentence.
   - What it did: flagged both, and exited with 1.

### Known gaps, for the owner to decide
These are new, and each was seen. The first five give no warning, and exit with 0.
- **Joining notebooks can make a source firsthand.** If one ends in `source blog: Blog` with no line
  end, and the next begins with a firsthand source, `cat` puts both headings on one line. The blog then
  gets the `firsthand`, even if a byte order mark shows where the second file began.
- **A group that's wrapped without its `+` becomes alternatives.** `rests on: a` and then `| b` stands
  on `a` alone.
- **A wrapped line of a passage that begins with `#` is lost, if its `|` is forgotten.** With
  `passage: It works` and then an indented `#1 in trials, but {only in mice}.`, "It works" is faithful.
- **A quotation can keep a part of a number that has a space, an apostrophe or a slash.** "In all, 10
  ... patients died" is faithful to `In all, 10 000 patients died.`, and to `10'000`. So is "5 of
  patients died" to `About 1/5 of patients died.`
- **A question can be quoted as a statement.** "The drug is toxic." is faithful to `The drug is toxic?
  We doubt it.`
- **A group that's cut short is still used.** If the `+ b` of `rests on: a` wraps to the margin, that
  line is a problem, but the conclusion stands on `a` alone.
- **A raised or lowered digit is a part of its word.** Given `Tumors shrank¹ {only in mice}.`, "Tumors
  shrank only in mice" is malformed for lacking the footnote's mark, and "Tumors shrank" is malformed
  and not flagged. "CO2" doesn't match `CO₂`.
- **A period with an ellipsis ends no sentence.** "All mice lived." is flagged, given `It was {never}
  toxic. . . . All mice lived.`

### What was tried, with no other bug found
- About 140 quotations by hand, mostly where the review above didn't look: quotation marks beside
  dashes and brackets, the marks of other languages, full-width text, ligatures and raised digits.
- Nested `[[…]]`, brackets beside them, names in other scripts, shared names, and loops of conclusions.
- The command line: options, two files, a pipe as the file, and file names with an escape or bad UTF-8.
- Large notebooks: 100,000 flagged quotations with a conclusion each (1.5 s), 100,000 entries of one
  name, 20,000 nested statements, and a chain of 3,000 conclusions. The slowest were 5,000 quotations of
  a 600,000-word passage, and 20 of such a passage with no stops (each under 12 s).
