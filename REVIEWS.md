# Reviews

## 2027-01-06, of e44eae6

### Bugs, worst first
Each is seen with this notebook:

    source s: S
      firsthand
      passage: PASSAGE
    quote q: QUOTATION
      from: s
    conclusion c: C
      rests on: q

1. **A quotation that changes a number passes as faithful.**
   - Input: the passage `In all, 0·5% of patients died.`, with a raised decimal point (U+00B7) as some
     medical journals print it, and the quotation `5% of patients died`. Likewise the passage
     `Profit was -$5 million.` and the quotation `Profit was $5 million`.
   - Right answer: malformed, as it is when the passage has `0.5%` or `−$5`. NOTES.md says that a
     number's sign and decimals are part of it.
   - What it did: called both faithful, let the conclusion stand with no warning, and exited with 0.
     It also refuses the honest `The ratio was 0.5`, given `The ratio was 0·5 overall.`
2. **An exact quotation is refused if it has a typed hyphen for a minus sign that no digit follows.**
   - Input: the passage `Tumors shrank {only in p53−/− mice}.`, with U+2212, and the quotation
     `Tumors shrank only in p53-/- mice.` Likewise `HER2−` and `HER2-`, either way around.
   - Right answer: faithful, and the conclusion stands, as it does when the passage has en dashes.
     NOTES.md says that a typeset dash such as `−` matches a typed one.
   - What it did: said that the passage "doesn't have these words in this order", and rejected the
     conclusion. Given `HER2− tumors {never} shrank.`, `HER2- tumors ... shrank` gets that problem too,
     so the dropped "never" isn't shown. A test means such a `−` to count as a word, but NOTES.md
     makes no exception to its matching a typed one.
3. **A change of case is refused for Turkish i and ı.**
   - Input: the passage `Bu ilaç {asla} zararlı değil.` and the quotation `[İ]laç asla zararlı değil`,
     with or without its brackets. Likewise `[I]şık` for `ışık`.
   - Right answer: faithful. README.md says that case is ignored, and names no exception.
   - What it did: called the quotation malformed, and rejected the conclusion.

### Known gaps, for the owner to decide
These follow README.md or NOTES.md, and each was seen. The first five give no warning, and exit with 0.
- **A wrong guess at a sentence's end hides a flag.** "Democrats took bribes" is faithful to `There is
  {no} evidence that Calif. Democrats took bribes.` So is "alle starben" to `Es ist {nicht} wahr, dass
  am 3. Mai alle starben.`
- **So does quoted speech.** "The drug is toxic" is faithful to `{No one says} "Lee is lying. The drug
  is toxic." We agree.`
- **An insertion can reverse the meaning.** "It was [not] safe" is faithful to `It was safe.`
- **A half commented out entry can give support.** If the `#` before a source's heading is indented,
  even by one space, the `firsthand` below it goes to the source above. And `# rests on x +`, with no
  colon, leaves the `| s` below it as a whole alternative of the field above.
- **Any quotation of a firsthand source with no passage is evidence.** It's only labeled `[unchecked]`.
- **A passage that's cut short is still used.** If `{only in mice}.` wraps to the margin, that line is a
  problem, but a quotation that drops those words is labeled `[faithful]`.
- **Fair uses of brackets are flagged or refused.**
  - "The childern [sic] slept" is ambiguous, given `The childern slept. Adults {never} slept.`
  - "[A] few mice [sic]" is flagged for losing "a", given `It helped {a few} mice.`
  - "It was [not ever] toxic" is flagged, given `It was {never} toxic.` That's NOTES.md's open question.
  - "[Lee]'s drug worked" is malformed, given `His drug worked.`
- **A missed sentence end costs a needless flag.** "It is safe" is flagged, given `In the '90s it was
  {never} used. It is safe. The patients' tumors shrank.` So is "All mice lived", given `It was {never}
  toxic.[1] All mice lived.`
- **Some dropped qualifiers are refused without being shown.** "It did ... work" is malformed and not
  flagged, given `It did{n't} work`.

### What was tried, with no other bug found
- About 100 quotations by hand: brackets, ellipses, numbers, sentence ends and several languages.
- 60,000 random quotations with brackets, against a separate model that tries every fit, and 10,000
  random notebooks with groups, against another. Every finding and verdict agreed, and every loop that
  was shown was real.
- 200,000 passages and quotations of odd characters. None crashed it or printed a control character.
- The example cut at every byte, joined to itself, with CR LF, in UTF-16 and through a link. Also its
  report as input, no input, a folder, a missing file, closed streams and a full disk.
- Large notebooks. The slowest were 30,000 conclusions in one tangle of loops (15 s), and one flagged
  quotation of 100,000 sentences (17 s, against 1.2 s for a quarter of that). Neither is a likely input.
