# Notes

## Open questions about the spec
- Is `. . . .5` an ellipsis and `.5`, or a period, an ellipsis and `5`? It's read the first way, so
  that `p < . . . .05` keeps its decimal point (rule 13).
- Can `·`, `．` or `٫` begin a number, as in `p<·05`? The ticket only makes them decimal points between
  digits, and elsewhere they may be bullets or stops. So they're punctuation, and "p<05" fits that.

## Rules that must always hold
1. A conclusion of mine stands exactly when it has evidence, and the argument shown leads every member
   of its groups to firsthand sources, never by way of itself. A well-formed entry has evidence if it's
   a firsthand source, or if every name in one of its alternatives has evidence.
2. When a conclusion is rejected and its support goes around in a circle, by way of well-formed entries
   that lack evidence, I'm shown such a loop that's really in my notebook.
3. A malformed entry or an unknown reference never counts as support, and I'm told its line.
4. A quotation is never passed as faithful if any way that it fits its passage drops a tagged
   qualifier and keeps the statement that it governs. Words that an insertion replaces are dropped,
   even if it restates them.
5. A quotation is only flagged for a qualifier that it can really have dropped, and I'm shown the
   missing words.
6. Whatever is in my notebook, I get a report, and it can't send commands to my terminal.
7. The `|` lines of a commented-out field never count as support or as words of a passage, and I'm
   told where they begin.
8. A byte order mark at the start of a line makes no difference to my report.
9. A premise that I'm told lacks evidence really does, and is a member of a group that my conclusion
   leads to.
10. Groups make no difference to the report of a notebook with no `+` in a `rests on`.
11. A quotation that fits its passage with its square brackets taken as punctuation gets the finding
    of that reading, as it did before an editor's brackets were read.
12. A quotation only fits if all of its words outside its insertions are in the passage, in their order.
13. A quotation never fits by losing or adding a number's sign or decimals.
14. Indenting a commented-out heading makes no difference to my report.
15. No sentence ends at a `?` or `!` just before a closing mark.

## Other rules
- Keywords and names are compared without regard to case. All kinds of entry share one set of names,
  and entries that share a name are all malformed.
- `cites` and `rests on` may be repeated. Repeating any other field makes the entry malformed.
- A `+` that lacks a name on either side counts as a bad name at its own line, and the names around it
  are still looked up. So `a +` and then `| + b` is a problem at the first of the two lines.
- A group crosses a `|` line that has nothing on it, as it does a blank line or an ordinary
  indented comment.
- A name that's repeated in a group is shown each time, and `a + a` is a group.
- A member is spelled as in its entry's heading, or as it's written if it's unknown.
- A `cites` or a `from` that names anything but a source is treated like an unknown reference.
- A line ends at LF, CR LF or CR. Any other kind of break, such as U+2028, counts as a space.
- Several byte order marks in a row are ignored like one. A line that has nothing else is blank, and
  keeps its number. A mark anywhere else, even just after a line's indentation, is part of the text.
- Blank lines don't end an entry. A comment at the margin does, so indent one that's inside an entry.
- A commented-out heading needs a well-formed name. So an indented `# source O'Neil: A paper` is an
  ordinary comment, and the fields below it go to the entry above.
- A stray line at the margin is reported, and doesn't make the entry above it malformed. A passage that
  it cuts short is used as it stands.
- A comment's leading `#` marks may have spaces between them, so `# # cites: a` is a commented-out field.
- Each commented-out field that has `|` lines gives one problem. They belong to the nearest one above.
  Outside any entry, such a comment is like any other, and the lines around it are reported as usual.
- A line that isn't UTF-8 makes its entry malformed, unless it's a comment or continues a commented-out
  field. The rest of the notebook is still checked.
- A field's first bad name is reported, and so are its unknown references. The value of a field that
  isn't allowed, or is wrongly repeated, isn't read.
- A source is malformed if its passage's tags don't balance, a qualifier has no words or governs no
  others, or a `[[statement]]` has no qualifier of its own. Its quotations are then unchecked.
- A tag on a part of a word, as in `{un}safe`, covers the whole word.
- A sentence ends at `.`, `!` or `?` before a space and a letter that isn't in lower case, except after
  a single letter or a common English abbreviation. The space has to come between the stop and the next
  word, so the dot of `.NET` ends none. The stops of Chinese, Japanese, Hindi and Arabic end one too.
  Where that guess is wrong, `[[…]]` overrides it.
- A wrong guess can hide a flag: given `It is {not} Yahoo! Mail that is safe`, "Mail that is safe"
  passes. An unknown abbreviation, such as `bzw.`, does the same. A sentence end that's missed, as in
  `toxic.[1] All`, `toxic. 40 mice` or `compound X. It`, costs a needless flag.
- No sentence ends inside brackets or quotation marks that open in the middle of one, except in quoted
  speech, as in `She said: "I took it. It helped."` That's a quotation that ends with a stop, or ends
  the passage. If that stop is a `?` or a `!`, it's taken for a title, unless a colon comes before
  it and no punctuation after it.
- No sentence ends at a `?` or `!` just before a closing mark, whatever follows, as in `"Safe!" (Lee)`.
  Nor at `。` or `।` before one, unless more punctuation follows. Nor before brackets that a comma, a
  semicolon or lower case follows, as in `10 min. (Table 2), but`.
- Where spacing can't tell whether a mark opens or closes, it closes if its partner is open, and
  otherwise opens. The marks of `5'-end` and `10'000` never open, and one with no partner encloses
  nothing.
- A hyphen separates words. An apostrophe inside a word, and a number's sign and decimals, are part of
  it. A symbol such as `<` or `%` is a word, and so is each letter of a script that has no spaces.
- A typeset dash or apostrophe, such as `–`, `−` or `ʼ`, matches a typed one. A dash just before a
  number is its sign, unless it's an em dash, is doubled, or follows a word, `%`, `‰`, `°` or `)`.
- So is a dash before a number's currency symbol, as in `-$5`, `-US$5` or `-€ 5`, and all of that is one
  word. A `+` is a word by itself, and a currency's name, as in `-USD 5`, isn't a symbol.
- Between digits of any script, `.`, `·`, `．` and `٫` are the same decimal point, and a `,` is part of
  the number too. `％` matches `%`, but `５` doesn't match `5`.
- An ellipsis's third dot is never a decimal point. Nor is a dot that touches the one before it.
- Directly after a word or a `/`, a minus sign, a single hyphen and an en dash are read alike. Unless
  it's a number's sign, such a dash is a hyphen if a word or a `[` directly follows, and otherwise a
  word. Anywhere else, or doubled, a minus sign is a word and the others are punctuation.
- A qualifier that's cut off at either end of a quotation is dropped, even with no ellipsis there.
- Keeping one word of a statement counts as keeping it, and losing one word of a qualifier as dropping it.
- Only whole words can be skipped. Given `It did{n't} work`, "It did ... work" is malformed, as not
  being in the passage, and isn't flagged.
- An ellipsis may skip no words at all, so a passage's own ellipsis can be quoted.
- A quotation has no tags. Braces in one are punctuation, so `{un}safe` there is two words.
- A quotation's square brackets are read all one way: as punctuation if it fits so, and otherwise as an
  editor's. Then a `[12]` or a `[never]` that's copied from the passage is an insertion too.
- Square brackets in a quotation pair up from the left, and don't nest. In `[a [b] c]`, the insertion
  is `[a [b]`, and `c` has to be in the passage. `[]` is an insertion.
- A change of case is one letter, with any accents, that begins a longer word once its brackets are
  gone, as in `[I]'m` or `non-[t]oxic`. So `[I] am`, `[X]-ray`, `[3]H` and `wom[e]n` have insertions.
- An insertion only replaces whole words, and what touches it is a word by itself. So `give[s]` needs
  "give" in the passage, `[Lee]'s` needs "s", and `[IL]-6` needs "-6".
- An insertion fits wherever an ellipsis would, so even `[sic]` can make a quotation ambiguous.
- A flag shows one fit. That's the first one, with its parts close together, if it drops a qualifier.
  Its missing words are those of each statement that lost a qualifier.
- Every quotation is checked, whether or not anything rests on it, unless it's already malformed. Only
  conclusions get a verdict.
- A flagged quotation still counts as support. A conclusion with no other way to its evidence says so.
- A conclusion that lacks evidence, and reaches neither a group nor a loop, is rejected as unsupported.
- In a standing conclusion's argument, each entry uses the alternative whose longest chain is shortest.
  That's counted in references, all the way to a firsthand source, and a group adds nothing to it.
  Flagged quotations are left out first, unless the conclusion is warned.
- A rejected conclusion shows its shortest chain to a group's member that lacks evidence, and its
  nearest loop, which needn't be behind that member. A tie goes to what's written first, here as in an
  argument.
- A trace stops at a firsthand source or another conclusion, and at an entry that the report has
  already traced. Past 17 levels, it numbers them and stops indenting. A group's line takes a level.
