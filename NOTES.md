# Notes

## Rules that must always hold
1. A conclusion of mine stands exactly when it has evidence, and the argument shown leads every member
   of its groups to firsthand sources, never by way of itself. A well-formed entry has evidence if it's
   a firsthand source, or if every name in one of its alternatives has evidence.
2. When a conclusion is rejected and its support goes around in a circle, by way of well-formed entries
   that lack evidence, I'm shown such a loop that's really in my notebook.
3. A malformed entry or an unknown reference never counts as support, and I'm told its line.
4. A quotation is never passed as faithful if any way that it fits its passage drops a tagged
   qualifier and keeps the statement that it governs. Words that an insertion replaces are dropped,
   even if it restates them.
5. A quotation is only flagged for a qualifier that it can really have dropped, and I'm shown the
   missing words.
6. Whatever is in my notebook, I get a report, and it can't send commands to my terminal.
7. The `|` lines of a commented-out field never count as support or as words of a passage, and I'm
   told where they begin.
8. A byte order mark at the start of a line makes no difference to my report.
9. A premise that I'm told lacks evidence really does, and is a member of a group that my conclusion
   leads to.
10. A quotation that fits its passage with its square brackets taken as punctuation gets the finding
    of that reading.
11. A quotation only fits if all of its words outside its insertions are in the passage, in their order.
12. A quotation never fits by losing or adding a number's sign or decimals.
13. Indenting a commented-out heading makes no difference to my report.
14. No sentence ends at a `?` or `!` just before a closing mark.

## Other rules

### Lines and comments
- A line ends at LF, CR LF or CR. Any other kind of break, such as U+2028, counts as a space. A blank
  line doesn't end an entry.
- Several byte order marks in a row are ignored like one. A line that has nothing else is blank, and
  keeps its number. A mark anywhere else, even just after a line's indentation, is part of the text.
- A line that isn't UTF-8 makes its entry malformed, unless it's a comment or continues a commented-out
  field. The rest of the notebook is still checked.
- A comment's leading `#` marks may have spaces between them, so `# # cites: a` is a commented-out field.
- Each commented-out field that has `|` lines gives one problem. They belong to the nearest one above.
  Outside any entry, such a comment is like any other, and the lines around it are reported as usual.

### Entries and references
- Keywords and names are compared without regard to case. All kinds of entry share one set of names.
- `cites` and `rests on` may be repeated. Repeating any other field makes the entry malformed.
- A field's first bad name is reported, and so are its unknown references. A `+` that lacks a name on
  either side counts as a bad name at its own line, so `a +` and then `| + b` is a problem at the first
  of the two. The value of a field that isn't allowed, or is wrongly repeated, isn't read.
- A `cites` or a `from` that names anything but a source is treated like an unknown reference.
- A group crosses a blank line, an ordinary indented comment or a `|` line that has nothing on it.

### Tags and sentences
- A source is malformed if its passage's tags don't balance, a qualifier has no words or governs no
  others, or a `[[statement]]` has no qualifier of its own. Its quotations are then unchecked.
- A tag on a part of a word, as in `{un}safe`, covers the whole word. A quotation has no tags, so
  `{un}safe` there is two words.
- The space that a stop needs has to come between it and the next word, so the dot of `.NET` ends no
  sentence. Nor does a stop end one:
  - if it's the period after a single letter or a common English abbreviation;
  - if it's a `。` or a `।` just before a closing mark, unless more punctuation follows;
  - before brackets that a comma, a semicolon or lower case follows, as in `10 min. (Table 2), but`;
  - inside brackets or quotation marks that open in the middle of a sentence, except in quoted speech.
- Quoted speech is in quotation marks, and ends with a stop or ends the passage, as in `She said: "I
  took it. It helped."` If that stop is a `?` or a `!`, it's taken for a title, unless a colon comes
  before it and no punctuation after it.
- Where spacing can't tell whether a mark opens or closes, it closes if its partner is open, and
  otherwise opens. The marks of `5'-end` and `10'000` never open, and one with no partner encloses
  nothing.

### Words and numbers
- A symbol such as `<`, `+` or `%` is a word, and so is each letter of a script that has no spaces.
  An apostrophe inside a word is part of it.
- A typeset dash or apostrophe, such as `–`, `−` or `ʼ`, matches a typed one. `％` matches `%`, but `５`
  doesn't match `5`.
- A hyphen, an en dash or a minus sign is read by the first of these rules that applies. An em dash is
  always punctuation.
  - It's a sign if it's just before a number, isn't doubled, and doesn't follow a digit, a letter of a
    script that has spaces, `%`, `‰`, `°` or `)`. A currency symbol may come between, as in `-$5`,
    `-US$5` or `-€ 5`, and all of that is one word. A currency's name, as in `-USD 5`, isn't a symbol.
  - Directly after a word or a `/`, and not doubled, it's a hyphen if a word or a `[` directly follows,
    and otherwise a word. A hyphen only separates words.
  - Anywhere else a minus sign is a word, or a hyphen if one of the digits 0 to 9 directly follows, as
    in `(IL)−6`. The others are punctuation.
- Between digits of any script, `.`, `·`, `．` and `٫` are the same decimal point, and a `,` is part of
  the number too. Only `.` can begin a number, where the others are punctuation.
- A dot is no decimal point if it's the third of an ellipsis, or touches the dot before it. The fourth
  of `. . . .5` is one, so that's an ellipsis and `.5`.

### Quotations
- Every quotation is checked, whether or not anything rests on it, unless it's already malformed.
- An ellipsis may skip no words at all, so a passage's own ellipsis can be quoted.
- Once a quotation's square brackets are read as an editor's, a `[12]` or a `[never]` that's copied
  from the passage is an insertion too.
- Square brackets in a quotation pair up from the left, and don't nest. In `[a [b] c]`, the insertion
  is `[a [b]`, and `c` has to be in the passage. `[]` is an insertion.
- The letter of a change of case may have accents, and its word is judged with the brackets gone, as in
  `[I]'m` or `non-[t]oxic`. So `[I] am`, `[X]-ray`, `[3]H` and `wom[e]n` have insertions.
- What touches an insertion is a word by itself. So `give[s]` needs "give" in the passage, `[Lee]'s`
  needs "s", and `[IL]-6` needs "-6".

### The report
- Only conclusions get a verdict. One that lacks evidence, and reaches neither a group nor a loop, is
  rejected as unsupported.
- The length of an argument's chain is counted in references, all the way to a firsthand source, and a
  group adds nothing to it. Flagged quotations are left out first, unless the conclusion is warned.
- A rejected conclusion shows its nearest loop, which needn't be behind the premise that it needs. A
  tie between loops, or between chains to a premise, goes to what's written first.
- A group's member is spelled as in its entry's heading, or as it's written if it's unknown. One that's
  repeated is shown each time, and `a + a` is a group.
- A trace stops at a firsthand source or another conclusion, and at an entry that the report has
  already traced. Past 17 levels, it numbers them and stops indenting. A group's line takes a level.
- A flag shows one fit. That's the first one, with its parts close together, if it drops a qualifier.
  Its missing words are those of each statement that lost a qualifier.
