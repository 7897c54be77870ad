# Notes

## Open questions about the spec
- **Is a qualifier that's cut off at either end of a quotation flagged, when no ellipsis is written
  there?** The spec only speaks of an ellipsis. It's flagged, since "the drug works" misleads just as
  much as "the drug works ..." when the source goes on "only in mice".
- **How much of a statement must a quotation keep?** One word is enough, and losing one word of the
  qualifier counts as dropping it. A needless flag costs less than a missed one.
- **Does a flagged quotation still count as support?** It does, since the spec flags quotations and
  only rejects conclusions. A conclusion that has no other way to its evidence says so.
- **What of a conclusion that reaches neither firsthand evidence nor a loop?** It's rejected as
  unsupported.

## Rules that must always hold
1. A conclusion of mine stands exactly when its support leads to a firsthand source, whatever loops
   there are on the way.
2. When a conclusion is rejected and its support goes around in a circle, I'm shown a loop that's
   really in my notebook.
3. A malformed entry or an unknown reference never counts as support, and I'm told its line.
4. A quotation is never passed as faithful if any way that it fits its passage drops a tagged
   qualifier and keeps the statement that it governs.
5. A quotation is only flagged for a qualifier that it can really have dropped, and I'm shown the
   missing words.
6. Whatever is in my notebook, I get a report, and it can't send commands to my terminal.
