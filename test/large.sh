#!/bin/sh
# Runs the built program, $PROGRAM, on notebooks that are far larger than a researcher's.
set -eu

# Checks the notebook in the file `in`, for an exit code and some lines of the report.
expect_report() {
  code=0
  "$PROGRAM" in > out || code=$?
  [ "$code" = "$1" ] || { echo "expected exit code $1, but got $code"; exit 1; }
  shift
  for line in "$@"; do
    grep -qF -- "$line" out || { echo "expected '$line' in the report"; exit 1; }
  done
}

# One loop of 200,000 sources, each of which cites the next two. Then a way out at its far end.
awk 'BEGIN {
  n = 200000
  print "conclusion c: C\n  rests on: s0"
  for (i = 0; i < n; i++) printf "source s%d: S\n  cites: s%d, s%d\n", i, (i + 1) % n, (i + 2) % n
}' > in
expect_report 1 'Loop: s0 -> s2 -> s4' 's199998 -> s0' 'Conclusions: 0 standing, 1 rejected'
printf '  cites: lab\nsource lab: Lab\n  firsthand\n' >> in
expect_report 0 's199999 -> lab' 'Conclusions: 1 standing, 0 rejected'

# A passage as long as a book, with 20,000 qualifiers and 2,000 quotations.
awk 'BEGIN {
  print "source book: Book\n  firsthand\n  passage:"
  for (i = 0; i < 20000; i++) printf "    | Drug d%d was {never} safe for group g%d at all.\n", i, i
  for (i = 0; i < 20000; i += 10) {
    printf "quote q%d: Drug d%d was %s ... for group g%d\n", i, i, i % 20 ? "never" : "", i
    printf "  from: book\nconclusion c%d: C\n  rests on: q%d\n", i, i
  }
}' > in
expect_report 1 'Quotations: 1000 faithful, 1000 flagged' 'Conclusions: 2000 standing'

# A quotation of 500 runs, each of which fits at any of 50,000 words.
awk 'BEGIN {
  printf "source chant: Chant\n  passage:"
  for (i = 0; i < 50000; i++) printf (i == 25000 ? " {la}" : " la")
  printf "\nquote q: la"
  for (i = 1; i < 500; i++) printf " ... la"
  print "\n  from: chant"
}' > in
expect_report 1 '[ambiguous]'

# A quotation of a whole book, with 100,000 changes of case and as many insertions. Then one with a
# million brackets that have no partner.
awk 'BEGIN {
  n = 100000
  print "source book: Book\n  passage:"
  for (i = 0; i < n; i++) printf "    | Drug d%d was {never} safe for group g%d.\n", i, i
  print "quote q:"
  for (i = 0; i < n; i++) printf "  | [d]rug d%d was never safe for [them] g%d.\n", i, i
  printf "  from: book\nquote r: [D]rug d7 was [always] safe "
  for (i = 0; i < 1000000; i++) printf "["
  print "\n  from: book"
}' > in
expect_report 1 'Quotations: 1 faithful, 1 flagged' 'Missing words: "never", "for group g7"'

# One sentence with 100,000 titles, signs and dashes, and then half a million dots before a number.
LC_ALL=C awk 'BEGIN {
  printf "source ads: Ads\n  passage: There is {no} evidence that"
  for (i = 0; i < 100000; i++) printf " \"Stop! Think?\" (Lee) .NET -$5 HER2- a%d", i
  for (i = 0; i < 500001; i++) printf " ."
  print "5 sold.\nquote q: HER2- a99999 ... 5 sold\n  from: ads\nquote r: $5 HER2\n  from: ads"
}' > in
expect_report 1 'Dropped qualifier: "no"' 'quote r is malformed' 'Quotations: 0 faithful, 1 flagged'

# 100,000 joined notebooks, each with a byte order mark and a half commented out field.
LC_ALL=C awk 'BEGIN {
  for (i = 0; i < 100000; i++) {
    printf "\357\273\277source s%d: S\n  # cites: a,\n    | b,\n    | c\n", i
  }
}' > in
expect_report 1 'line 399999: source s99999 is malformed: this line continues' 'Problems: 100000'

# A ladder of 50,000 rungs, where two groups share both premises below. Then its foot loops back.
awk 'BEGIN {
  n = 50000
  print "conclusion c: C\n  rests on: a0 + b0"
  for (i = 0; i < n; i++) {
    printf "claim a%d: A\n  rests on: a%d + b%d\n", i, i + 1, i + 1
    printf "claim b%d: B\n  rests on: b%d + a%d\n", i, i + 1, i + 1
  }
  printf "source lab: Lab\n  firsthand\nclaim a%d: A\n  rests on: lab\nclaim b%d: B\n", n, n
}' > ladder
{ cat ladder; echo '  rests on: lab'; } > in
expect_report 0 '    a50000 -> lab' '    b0 -> b1 + a1' 'Conclusions: 1 standing, 0 rejected'
{ cat ladder; echo '  rests on: lab + a0'; } > in
expect_report 1 'lacks evidence: c -> a0' 'a49999 -> b50000 -> a0' 'rests on lab + a0 [lacks a0]'

# One group of 100,000 members, each of which gets its evidence from the one before.
awk 'BEGIN {
  n = 100000
  printf "conclusion c: C\n  rests on: s0"
  for (i = 1; i < n; i++) printf " + s%d", i
  print "\nsource s0: S\n  firsthand"
  for (i = 1; i < n; i++) printf "source s%d: S\n  cites: s%d\n", i, i - 1
}' > in
expect_report 0 '    s99999 -> s99998' 'Conclusions: 1 standing, 0 rejected'

# 50,000 conclusions whose groups share a hub, which has 50,000 groups that loop back to it. Every
# other conclusion also has a loop of its own. Then the hub's last alternative gets evidence.
awk 'BEGIN {
  n = 50000
  for (i = 0; i < n; i++) {
    printf "conclusion c%d: C\n  rests on: hub + lab%s\n", i, i % 2 ? ", own" i : ""
    printf "claim own%d: O\n  rests on: c%d\nclaim p%d: P\n  rests on: hub\n", i, i, i
  }
  print "source lab: Lab\n  firsthand\nclaim hub: Hub"
  for (i = 0; i < n; i++) printf "  rests on: lab + p%d\n", i
}' > in
expect_report 1 'c49998 -> hub' 'Loop: hub -> p0 -> hub' 'Loop: c49999 -> own49999 -> c49999'
echo '  rests on: lab + lab' >> in
expect_report 0 '    hub -> lab + lab' 'Conclusions: 50000 standing, 0 rejected'
