STANDS: conclusion safe (line 24): Compound X deserves a safety trial.
  It reaches firsthand evidence: safe -> tolerated -> liver -> trial
  Trace:
    rests on claim tolerated (line 21): The animals tolerated compound X.
      rests on quote liver (line 18) [faithful]: The liver was never harmed … the animals survived.
        is from source trial (line 3) [firsthand]: Lee and Okafor, "Compound X in rodent models" (2019)
    rests on source blog (line 9): "The cure they won't tell you about", Wellness Daily
      cites source wire (line 12): Newswire item, 3 March 2020
        cites source blog (line 9) [loops back]: "The cure they won't tell you about", Wellness Daily

STANDS: conclusion effective (line 27): Compound X shrinks tumors.
  It reaches firsthand evidence: effective -> shrank -> trial
  Warning: every way to its evidence goes through a flagged quotation.
  Trace:
    rests on quote shrank (line 15) [flagged]: It shrank tumors ... at every dose.
      is from source trial (line 3) [firsthand]: Lee and Okafor, "Compound X in rodent models" (2019)

REJECTED: conclusion cure (line 30): Compound X cures cancer in people.
  Its support is circular, and reaches no firsthand evidence.
  Way in: cure -> blog
  Loop: blog -> wire -> blog
  Trace:
    rests on source blog (line 9) [traced above]: "The cure they won't tell you about", Wellness Daily
    rests on interview [bad reference at line 31]

FLAGGED: quote shrank (line 15): It shrank tumors ... at every dose.
  It drops a qualifier from the passage of trial.
    Statement: "It shrank tumors, though only in mice, at every dose"
      Dropped qualifier: "only in mice"
      Missing words: "though only in mice"

PROBLEM: line 31: conclusion cure has an unknown reference: no entry is named interview

Conclusions: 2 standing, 1 rejected
Quotations: 1 faithful, 1 flagged, 0 unchecked
Problems: 1
