# Does compound X treat cancer?

source trial: Lee and Okafor, "Compound X in rodent models" (2019)
  firsthand
  passage: We gave compound X for six weeks. It shrank tumors, though
    | {only in mice}, at every dose. [[The liver was {never} harmed]],
    | and all of the animals survived.

source blog: "The cure they won't tell you about", Wellness Daily
  cites: wire

source wire: Newswire item, 3 March 2020
  cites: blog

quote shrank: It shrank tumors ... at every dose.
  from: trial

quote liver: The liver was never harmed … the animals survived.
  from: trial

claim tolerated: The animals tolerated compound X.
  rests on: liver

conclusion safe: Compound X deserves a safety trial.
  rests on: tolerated, blog

conclusion effective: Compound X shrinks tumors.
  rests on: shrank

conclusion cure: Compound X cures cancer in people.
  rests on: blog, interview
