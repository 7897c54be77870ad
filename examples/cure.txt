source trial: Lee and Okafor (2019)
  firsthand
  passage: Compound X shrank tumors, though {only in mice},
    | at every dose.

source blog: Wellness Daily
  cites: wire

source wire: Newswire item
  cites: blog

quote shrank: Compound X shrank tumors ... at every dose.
  from: trial

conclusion cure: Compound X cures cancer.
  rests on: blog
