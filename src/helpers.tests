// What the tests of several modules share.
import random { Rng }
import ./span { Span }

pub fn between(start: Size, end: Size) -> Span { Span { start, end } }

pub fn pick(choices: [Text], edit rng: Rng) -> Text { choices[rng.below(choices.size)] }
