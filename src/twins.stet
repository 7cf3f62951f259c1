// Parts that a learner may mistake for each other. They're still different parts, and this only
// serves to put them side by side in the palette.

const pairs: List<(Text, Text)> = [
  ("口", "囗"),
  ("土", "士"),
  ("日", "目"),
  ("人", "八"),
  ("力", "刀"),
  ("马", "鸟"),
  ("未", "末"),
  ("己", "已"),
  ("礻", "衤"),
]

pub spec fn are_twins(one: Text, other: Text) -> Bool {
  pairs.has((one, other)) or pairs.has((other, one))
}

pub fn twin_of(glyph: Str) -> Str? {
  claim every other: Text { (result == other) == are_twins(glyph, other) }

  for (one, other) in pairs {
    if glyph == one { return other }
    if glyph == other { return one }
  }

  none
}
