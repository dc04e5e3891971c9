import ./helpers { sideways }

test "a word with no opposite in the way that it's used is left alone" {
  story = each(
    "We had fun.",
    "I feel like a bird.",
    "Tom said sorry.",
    "Tom turned left.",
    "We cross the road.",
    "We played catch.",
  )
  expect sideways(story) == story
}

test "the same words turn where they're used as their opposites are" {
  expect sideways("It was fun. Tom left. The dogs like Mia.")
    == "It was boring. Tom entered. The dogs dislike Mia."
  expect sideways("Ben got cross. Zoe was sorry. We played a fun game.")
    == "Ben got calm. Zoe was glad. We played a boring game."
}

test "a verb that's spelled like a quality turns into a verb" {
  expect sideways("Zoe has shut the gate.") == "Zoe has opened the gate."
  expect sideways("The dog has scared Mia.") == "The dog has comforted Mia."
}
