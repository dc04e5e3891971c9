import ./helpers { backwards, sideways }

test "a word in a set phrase is left alone" {
  story = each("Mia had a few sweets.", "The game will last.", "Mia looked after Tom.")
  expect each(sideways(story), backwards(story)) == story
}

expect sideways("Tom lost.") == "Tom won."
