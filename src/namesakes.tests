import ./helpers { expect_lesson, expect_taught, story_after }

test "no lesson touches a name" {
  word = each("daisy", "mark", "ruby", "pip", "pat", "teddy")
  name = "{word[..1].upper_ascii()}{word[1..]}"
  story = each(
    "Mia hugged _.",
    "Mia hugged Miss _.",
    "Mia has _'s hat.",
    "Mia has a dog called _.",
    "_ and Tom hid.",
    "Mia hugged _. _ hid. _'s hat is red.",
  ).replace("_", name)
  expect_taught(["teach {each("noun", "verb", "adjective", "adverb")} {word} zap"], story, story)
}

test "a name stays beside the word that it's spelled like" {
  expect_lesson("teach noun daisy weed", "Daisy picked a daisy.", "Daisy picked a weed.")
  expect_lesson("teach noun pip weed", "Pip ate a pip.", "Pip ate a weed.")
  expect_lesson("teach noun daisy weed", "DAISY GAVE DAISY A DAISY.", "DAISY GAVE DAISY A WEED.")
  expect_taught(["teach verb mark rub"], "mark marked it.", "Mark rubbed it.")
  expect_lesson("teach noun mum dad", "Mum hugged my mum.", "Mum hugged my dad.")
}

test "it keeps its capital when it moves" {
  expect story_after(["keep noun pip", "Mia hugged Pip. Pip chased Tom.", "forwards"])
    == "Pip hugged Mia. Tom chased Pip."
}

test "any other first word is the taught one" {
  expect_lesson("teach noun slime mud", "Slime hit Tom.", "Mud hit Tom.")
  expect_lesson("teach noun cat dog", "Cats chase cats.", "Dogs chase dogs.")
}
