import ./helpers { backwards, sideways, story_after }

test "a word in a set phrase is left alone" {
  story = each("Mia had a few sweets.", "The game will last.", "Mia looked after Tom.")
  expect each(sideways(story), backwards(story)) == story
}

expect sideways("Tom lost.") == "Tom won."

// Each word in a set phrase, then outside one, and what that becomes after sideways and backwards.
const uses = [
  ("Mia has a few hats", "Mia has few hats", "Mia has many hats"),
  ("Mia is a little dizzy", "Mia is a little red hen", "Mia is a big red hen"),
  ("Mia hid a little bit", "Mia hid a little box", "Mia hid a big box"),
  ("Mia had better hide", "Mia had better hats", "Mia had worse hats"),
  ("Games don't last", "Mia hid last", "Mia hid first"),
  ("It has to last", "Mia hid the last hat", "Mia hid the first hat"),
  ("Mia hid last night", "Mia hid on the last night", "Mia hid on the first day"),
  ("Last week Mia hid", "Mia hid in the last week", "Mia hid in the first week"),
  ("Mia is looking after Tom", "Mia is hiding after Tom", "Mia is hiding before Tom"),
  ("Mia chased after Tom", "Mia sang after Tom", "Mia sang before Tom"),
  ("It is going to rain", "Mia is going to school", "Mia is coming to school"),
]

fn expect_turn(typed: Str, turned: Str) {
  for frame in ["_.", "Zoe said \"_\"."] {
    line = frame.replace("_", typed)
    expect story_after([line, "sideways", "backwards"]) == frame.replace("_", turned)
    expect story_after(["sideways", "backwards", line, "home"]) == frame.replace("_", turned)
  }
}

test "a word turns outside its set phrase, and not inside it" {
  (in_phrase, outside, turned) = each(uses)
  expect_turn(in_phrase, in_phrase)
  expect_turn(outside, turned)
}

test "whoever loses a game wins it, and whoever loses a thing finds it" {
  (lose, win, find) = each(
    ("lost", "won", "found"),
    ("loses", "wins", "finds"),
    ("has lost", "has won", "has found"),
    ("didn't lose", "didn't win", "didn't find"),
  )

  for rest in ["", " again", " at tag", " the race", " two games", " this time"] {
    expect_turn("Tom {lose}{rest}", "Tom {win}{rest}")
  }

  for rest in [" a hat", " Mia", " his way", " it"] {
    expect_turn("Tom {lose}{rest}", "Tom {find}{rest}")
  }
}

test "a thing that was lost is found, wherever it stands" {
  typed = each(
    "Zoe saw the hat that Tom lost",
    "The hat she lost is red",
    "Tom lost count",
    "Zoe knows what Tom lost",
  )
  expect_turn(typed, typed.replace("lost", "found"))
}

expect backwards("Mia hopped to last place.") == "Mia hopped to first place."

test "a noun in front of the doer isn't what was lost, if nothing else is said of it" {
  typed = each("At the park Mia lost", "Which team lost", "My dog Rex lost", "Mia told us she lost")
  expect_turn(typed, typed.replace("lost", "won"))
}

test "neither word turns in inside out, upside down, line up and the like" {
  story = "The world turned inside out. We lined up. Ben is calming down. Tom cheered Mia up."
  expect sideways(story) == story
  expect sideways("I hung upside down on the high bar. Zoe tripped over. The puppy grew up.")
    == "I hung upside down on the low bar. Zoe tripped over. The puppy grew up."
  expect sideways("Ava climbed up the slide. Max stayed inside.")
    == "Ava climbed down the slide. Max stayed outside."
}
