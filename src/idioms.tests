import ./helpers { expect_lesson, backwards, sideways, story_after }

test "a word in a set phrase is left alone" {
  story = each("Mia had a few sweets.", "The game will last.", "Mia looked after Tom.")
  expect each(sideways(story), backwards(story)) == story
}

expect sideways("Tom lost.") == "Tom won."

// Each word in a set phrase, then outside one, and what that becomes after sideways and backwards.
const uses = [
  ("Mia has a few hats", "Mia has few hats", "Mia has many hats"),
  ("Mia is a little dizzy", "Mia is a little red hen", "Mia is a big red hen"),
  ("Mia hid a little bit", "Mia hid a little box", "Mia hid a big box"),
  ("Mia had better hide", "Mia had better hats", "Mia had worse hats"),
  ("Games don't last", "Mia hid last", "Mia hid first"),
  ("It has to last", "Mia hid the last hat", "Mia hid the first hat"),
  ("Mia hid last night", "Mia hid on the last night", "Mia hid on the first day"),
  ("Last week Mia hid", "Mia hid in the last week", "Mia hid in the first week"),
  ("Mia is looking after Tom", "Mia is hiding after Tom", "Mia is hiding before Tom"),
  ("Mia chased after Tom", "Mia sang after Tom", "Mia sang before Tom"),
  ("It is going to rain", "Mia is going to school", "Mia is coming to school"),
]

// It goes backwards as well as sideways, since a set phrase may have a word that either turns.
fn expect_turn_with_time(typed: Str, turned: Str) {
  for frame in ["_.", "Zoe said \"_\"."] {
    line = frame.replace("_", typed)
    expect story_after([line, "sideways", "backwards"]) == frame.replace("_", turned)
    expect story_after(["sideways", "backwards", line, "home"]) == frame.replace("_", turned)
  }
}

test "a word turns outside its set phrase, and not inside it" {
  (in_phrase, outside, turned) = each(uses)
  expect_turn_with_time(in_phrase, in_phrase)
  expect_turn_with_time(outside, turned)
}

test "whoever loses a game wins it, and whoever loses a thing finds it" {
  (lose, win, find) = each(
    ("lost", "won", "found"),
    ("loses", "wins", "finds"),
    ("has lost", "has won", "has found"),
    ("didn't lose", "didn't win", "didn't find"),
  )

  for rest in ["", " again", " at tag", " the race", " two games", " this time"] {
    expect_turn_with_time("Tom {lose}{rest}", "Tom {win}{rest}")
  }

  for rest in [" a hat", " Mia", " his way", " it"] {
    expect_turn_with_time("Tom {lose}{rest}", "Tom {find}{rest}")
  }
}

test "a thing that was lost is found, wherever it stands" {
  typed = each(
    "Zoe saw the hat that Tom lost",
    "The hat she lost is red",
    "Tom lost count",
    "Zoe knows what Tom lost",
  )
  expect_turn_with_time(typed, typed.replace("lost", "found"))
}

expect backwards("Mia hopped to last place.") == "Mia hopped to first place."

test "a noun in front of the doer isn't what was lost, if nothing else is said of it" {
  typed = each("At the park Mia lost", "Which team lost", "My dog Rex lost", "Mia told us she lost")
  expect_turn_with_time(typed, typed.replace("lost", "won"))
}

test "neither word turns in inside out, upside down, line up and the like" {
  story = "The world turned inside out. We lined up. Ben is calming down. Tom cheered Mia up."
  expect sideways(story) == story
  expect sideways("I hung upside down on the high bar. Zoe tripped over. The puppy grew up.")
    == "I hung upside down on the low bar. Zoe tripped over. The puppy grew up."
  expect sideways("Ava climbed up the slide. Max stayed inside.")
    == "Ava climbed down the slide. Max stayed outside."
}

// The forms of each verb, and its other word.
const fixed_verbs = [
  ("line lines lined lined lining", "up"),
  ("grow grows grew grown growing", "up"),
  ("shut shuts shut shut shutting", "up"),
  ("cheer cheers cheered cheered cheering", "up"),
  ("trip trips tripped tripped tripping", "up"),
  ("trip trips tripped tripped tripping", "over"),
  ("calm calms calmed calmed calming", "down"),
  ("slow slows slowed slowed slowing", "down"),
  ("knock knocks knocked knocked knocking", "down"),
]

// Each with the place of its form among those.
const verb_frames = [
  ("We _", 0),
  ("Please _", 0),
  ("Mia wanted to _", 0),
  ("Dad made her _", 0),
  ("The children _", 0),
  ("Mia _", 1),
  ("The dog _", 1),
  ("Mia _", 2),
  ("Mia has _", 3),
  ("Mia is _", 4),
]

test "these verbs have no opposite in any form, with any object or none" {
  (forms, particle) = each(fixed_verbs)
  rests = ["_", "_ again", "_ the toys", "right _"]
    + [
      "Tom",
      "her",
      "them all",
      "one of the toys",
      "those",
      "the tower of bricks",
      "the boy in the hat",
      "Ben and Zoe",
    ].map(object => "{object} _")
  for (frame, form) in verb_frames {
    for rest in rests {
      typed = frame.replace("_", "{forms.words().list()[form]} {rest.replace("_", particle)}")
      expect_turn_with_time(typed, typed)
    }
  }

  passive = "Tom was {forms.words().list()[3]} {particle} by Mia"
  expect_turn_with_time(passive, passive)
}

test "the same words turn where they aren't those phrases, and so do the words between them" {
  (typed, turned) = each(
    ("Mia knocked the big tower down", "Mia knocked the small tower down"),
    ("Mia wore an inside out hat inside", "Mia wore an inside out hat outside"),
    ("Mia hid inside out of the rain", "Mia hid outside out of the rain"),
    ("Mia hopped down upside down", "Mia hopped up upside down"),
    ("A grown up cheered", "A grown up booed"),
    ("Mia cheered at the boy up the tree", "Mia booed at the boy down the tree"),
    ("Mia shut the gate down the road", "Mia opened the gate up the road"),
    ("Mia drew a line up the wall", "Mia drew a line down the wall"),
    ("Mia drew lines up the wall", "Mia drew lines down the wall"),
    ("We had a trip over the bridge", "We had a trip under the bridge"),
    ("We had a slow ride down the road", "We had a fast ride up the road"),
    ("Mia was very slow down the slide", "Mia was very fast up the slide"),
  )
  expect_turn_with_time(typed, turned)
}

test "no lesson touches a set phrase or a game" {
  (word, typed) = each(
    ("few", "Tom had a few hats."),
    ("bit", "Tom was a little bit red."),
    ("lot", "Tom had lots of hats and a lot of cake."),
    ("night", "Tom hid last night."),
    ("better", "Tom had better hop."),
    ("chase", "Tom chased after Zoe."),
    ("out", "It turned inside out."),
    ("upside", "Tom hung upside down."),
    ("other", "They hugged each other."),
    ("front", "Tom hid in front of Zoe."),
    ("next", "Tom hid next to Zoe."),
    ("time", "Once upon a time there was a dog."),
    ("hide", "We played hide and seek."),
    ("seek", "We played hide and seek."),
    ("leader", "We played follow the leader."),
    ("climb", "Tom saw the red climbing frame."),
  )
  expect_lesson("teach {each("noun", "verb", "adjective", "adverb")} {word} zap", typed, typed)
}

test "the same words turn anywhere else" {
  expect_lesson("teach verb look zap", "Tom looked at Zoe.", "Tom zapped at Zoe.")
  expect_lesson("teach noun leader zap", "We saw the leader.", "We saw the zap.")
  expect_lesson("teach verb climb zap", "Tom is climbing trees.", "Tom is zapping trees.")
}
