import ./helpers { expect_lesson, story_after }

// One, many, and the owner of each.
const spellings: List<Text> = [
  "cat cats cat's cats'",
  "mouse mice mouse's mice's",
  "friend friends friend's friends'",
  "child children child's children's",
  "zombie zombies zombie's zombies'",
  "gully gullies gully's gullies'",
  "kiwi kiwis kiwi's kiwis'",
  "tickle tickles tickle's tickles'",
]

const frames: List<(Text, Int)> = [
  ("The _ chases me.", 0),
  ("Mia saw a red _.", 0),
  ("The _ chase me.", 1),
  ("Mia has three _.", 1),
  ("Mia saw the _ hat.", 2),
  ("The hat is the _.", 2),
  ("The _ hats are red.", 3),
]

test "any noun turns into any other, with its plural and its 's" {
  one = each(spellings).words().list()
  other = each(spellings).words().list()
  if one == other { return }
  for (frame, form) in frames {
    lesson = "teach noun {one[0]} {other[0]}"
    expect_lesson(lesson, frame.replace("_", one[form]), frame.replace("_", other[form]))
  }
}

test "a shout keeps its capitals, and a and an are mended" {
  expect_lesson("teach noun cat owl", "A cat saw the CATS.", "An owl saw the OWLS.")
  expect_lesson("teach noun cat owl", "AN OWL SAW ME!", "A CAT SAW ME!")
}

test "a lesson overrules only its own nouns" {
  expect_lesson("keep noun friend", "My friends saw the enemies.", "My friends saw the friends.")
}

test "the words around a sheep say whether it's one or many" {
  (typed, turned) = each(
    ("A sheep hid.", "A cat hid."),
    ("The sheep is red.", "The cat is red."),
    ("The sheep are red.", "The cats are red."),
    ("Three red sheep hid.", "Three red cats hid."),
    ("Mia has lots of sheep.", "Mia has lots of cats."),
    ("Mia has sheep.", "Mia has cats."),
    ("Mia has a sheep dog.", "Mia has a cat dog."),
    ("The cats are red.", "The sheep are red."),
  )
  expect_lesson("teach noun sheep cat", typed, turned)
}

test "a new noun that's spelled like a plural is one" {
  expect_lesson("teach noun trousers shorts", "The trousers are red.", "The shorts are red.")
}

test "a new noun is read like any other, under every swing" {
  (word, plural) =
    each(("zombie", "zombies"), ("pudding", "puddings"), ("kiwi", "kiwis"), ("gully", "gullies"))
  story = each(
    "A _ pushed the wizard. It fell on him.",
    "The # chase a big _.",
    "The _ chase Mia.",
    "Mia saw the toy #.",
    "Mia threw # to Tom and hid.",
  )
  swings: List<Str> = [each("forwards", "backwards"), each("story", "sideways")]
  expect story_after(["keep noun {word}", story.replace("_", word).replace("#", plural)] + swings)
    == story_after([story.replace("_", "kite").replace("#", "kites")] + swings)
      .replace("kites", plural)
      .replace("kite", word)
      .replace("Kites", "{plural[..1].upper_ascii()}{plural[1..]}")
}

test "a word of another kind turns where it's a noun" {
  (word, typed, turned) = each(
    ("orange", "A big orange hit an orange kite.", "A small hat hit an orange kite."),
    ("orange", "Mia ate two oranges.", "Mia ate two hats."),
    ("swing", "Tom has slides and swings.", "Tom has slides and hats."),
    ("run", "Did the dog run for a run?", "Did the dog walk for a hat?"),
  )
  expect_lesson("teach noun {word} hat", typed, turned)
}

test "home is a noun only after a preposition" {
  expect_lesson(
    "teach noun home school",
    "Tom hopped home and hid at home.",
    "Tom hopped home and hid at school.",
  )
}

test "a noun's lesson doesn't touch a verb" {
  story = each(
    "Tom _s.",
    "We _ in the park.",
    "Tom will _.",
    "Tom didn't _.",
    "Can Tom _?",
    "Tom wants to _.",
    "The boys _ the flowers.",
    "The boy _s the flowers.",
    "Tom hops and _s the flowers.",
  )
  word = each("water", "drum", "swing")
  expect_lesson("teach noun {word} hat", story.replace("_", word), story.replace("_", word))
}

test "a verb that's taught as a noun still has a doer and a receiver" {
  expect story_after(["teach noun zap hat", "The dog zaps Mia. We will zap Tom.", "forwards"])
    == "Mia zaps the dog. Tom will zap us."
}
