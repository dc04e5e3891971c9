import ./helpers { expect_taught, expect_lesson, story_after }

test "a lesson overrules only its own words, and a and an are mended" {
  expect_taught(
    ["teach adjective old new", "teach adjective purple orange", "teach adverb wildly calmly"],
    "An old gate creaked. A young duck chased a purple owl. Tom hopped wildly. Ben ate an orange.",
    "A new gate creaked. An old duck chased an orange owl. Tom hopped calmly. Ben ate an orange.",
  )
  expect_lesson("keep adjective big", "A big dog saw a small cat.", "A big dog saw a big cat.")
  expect_lesson("keep adverb slowly", "Tom hopped slowly.", "Tom hopped slowly.")
}

test "an adjective turns wherever it is one, whatever the program took it for" {
  word = each("purple", "big", "fast", "sparkly", "fuzzy", "spotted", "frozen", "giant", "toy")
  frames = [
    "We saw the _ hat.",
    "We saw the red _ hat.",
    "We saw the _ red hat.",
    "Tom has her _ hats.",
    "It was _.",
    "The dogs are very _.",
    "Tom doesn't look _.",
  ]
  for frame in frames {
    expect_lesson(
      "teach adjective {word} dusty",
      frame.replace("_", word),
      frame.replace("_", "dusty"),
    )
    expect_lesson(
      "teach adjective {word} dusty",
      frame.replace("_", "dusty"),
      frame.replace("_", word),
    )
  }
}

test "a new adjective is read like any other, under every swing" {
  word = each("sparkly", "fuzzy", "spotted", "ruby")
  story = each(
    "A _ dragon pushed the wizard. It fell on him.",
    "The very _ dogs chase a big, _ cat.",
    "Mia hugged a dog and was _.",
    "Tom has a _ ball. Mia kicked it. It hit her.",
  )
  swings: List<Str> = [each("forwards", "backwards"), each("story", "backwards")]
  expect story_after(["keep adjective {word}", story.replace("_", word)] + swings)
    == story_after([story.replace("_", "cute")] + swings).replace("cute", word)
}

test "an adjective's lesson doesn't touch a noun, a verb, an adverb or a name" {
  (word, typed, turned) = each(
    ("orange", "Ben ate a red orange and a pear.", "Ben ate a red orange and a pear."),
    ("orange", "Zoe ate her orange.", "Zoe ate her orange."),
    ("toy", "Mia has a toy.", "Mia has a toy."),
    ("giant", "The giant hid.", "The dwarf hid."),
    ("open", "We will open the gate.", "We will close the gate."),
    ("spotted", "Tom spotted a dog.", "Tom spotted a dog."),
    ("round", "The boys round the corner.", "The boys round the corner."),
    ("fast", "Tom hopped very fast.", "Tom hopped very slow."),
    ("green", "Mia saw Miss Green.", "Mia saw Miss Green."),
    ("near", "Tom was near the gate.", "Tom was near the gate."),
    ("few", "Tom had a few hats.", "Tom had a few hats."),
  )
  expect_lesson("teach adjective {word} dusty", typed, turned)
}

expect story_after(["teach adjective near far", "The park was near. The zoo is far.", "sideways"])
  == "The park was far. The zoo is near."

test "an adverb turns wherever it is one" {
  word = each("wildly", "slowly", "aloud", "fast", "early", "here", "up", "out")
  for frame in ["Tom hopped _.", "Tom hopped _ and sang.", "Did the dog hop _?", "We will hop _!"] {
    expect_lesson(
      "teach adverb {word} calmly",
      frame.replace("_", word),
      frame.replace("_", "calmly"),
    )
    expect_lesson(
      "teach adverb {word} calmly",
      frame.replace("_", "calmly"),
      frame.replace("_", word),
    )
  }
}

test "a new adverb is read like any other" {
  expect story_after(["keep adverb aloud", "The dogs aloud greeted Mia.", "forwards"])
    == "Mia aloud greeted the dogs."
}

test "an adverb's lesson doesn't touch an adjective, a preposition or a pair that turns as a whole" {
  (word, typed, turned) = each(
    ("fast", "A fast dog was fast.", "A slow dog was slow."),
    ("hard", "Tom made it hard.", "Tom made it soft."),
    ("up", "Tom climbed up the slide.", "Tom climbed down the slide."),
    ("up", "Tom woke up.", "Tom fell asleep."),
    ("up", "We lined up.", "We lined up."),
    ("out", "Tom hopped out of the box.", "Tom hopped out of the box."),
    ("home", "Tom hid at home.", "Tom hid at home."),
  )
  expect_lesson("teach adverb {word} calmly", typed, turned)
}

test "an adverb that opens a sentence turns, and still stays between its sentences" {
  lines: List<Str> = ["teach adverb soon eventually", "Mia hid. Soon Tom sang.", "sideways"]
  expect story_after(lines) == "Mia hid. Eventually Tom sang."
  expect story_after(lines + ["backwards"]) == "Tom sang. Eventually Mia hid."
}

test "overruled opposites still tell two characters apart" {
  story = "A big dog chased the small dog."
  expect story_after(["keep adjective big", "keep adjective small", story, "forwards"])
    == "The small dog chased a big dog."
}
