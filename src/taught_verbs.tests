import ./helpers { story_after, expect_taught }
import ./verbs

test "a taught verb turns in each form, and a shout keeps its capitals" {
  expect_taught(
    ["teach verb tickle scratch", "teach verb sing hum"],
    "Mia tickled Tom. Ben scratches the dog. Zoe is tickling Ava. Lily TICKLED Ben. Ava sang. Tom has hummed.",
    "Mia scratched Tom. Ben tickles the dog. Zoe is scratching Ava. Lily SCRATCHED Ben. Ava hummed. Tom has sung.",
  )
}

const frames: List<(Text, verbs.Form)> = [
  ("We _ the dog.", :base),
  ("The dogs _ Mia.", :base),
  ("We don't _ the dog.", :base),
  ("Did Tom _ the dog?", :base),
  ("Tom wants to _ it.", :base),
  ("We made Tom _ the dog.", :base),
  (`"Please _ me!" said Mia.`, :base),
  ("The cat _ Tom.", :third_person),
  ("Tom jumps and _ the dog.", :third_person),
  ("We saw the cat that _ Tom.", :past),
  (`Mia said, "I _ it."`, :past),
  ("Zoe has _ Tom.", :participle),
  ("Tom was _ by Zoe.", :participle),
  ("Tom got _ by Zoe.", :participle),
  ("I am _ Tom.", :ing),
]

// In the order of verbs.Form.
const spellings: List<Text> = [
  "bite bites bit bitten biting",
  "tickle tickles tickled tickled tickling",
  "zap zaps zapped zapped zapping",
  "unzip unzips unzipped unzipped unzipping",
  "squat squats squatted squatted squatting",
  "tiptoe tiptoes tiptoed tiptoed tiptoeing",
  "tally tallies tallied tallied tallying",
  "shred shreds shredded shredded shredding",
  "water waters watered watered watering",
]

test "any verb turns into any other, in the same form" {
  one = each(spellings).words().list()
  other = each(spellings).words().list()
  if one == other { return }
  for (frame, form) in frames {
    expect_taught(
      ["teach verb {one[0]} {other[0]}"],
      frame.replace("_", one[Int(form)]),
      frame.replace("_", other[Int(form)]),
    )
  }
}

test "a new verb is read like any other, under every swing" {
  swings: List<Str> = [each("forwards", "backwards"), each("story", "sideways")]
  known = "tickle tickles tickled tickled tickling".words().list()
  new = "glomp glomps glomped glomped glomping".words().list()
  for (frame, form) in frames {
    (word, new_word) = (known[Int(form)], new[Int(form)])
    expect story_after(["keep verb glomp", frame.replace("_", new_word)] + swings)
      == story_after([frame.replace("_", word)] + swings)
        .replace("tickles", "glomps")
        .replace("tickled", "glomped")
        .replace("tickling", "glomping")
        .replace("tickle", "glomp")
  }
}

test "a taught verb stays where it's a noun" {
  story = each(
    "Max had a _.",
    "Tom asked for _s.",
    "We played _.",
    "Mia saw a red _.",
    "The school _ was red.",
  ).replace("_", each("tickle", "zap"))
  expect_taught(["teach verb tickle zap"], story, story)
}

test "a lesson overrules only its own words" {
  story = "Mia took a photo. Max gave the kite to Ava."
  expect_taught(["keep verb take"], story, "Mia took a photo. Max took the kite from Ava.")
}

test "to, from and at change only when the verb turns into its usual opposite" {
  (lesson, typed, turned) = each(
    ("keep verb take", "Mia took a photo from the bag.", "Mia took a photo from the bag."),
    ("teach verb throw kick", "Tom threw the ball to Ben.", "Tom kicked the ball to Ben."),
    ("teach verb throw kick", "Tom kicked the ball at Ben.", "Tom threw the ball at Ben."),
    ("teach verb throw kick", "Tom caught the ball from Ben.", "Tom threw the ball to Ben."),
    ("teach verb catch throw", "Tom threw the ball at Ben.", "Tom caught the ball from Ben."),
    ("teach verb give sell", "Tom gave it away to Ben.", "Tom sold it away to Ben."),
    ("keep verb lose", "Mia lost to Tom.", "Mia lost to Tom."),
    ("teach verb lose wave", "Mia lost to Tom.", "Mia waved to Tom."),
    (
      "teach verb lose win",
      "Mia lost to Tom. Zoe lost a hat.",
      "Mia won against Tom. Zoe won a hat.",
    ),
  )
  expect_taught([lesson], typed, turned)
}

test "a lesson doesn't touch a pair that turns as a whole, or a use that's left alone" {
  (verb, typed, turned) = each(
    ("take", "Zoe took off her hat.", "Zoe put on her hat."),
    ("pick", "Zoe picked the hat up.", "Zoe put the hat down."),
    ("wake", "Zoe woke Tom up.", "Zoe woke Tom up."),
    ("line", "We lined up.", "We lined up."),
    ("give", "Mia gave Tom a hug.", "Mia gave Tom a hug."),
    ("take", "Dad took me home.", "Dad took me home."),
    ("take", "Dad took a dog to school.", "Dad took a dog to school."),
    ("leave", "Zoe left Tom.", "Zoe left Tom."),
    ("go", "It is going to rain.", "It is going to rain."),
    ("look", "Mia looked after Tom.", "Mia looked after Tom."),
  )
  expect_taught([each("keep verb {verb}", "teach verb {verb} zap")], typed, turned)
}

test "a verb and a direction turn separately" {
  expect_taught(
    ["teach verb climb roll"],
    "Mia climbed up the slide.",
    "Mia rolled down the slide.",
  )
}
