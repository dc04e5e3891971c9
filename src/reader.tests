import ./helpers { backwards, forwards, sideways, story_after }

test "doer and receiver change places" {
  expect forwards("The big dog chased Mia.") == "Mia chased the big dog."
  expect forwards("mia sat on an old swing") == "An old swing sat on Mia."
  expect forwards("One day Mia wanted to hug Tom's cat.") == "One day Tom's cat wanted to hug Mia."
  expect forwards("Mia, Tom and Zoe were taller than me.") == "I was taller than Mia, Tom and Zoe."
  expect forwards("MIA PUSHED THE DOG!") == "THE DOG PUSHED MIA!"
}

test "whoever is given something is the receiver" {
  expect forwards("Mia gave Tom an apple.") == "Tom gave Mia an apple."
  expect forwards("Mia threw the ball back to Tom.") == "Tom threw the ball back to Mia."
}

test "a sentence with no receiver keeps its doer" {
  story = each(
    "Mia ran all day.",
    "Mia was a pirate.",
    "Mia slept after lunch.",
    "Tea is fizzy.",
    "Oh no!",
  )
  expect forwards(story) == story
}

test "the verb agrees with its new doer" {
  expect forwards("The dogs chase Mia.") == "Mia chases the dogs."
  expect forwards("Mia carries three sheep.") == "Three sheep carry Mia."
  expect forwards("Mia doesn't like lots of bees.") == "Lots of bees don't like Mia."
  expect forwards("I'm not chasing the children.") == "The children are not chasing me."
  expect forwards("Mia can't glomp me.") == "I can't glomp Mia."
  expect forwards("The zorble glomps us.") == "We glomp the zorble."
}

test "the verb that a helper helps keeps its form" {
  expect story_after(["Mia had thrown a ball. Tom will not sit.", "sideways"])
    == "Mia had caught a ball. Tom will not stand."
}

test "a doer can come after its verb" {
  expect forwards("Does the dog like cats?") == "Do cats like the dog?"
  expect forwards("Why did Mia push me?") == "Why did I push Mia?"
  expect forwards(`"I like you," said Mia to Tom.`) == `"I like you," said Tom to Mia.`
  expect forwards("Don't push me!") == "Don't push me!"
}

test "a noun stays with the clause that describes it" {
  expect forwards("Mia found boxes that were empty.") == "Mia found boxes that were empty."
  expect forwards("Mia sees dogs that chase Tom.") == "Tom sees dogs that chase Mia."
}

test "a doer whose spelling doesn't give its number keeps the writer's verb" {
  expect sideways("The sheep are big.") == "The sheep are small."
  expect sideways("The news is good.") == "The news is bad."
  expect forwards("Mia likes the snowmen.") == "The snowmen like Mia."
}

const plurals_without_s = ["sheep", "fish", "deer", "police", "firemen", "family", "team", "cacti"]
const singulars_like_them = ["sheep", "fish", "family", "team", "news", "lens", "gas", "omen"]

// Each with its verb for one doer and for many.
const agreeing_frames = [
  ("The _ # here.", "is", "are"),
  ("The _ # not here.", "was", "were"),
  ("Mia's _ # Tom.", "chases", "chase"),
  ("The _ always # Tom.", "chases", "chase"),
  ("The _ of the park # fun.", "has", "have"),
  ("Why # the _ hide?", "doesn't", "don't"),
  ("Zoe knows that the _ # here.", "is", "are"),
]

test "a verb that agrees as it was typed still does when its doer hasn't moved" {
  (frame, one, many) = each(agreeing_frames)
  for (nouns, verb) in [(plurals_without_s[..], many), (singulars_like_them[..], one)] {
    for noun in nouns {
      typed = frame.replace("_", noun).replace("#", verb)
      expect backwards(typed) == typed
    }
  }
}

test "what the writer has told of a number holds when the character moves" {
  noun = each("sheep", "fish", "deer", "cacti")
  expect forwards("The {noun} are here. Tom feeds the {noun}.")
    == "The {noun} are here. The {noun} feed Tom."
  expect backwards("The {noun} is here. The {noun} are here.")
    == "The {noun} are here. The {noun} is here."
  expect backwards("The {noun} are here. They hid.") == "The {noun} hid. They are here."
}

test "so does a word in front that means more than one" {
  many = each("some", "these", "those", "many", "lots of", "a few")
  expect forwards("Mia sees {many} sheep.").lower_ascii() == "{many} sheep see mia."
}

test "a verb that can't be right is still mended" {
  expect backwards("The dogs was here. The boy don't hide.")
    == "The boy doesn't hide. The dogs were here."
}

test "a doer is found when another word runs into it" {
  expect forwards("Tom'll chase Mia.") == "Mia will chase Tom."
  expect forwards("Mia's chasing Tom.") == "Tom is chasing Mia."
  expect forwards("On Monday Mia pushed Tom.") == "On Monday Tom pushed Mia."
}

test "a contraction turns as its long form does, after any doer" {
  doer = each("She", "Mia", "Miss Green", "The dog", "Tom's big dog", "Zoe hid and Mia")
  (short, long) = each(
    ("'ll push Tom", " will push Tom"),
    ("’ll push Tom", " will push Tom"),
    ("'d love Tom", " would love Tom"),
    ("'d lost Tom", " had lost Tom"),
    ("'s pushing Tom", " is pushing Tom"),
    ("'s not pushing the cats", " is not pushing the cats"),
    ("'s got a hat", " has got a hat"),
    ("'s lost her hat", " has lost her hat"),
    ("'s just lost her hat", " has just lost her hat"),
    ("'s been pushing Tom", " has been pushing Tom"),
    ("'s fallen over", " has fallen over"),
    ("'s got to go", " has got to go"),
    ("'s happy", " is happy"),
    ("'s very tall", " is very tall"),
    ("'s a good friend", " is a good friend"),
  )

  swing = each("forwards", "sideways")
  expect story_after(["{doer}{short}.", swing]) == story_after(["{doer}{long}.", swing])
}

test "an owner's s isn't written out" {
  story = each(
    "Mia's skipping rope is here.",
    "Mia's red hat is here.",
    "Mia's very own hat is here.",
    "Mia's painting is here.",
    "Tom hid at Mia's the next week.",
    "Zoe hid in Mia's orange.",
    "Let's hide Tom.",
  )
  expect backwards(story) == story
}

test "a name that sets the scene isn't part of the doer" {
  scene =
    each("On Monday", "On Mondays", "At Christmas", "In June", "In New York", "With Aunt Sally")
  doer = each("Mia", "Zork", "Miss Green", "Aunt Jo")
  expect forwards("{scene} {doer} pushed Tom.") == "{scene} Tom pushed {doer}."
}

expect forwards("After Tom Smith pushed Mia, Zoe hid.") == "After Mia pushed Tom Smith, Zoe hid."
expect forwards("On Sunday Big Ben fell on Tom.") == "On Sunday Tom fell on Big Ben."
