import ./helpers { backwards, forwards, sideways, story_after }

test "qualities flip, and a or an follows them" {
  expect sideways("A young owl sat on an enormous egg.") == "An old owl stood on a tiny egg."
  expect sideways(`"Hello, BIG friend!" Mia said.`) == `"Goodbye, SMALL enemy!" Mia said.`
}

test "a verb's opposite is in the same form" {
  expect sideways("Mia threw it. Tom is laughing. Zoe loves it.")
    == "Mia caught it. Tom is crying. Zoe hates it."
}

test "a word with no known opposite is left alone" {
  story = each("Mia got an A in art.", "Mia quizs Tom.", "Mia glass.")
  expect sideways(story) == story
  expect sideways("The purple zorble glomped (twice).") == "The purple zorble glomped (twice)."
}

test "the writer's own words come back, and not others that mean the same" {
  expect story_after(["a  little,large egg", "sideways"]) == "A big, small egg."
  expect story_after(["a  little,large egg", "sideways", "sideways"]) == "a  little,large egg"
}

test "a character is introduced wherever they're first met" {
  expect backwards("Mia saw an owl. The owl flew.") == "An owl flew. Mia saw the owl."
  expect backwards("Three dogs barked. The dogs ran.") == "Some dogs ran. The three dogs barked."
  expect backwards("The sun shone. Mia saw the sun.") == "Mia saw the sun. The sun shone."
}

test "qualities tell two of a kind apart" {
  expect backwards("A red ball hit a blue ball. The red ball popped. The green ball rolled.")
    == "The green ball rolled. A red ball popped. The red ball hit a blue ball."
}

test "a sentence that lands in front takes over the introduction" {
  expect story_after(["A dog barked.", "backwards", "The dog yawned.", "home"])
    == "A dog yawned. The dog barked."
}

test "a quality that's repeated upside down comes home as the writer first put it" {
  expect story_after(["A large dog barked.", "sideways", "The small dog won.", "home"])
    == "A large dog barked. The large dog lost."
}

test "a pronoun takes the case of its new place" {
  expect forwards("I pushed her.") == "She pushed me."
  expect forwards("Mia met Tom. She hugged him.") == "Tom met Mia. He hugged her."
  expect forwards("The dog chased me and Tom.") == "Tom and I chased the dog."
  expect forwards("Mia hurt herself.") == "Mia hurt herself."
}

test "a pronoun never comes before its character" {
  expect forwards("Mia kicked her ball.") == "Mia's ball kicked her."
  expect backwards("A big dog barked. It ran.") == "A big dog ran. It barked."
  expect backwards("Mia and Tom ran. They fell.") == "Mia and Tom fell. They ran."
  expect backwards("Mia met Tom. They played.") == "Mia and Tom played. Mia met Tom."
  expect backwards("Tom's cat hid. It purred.") == "Tom's cat purred. It hid."
  expect backwards("There was a girl called Mia. She ran.")
    == "Mia ran. There was the girl called Mia."
}

test "a pronoun that could be either of two characters gives way to the name" {
  expect forwards("Mia met Zoe. She hugged Tom.") == "Zoe met Mia. Tom hugged Mia."
  expect sideways("Mia met Zoe. She hugged Tom.") == "Mia met Zoe. She hugged Tom."
}

test "the writer's pronoun is learned for a character whose name doesn't tell" {
  expect backwards("Zork runs. She falls.") == "Zork falls. She runs."
  expect backwards("Sam runs. They fall.") == "Sam falls. They run."
  expect backwards("Mia saw a dog. He barked.") == "A dog barked. Mia saw him."
  expect backwards("Mia fell. A dog barked. She cried.") == "Mia cried. A dog barked. Mia fell."
}

test "the it of the weather is nobody" {
  expect backwards("Mia had a ball. It was a sunny day. It rained.")
    == "It rained. It was a sunny day. Mia had a ball."
}

test "a pronoun that's written upside down means who it meant there" {
  expect story_after(["Mia pushed Zoe.", "forwards", "She tickled Tom.", "home"])
    == "Mia pushed Zoe. Tom tickled Zoe."
}

test "characters tend to keep their parts from one sentence to the next" {
  expect backwards("The wind blew a hat. Tom caught it.") == "Tom caught a hat. The wind blew it."
  expect backwards("Mia had a hat. At the park she lost it.")
    == "At the park Mia lost a hat. She had the hat."
  expect backwards("Mia gave Tom sweets. They ran.") == "Mia and Tom ran. Mia gave Tom sweets."
  expect backwards("Mia ate sweets. They were sour.") == "Sweets were sour. Mia ate them."
}

test "a character who has been met needs qualities only to be told from another" {
  expect forwards("A big dog ate a bone. It hit a cat.")
    == "A bone ate a big dog. A cat hit the dog."
  expect forwards("A big dog bit a small dog. It hit a cat.")
    == "A small dog bit a big dog. A cat hit the big dog."
}

test "a turned sentence has one full stop" {
  expect backwards(`Mia shouted "Stop!" and ran.`) == `Mia ran and shouted "Stop!"`
  expect backwards(`Mia ran and shouted "Stop!"`) == `Mia shouted "Stop!" and ran.`
}

test "herself loses nothing that follows it" {
  story = "Tom sang. Mia reminded herself of Tom."
  expect each(sideways(story), forwards(story)) == story
  expect sideways("Mia pushed herself of Mia zibbet .") == "Mia pulled herself of Mia zibbet."
}

test "herself stays herself, with no doer, beside the doer or in a group" {
  story = each("Wash yourself.", "Mia herself hugged Tom.", "Mia hugged herself and Tom.")
  expect each(sideways(story), backwards(story)) == story
  expect forwards("Mia herself hugged Tom.") == "Mia herself hugged Tom."
  expect sideways(`"Stop!" said herself.`).ends_with(" said herself.")
}

test "himself means the receiver if it can't mean the doer" {
  expect backwards("Mia told Tom to wash himself.") == "Mia told Tom to wash himself."
  expect forwards("Mia told Tom to wash himself.") == "Tom told Mia to wash herself."
  expect forwards("Mia told us to wash ourselves.") == "We told Mia to wash herself."
  expect forwards("Mia hugged Tom by herself.") == "Tom hugged Mia by himself."
}

test "speech that's never closed has one full stop too" {
  story = each(`Mia said "hush.`, `Mia said "hush!`, `Mia said 'why?`, `Mia said "hush…`)
  expect backwards(story) == story
}
