import ./helpers { backwards, forwards, sideways, story_after }

test "qualities flip, and a or an follows them" {
  expect sideways("A young owl sat on an enormous egg.") == "An old owl stood on a tiny egg."
  expect sideways(`"Hello, BIG friend!" Mia said.`) == `"Goodbye, SMALL enemy!" Mia said.`
}

test "a verb's opposite is in the same form" {
  expect sideways("Mia threw it. Tom is laughing. Zoe loves it.")
    == "Mia caught it. Tom is crying. Zoe hates it."
}

test "a word with no known opposite is left alone" {
  story = each("Mia got an A in art.", "Mia quizs Tom.", "Mia glass.")
  expect sideways(story) == story
  expect sideways("The purple zorble glomped (twice).") == "The purple zorble glomped (twice)."
}

test "the writer's own words come back, and not others that mean the same" {
  expect story_after(["a  little,large egg", "sideways"]) == "A big, small egg."
  expect story_after(["a  little,large egg", "sideways", "sideways"]) == "a  little,large egg"
}

test "a character is introduced wherever they're first met" {
  expect backwards("Mia saw an owl. The owl flew.") == "An owl flew. Mia saw the owl."
  expect backwards("Three dogs barked. The dogs ran.") == "Some dogs ran. The three dogs barked."
  expect backwards("The sun shone. Mia saw the sun.") == "Mia saw the sun. The sun shone."
}

test "qualities tell two of a kind apart" {
  expect backwards("A red ball hit a blue ball. The red ball popped. The green ball rolled.")
    == "The green ball rolled. A red ball popped. The red ball hit a blue ball."
}

test "a sentence that lands in front takes over the introduction" {
  expect story_after(["A dog barked.", "backwards", "The dog yawned.", "home"])
    == "A dog yawned. The dog barked."
}

test "a quality that's repeated upside down comes home as the writer first put it" {
  expect story_after(["A large dog barked.", "sideways", "The small dog won.", "home"])
    == "A large dog barked. The large dog lost."
}

test "a pronoun takes the case of its new place" {
  expect forwards("I pushed her.") == "She pushed me."
  expect forwards("Mia met Tom. She hugged him.") == "Tom met Mia. He hugged her."
  expect forwards("The dog chased me and Tom.") == "Tom and I chased the dog."
  expect forwards("Mia hurt herself.") == "Mia hurt herself."
}

test "a pronoun never comes before its character" {
  expect forwards("Mia kicked her ball.") == "Mia's ball kicked her."
  expect backwards("A big dog barked. It ran.") == "A big dog ran. It barked."
  expect backwards("Mia and Tom ran. They fell.") == "Mia and Tom fell. They ran."
  expect backwards("Mia met Tom. They played.") == "Mia and Tom played. Mia met Tom."
  expect backwards("Tom's cat hid. It purred.") == "Tom's cat purred. It hid."
  expect backwards("There was a girl called Mia. She ran.")
    == "Mia ran. There was the girl called Mia."
}

test "a pronoun that could be either of two characters gives way to the name" {
  expect forwards("Mia met Zoe. She hugged Tom.") == "Zoe met Mia. Tom hugged Mia."
  expect sideways("Mia met Zoe. She hugged Tom.") == "Mia met Zoe. She hugged Tom."
}

test "the writer's pronoun is learned for a character whose name doesn't tell" {
  expect backwards("Zork runs. She falls.") == "Zork falls. She runs."
  expect backwards("Sam runs. They fall.") == "Sam falls. They run."
  expect backwards("Mia saw a dog. He barked.") == "A dog barked. Mia saw him."
  expect backwards("Mia fell. A dog barked. She cried.") == "Mia cried. A dog barked. Mia fell."
}

test "the it of the weather is nobody" {
  expect backwards("Mia had a ball. It was a sunny day. It rained.")
    == "It rained. It was a sunny day. Mia had a ball."
}

test "a pronoun that's written upside down means who it meant there" {
  expect story_after(["Mia pushed Zoe.", "forwards", "She tickled Tom.", "home"])
    == "Mia pushed Zoe. Tom tickled Zoe."
}

test "characters tend to keep their parts from one sentence to the next" {
  expect backwards("The wind blew a hat. Tom caught it.") == "Tom caught a hat. The wind blew it."
  expect backwards("Mia had a hat. At the park she lost it.")
    == "At the park Mia lost a hat. She had the hat."
  expect backwards("Mia gave Tom sweets. They ran.") == "Mia and Tom ran. Mia gave Tom sweets."
  expect backwards("Mia ate sweets. They were sour.") == "Sweets were sour. Mia ate them."
}

test "a character who has been met needs qualities only to be told from another" {
  expect forwards("A big dog ate a bone. It hit a cat.")
    == "A bone ate a big dog. A cat hit the dog."
  expect forwards("A big dog bit a small dog. It hit a cat.")
    == "A small dog bit a big dog. A cat hit the big dog."
}

test "a turned sentence has one full stop" {
  expect backwards(`Mia shouted "Stop!" and ran.`) == `Mia ran and shouted "Stop!"`
  expect backwards(`Mia ran and shouted "Stop!"`) == `Mia shouted "Stop!" and ran.`
}

test "herself loses nothing that follows it" {
  story = "Tom sang. Mia reminded herself of Tom."
  expect each(sideways(story), forwards(story)) == story
  expect sideways("Mia pushed herself of Mia zibbet .") == "Mia pulled herself of Mia zibbet."
}

test "herself stays herself, with no doer, beside the doer or in a group" {
  story = each("Wash yourself.", "Mia herself hugged Tom.", "Mia hugged herself and Tom.")
  expect each(sideways(story), backwards(story)) == story
  expect forwards("Mia herself hugged Tom.") == "Mia herself hugged Tom."
  expect sideways(`"Stop!" said herself.`).ends_with(" said herself.")
}

test "himself means the receiver if it can't mean the doer" {
  expect backwards("Mia told Tom to wash himself.") == "Mia told Tom to wash himself."
  expect forwards("Mia told Tom to wash himself.") == "Tom told Mia to wash herself."
  expect forwards("Mia told us to wash ourselves.") == "We told Mia to wash herself."
  expect forwards("Mia hugged Tom by herself.") == "Tom hugged Mia by himself."
}

test "speech that's never closed has one full stop too" {
  story = each(`Mia said "hush.`, `Mia said "hush!`, `Mia said 'why?`, `Mia said "hush…`)
  expect backwards(story) == story
}

test "a sentence that ends with a comma gets no full stop" {
  expect forwards("Mia pushed Tom,") == "Tom pushed Mia,"
}

// Each with its forms of "chase", "be", "not be", "be" in the past, "have" and "not do".
const agreeing = [
  ("I", "me", "chase,am,am not,was,have,don't"),
  ("You", "you", "chase,are,aren't,were,have,don't"),
  ("He", "him", "chases,is,isn't,was,has,doesn't"),
  ("She", "her", "chases,is,isn't,was,has,doesn't"),
  ("We", "us", "chase,are,aren't,were,have,don't"),
  ("They", "them", "chase,are,aren't,were,have,don't"),
  ("The mouse", "the mouse", "chases,is,isn't,was,has,doesn't"),
  ("The children", "the children", "chase,are,aren't,were,have,don't"),
  ("A lot of bees", "a lot of bees", "chase,are,aren't,were,have,don't"),
  ("Ben and Zoe", "Ben and Zoe", "chase,are,aren't,were,have,don't"),
]

test "every kind of verb agrees with every kind of doer that it's given" {
  (doer, receiver, forms) = each(agreeing)
  (old_doer, new_receiver, old_forms) = each(
    ("Mia", "Mia", "chases,is,isn't,was,has,doesn't"),
    ("The dogs", "the dogs", "chase,are,aren't,were,have,don't"),
  )

  for at, rest in ["", " chasing", " chasing", " chasing", " chased", " chase"] {
    verb = forms.split(',').list()[at]
    old_verb = old_forms.split(',').list()[at]
    expect forwards("{old_doer} {old_verb}{rest} {receiver}.")
      == "{doer} {verb}{rest} {new_receiver}."
  }
}

test "each contraction is written out, and then agrees" {
  expect forwards("They're chasing Mia.") == "Mia is chasing them."
  expect forwards("We'll chase Mia.") == "Mia will chase us."
  expect forwards("I've chased Mia.") == "Mia has chased me."
  expect forwards("I'd chase Mia.") == "Mia would chase me."
  expect sideways("They're happy.") == "They are sad."
}

test "an owner who takes a pronoun's place gets the right apostrophe" {
  expect backwards("The dogs ran. Their ball popped.") == "The dogs' ball popped. They ran."
  expect backwards("The children ran. Their ball popped.")
    == "The children's ball popped. They ran."
}

test "a number or some introduces a character as a does" {
  expect backwards("Three dogs barked. The three dogs ran.")
    == "Three dogs ran. The three dogs barked."
  expect backwards("Mia ate some cake. The cake was sticky.")
    == "Some cake was sticky. Mia ate the cake."
}

test "a pronoun never takes the place of a word that hasn't been heard yet" {
  expect forwards("A dog barked. It chased Mia. Tom hugged the big dog.")
    == "A dog barked. Mia chased it. The big dog hugged Tom."
  expect backwards("There was a dog. It barked.") == "A dog barked. There was the dog."
}

test "a group is spelled out as a list, unless the writer is in it" {
  expect backwards("Mia, Tom and Zoe ran. They hid.") == "Mia, Tom and Zoe hid. They ran."
  expect backwards("Mia and I ran. We hid.") == "We hid. Mia and I ran."
  expect backwards("Mia and I hurt ourselves.") == "Mia and I hurt ourselves."
}

test "another dog, or someone else's, isn't the same dog" {
  expect backwards("A dog barked. Another dog ran. It hid.")
    == "A dog hid. It ran. Another dog barked."
  expect backwards("Mia's dog barked. Tom's dog ran. It hid.")
    == "Tom's dog hid. It ran. Mia's dog barked."
}

test "words of time turn with time, and with no other swing" {
  story = "Mia sang before lunch. Tom hid in the morning."
  expect backwards(story) == "Tom hid in the evening. Mia sang after lunch."
  expect each(sideways(story), forwards(story)) == story
}

test "names never change, and nor do boy and girl" {
  expect sideways("The boy pushed the girl. Miss White met Snow White.")
    == "The boy pulled the girl. Miss White met Snow White."
}

expect forwards("A dog chased another dog.") == "A dog chased another dog."

expect backwards("Mia had a cup of tea. She drank it.")
  == "Mia drank a cup of tea. She had the cup of tea."

type Deed = barked | hid | sang

test "of several dogs, one is a dog and the rest are another, and a dog comes first" (
  first: Deed,
  rest: List<Deed>,
) {
  deeds = [first] + rest.first_items(5)
  expect backwards(dogs_doing(deeds)) == dogs_doing(deeds.reversed())
}

fn dogs_doing(deeds: [Deed]) -> Text {
  var told = List<Text>()
  for at, deed in deeds {
    told.push("{if at == 0 { "A" } else { "Another" }} dog {deed.name}.")
  }

  told.join(" ")
}

test "another stays where there's no a to change places with" {
  expect backwards("Mia sang. She ate another cake.") == "Mia ate another cake. She sang."
  expect backwards("The dog barked. Another dog hid.") == "Another dog hid. The dog barked."
  expect backwards("Another dog hid. The dog sang.") == "Another dog sang. The dog hid."
}

test "a pronoun that lands first gives way to all that the thing was called" {
  thing = each(
    "a cake",
    "an old cake",
    "a piece of cake",
    "a bag of red sweets",
    "a picture of Tom",
    "the top of a tree",
    "a game of hide and seek",
    "my cup of tea",
  )
  expect backwards("Mia saw {thing}. Zoe drew it.").starts_with("Zoe drew {thing}. Mia saw ")
}

expect backwards("Mia had another two cakes. She ate them.")
  == "Mia ate another two cakes. She had them."

expect backwards("Mia ate some fish. It was red.") == "Some fish was red. Mia ate it."
