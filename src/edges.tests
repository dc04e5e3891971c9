import ./helpers { forwards, story_after }

test "the doer and the receiver each move whole" {
  expect forwards("We played hide and seek.") == "Hide and seek played us."
  expect forwards("We played a game of catch.") == "A game of catch played us."
}

test "the verb stays between them" {
  expect forwards("We took turns on the swing.") == "The swing took turns on us."
  expect forwards("My dog looks like a wolf.") == "A wolf looks like my dog."
  expect forwards("The dog has scared Mia.") == "Mia has scared the dog."
  expect forwards("Tom has lost Ben.") == "Ben has lost Tom."
}

test "a name moves with its capitals" {
  expect forwards("Miss Green helped me.") == "I helped Miss Green."
}

// Each is written as it is in the middle of a sentence.
const singulars = [
  "Mia",
  "Miss Green",
  "Miss Little",
  "Mrs. May",
  "Dr Read",
  "Aunt Sally",
  "King Kong",
  "Little Red Riding Hood",
  "Snow White",
  "Miss Green's dog",
  "my dog",
  "the girl",
  "the rope swing",
  "a game of catch",
  "a box of paints",
  "a cup of orange",
  "a game of hide and seek",
  "hide and seek",
]

const plurals = ["the monkey bars", "Tom and Miss Green", "two scared cats", "my games of chase"]

table Action | one: Str        | many: Str {
  loves      | "loves"         | "love"
  played     | "played"        | "played"
  looks_like | "looks like"    | "look like"
  jumps_like | "jumps like"    | "jump like"
  has_scared | "has scared"    | "have scared"
  has_lost   | "has lost"      | "have lost"
  has_upset  | "has upset"     | "have upset"
  is_good_at | "is good at"    | "are good at"
  took_turns | "took turns at" | "took turns at"
}

fn sentence(doer: Str, action: Action, receiver: Str) -> Text {
  verb = if plurals.has(doer) { action.many } else { action.one }
  "{doer[..1].upper_ascii()}{doer[1..]} {verb} {receiver}."
}

test "any doer and receiver change places whole, with any verb between them" {
  action = each(Action.all)
  other = each("Zoe", "the monkey bars")
  for one in singulars[..] + plurals {
    if one == other { continue }
    expect forwards(sentence(one, action, other)) == sentence(other, action, one)
    expect forwards(sentence(other, action, one)) == sentence(one, action, other)
  }
}

const awkward = [
  "one of the dogs",
  "some of the cake",
  "half the cake",
  "more cake",
  "so much cake",
  "cake or jelly",
  "frozen peas",
  "tag and catch",
  "catch and tag",
  "the cake she made",
  "the cake that Tom made",
  "the dog Tom found",
  "Rex the Dog",
  "a dog covered in mud",
  "Winnie the Pooh",
  "push and pull",
  "such fun",
  "tag, hide and seek and catch",
]

test "a doer or a receiver that's hard to make out moves whole or not at all" {
  one = each(awkward)
  for (doer, receiver) in [(one, "Zoe"[..]), ("Zoe"[..], one)] {
    typed = sentence(doer, :played, receiver)
    expect [typed, sentence(receiver, :played, doer)].has(forwards(typed))
  }
}

test "nobody changes places where the sentence doesn't settle who would" {
  story = each(
    "Tom has broken toys.",
    "The dog howls like a wolf.",
    "Mia gave a cake to Tom and a lolly to Zoe.",
    "Mia ate half the cake with Tom.",
    "The girl beside Tom hugged Mia.",
    "Skipping ropes hit Tom.",
    "The boy who pushed Tom hugged Mia.",
    "We hide and seek.",
    "Let Tom go.",
  )
  expect forwards(story) == story
}

test "what only stands beside a doer or a receiver doesn't hold it back" {
  expect forwards("At the park Mia kicked the ball three times.")
    == "At the park the ball kicked Mia three times."
  expect forwards("Laughing, Mia told the boy that Zoe hid.")
    == "Laughing, the boy told Mia that Zoe hid."
  expect forwards("When Mia kicked the ball Tom laughed.")
    == "When the ball kicked Mia Tom laughed."
  expect forwards("I think the bike rides scared Mia.") == "I think Mia scared the bike rides."
  expect forwards("Mia rode a bike two miles.") == "A bike rode Mia two miles."
}

expect forwards("He's scared Mia.") == "Mia has scared him."
expect forwards("The dog has scared everyone.") == "Everyone has scared the dog."

expect forwards("After that we took turns on the swing.")
  == "After that the swing took turns on us."

expect forwards("When we took turns on the swing, Mia hid.")
  == "When the swing took turns on us, Mia hid."

test "the repairs hold through one swing after another" {
  story =
    "The dog has scared Mia. Tom has lost Ben. Zoe has shut the gate. My dog looks like a wolf."
  expect story_after([story, "forwards", "sideways"])
    == "Mia has comforted the dog. Ben has found Tom. The gate has opened Zoe. A wolf looks like my dog."
  expect story_after([story, "forwards", "sideways", "forwards"])
    == "The dog has comforted Mia. Tom has found Ben. Zoe has opened the gate. My dog looks like a wolf."
  expect story_after([story, "forwards", "sideways", "home"]) == story
}

test "nobody changes places if a word would be left without what it leans on" {
  story = each(
    "Mia and Tom hugged each other.",
    "We all like Tom.",
    "Tom likes us all.",
    "Mia didn't see anything.",
  )
  expect forwards(story) == story
}

const groups = [
  ("We", "us"),
  ("They", "them"),
  ("The dogs", "the dogs"),
  ("Mia and Ben", "Mia and Ben"),
]

test "a word that counts a group stays with the group" {
  (doer, receiver) = each(groups)
  all = each("all", "both", "each")
  frames = [
    "_ # like Tom.",
    "_ # ran to Tom.",
    "_ were # chasing Tom.",
    "_ can # see Tom.",
    "_ are # taller than Tom.",
  ]
  for frame in frames {
    typed = frame.replace("_", doer).replace("#", all)
    expect forwards(typed) == typed
  }

  for rest in [".", " at the park.", " and ran."] {
    typed = "Tom hugged {receiver} {all}{rest}"
    expect forwards(typed) == typed
  }
}

test "a receiver that can't be a doer stays a receiver" {
  verb = each("hugged", "are chasing", "waved at", "sat next to")
  for receiver in ["each other", "one another", "each other's dogs"] {
    expect forwards("We {verb} {receiver}.") == "We {verb} {receiver}."
  }

  denial = each("Mia didn't see", "Mia can not see", "Mia never saw", "Nobody saw", "Mia cant see")
  for receiver in ["anyone", "anybody", "anything", "any dogs", "anyone's hat"] {
    expect forwards("{denial} {receiver}.") == "{denial} {receiver}."
  }
}

test "those words hold nobody back where they lean on nothing" {
  expect forwards("We had all the cake.") == "All the cake had us."
  expect forwards("Mia chased them all day.") == "They chased Mia all day."
  expect forwards("Mia chased us all over the park.") == "We chased Mia all over the park."
  expect forwards("Mia was all over Tom.") == "Tom was all over Mia."
  expect forwards("Did Mia see anyone?") == "Did anyone see Mia?"
}

expect forwards("Mia fed the ducks all by herself.") == "The ducks fed Mia all by themselves."
expect forwards("Mia gave the dogs all the cake.") == "The dogs gave Mia all the cake."

expect forwards("Mia didn't hide and Tom likes any dog.")
  == "Mia didn't hide and any dog likes Tom."
