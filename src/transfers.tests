import ./helpers { expect_turn, sideways, story_after }
import ./verbs

test "to and from turn with their verb" {
  expect sideways("Mia threw the ball to Tom.") == "Mia caught the ball from Tom."
  expect sideways("Lily took the bucket from Max.") == "Lily gave the bucket to Max."
  expect sideways("Ben is selling a cake to Zoe.") == "Ben is buying a cake from Zoe."
  expect sideways("Sam throws a stick at Ava.") == "Sam catches a stick from Ava."
}

test "any other to stays" {
  expect sideways("Dad gave me a lolly to eat.") == "Dad gave me a lolly to eat."
  expect sideways("Emma took her dog to the park.") == "Emma took her dog to the park."
}

test "the writer's own at comes back" {
  story = "Sam throws a stick at Ava."
  expect story_after([story, "forwards", "sideways", "sideways"]) == "Ava throws a stick at Sam."
}

test "a sentence that's added upside down comes home with the same repairs" {
  added = "Mia caught the ball from Tom. We had fun."
  expect story_after(["Ben sang.", "sideways", "forwards", added, "home"])
    == "Ben sang. Tom threw the ball to Mia. We had fun."
}

table Transfer | verb: Str | word: Str | opposite: Str | opposite_word: Str {
  throw_to     | "throw"   | "to"      | "catch"       | "from"
  throw_at     | "throw"   | "at"      | "catch"       | "from"
  give         | "give"    | "to"      | "take"        | "from"
  sell         | "sell"    | "to"      | "buy"         | "from"
  catch_from   | "catch"   | "from"    | "throw"       | "to"
  take_from    | "take"    | "from"    | "give"        | "to"
  buy          | "buy"     | "from"    | "sell"        | "to"
}

table Frame | text: Str                       | form: verbs.Form {
  past      | "Mia _."                        | :past
  present   | "Mia _."                        | :third_person
  plural    | "We _."                         | :base
  ongoing   | "Mia is _."                     | :ing
  perfect   | "Mia has _."                    | :participle
  future    | "Mia won't _."                  | :base
  wanted    | "Mia wanted to _."              | :base
  made      | "Dad made Mia _."               | :base
  kept      | "Mia kept _."                   | :ing
  second    | "Mia hopped to the gate and _." | :past
  asked     | "Did Mia _?"                    | :base
  ordered   | "Please _!"                     | :base
  spoken    | `Mia said, "I _."`              | :past
}

const things = ["it", "the ball", "her sweets", "a bag of apples", "it back", "the bat and ball"]
const ends = ["Tom", "us", "the dog", "her mum", "Ben and Zoe", "the boy next door"]

// Each has a "to", an "at" or a "from" that isn't the verb's.
const tails = [
  "",
  " to keep",
  " at the park",
  " at playtime",
  " at last",
  " next to the slide",
  " on the way to school",
  " and then Ben hopped to the gate",
  " to tickle Ben",
  " when Ben hopped from the wall",
]

fn pick(choices: [Str], number: u8) -> Str { choices[Int(number) % choices.size] }

test "a verb's own preposition turns with it in any form, and no other does" (
  thing: u8,
  end: u8,
  has_end: Bool,
  tail: u8,
  is_added_upside_down: Bool,
) {
  for transfer in Transfer.all {
    for frame in Frame.all {
      sides = [(transfer.verb, transfer.word), (transfer.opposite, transfer.opposite_word)]
      lines = sides.map(((verb, word)) => {
        way = if has_end { " {word} {pick(ends, end)}" } else { "" }
        event = "{verbs.conjugate(verb, frame.form)} {pick(things, thing)}{way}{pick(tails, tail)}"
        frame.text.replace("_", event)
      })

      typed = lines[0][..]
      moves = if is_added_upside_down {
        ["sideways", typed, "home"]
      } else {
        [typed, "sideways", ""]
      }

      // With nobody else to have them, it's her who is given the sweets.
      is_gift = transfer is :give and pick(things, thing) == "her sweets" and not has_end
      expect story_after(moves) == if is_gift { lines[0] } else { lines[1] }
    }
  }
}

test "each thing that's handed over has its own preposition" {
  expect sideways("Mia gave a cake to Tom and a lolly to Zoe.")
    == "Mia took a cake from Tom and a lolly from Zoe."
  expect sideways("Mia gave the key to the shed to Tom.")
    == "Mia took the key to the shed from Tom."
  expect sideways("Mia gave her skipping rope to little Tom.")
    == "Mia took her skipping rope from big Tom."
  expect sideways("The ball was thrown to Tom.") == "The ball was caught from Tom."
  expect sideways("Lily took the ball away from Max.") == "Lily gave the ball away to Max."
}

test "a preposition stays if it says something else, or the verb turns in two parts" {
  expect sideways("Mia gave Tom a ticket to the zoo.") == "Mia gave Tom a ticket to the zoo."
  expect sideways("Mia sold Tom a ticket to the zoo.") == "Mia bought Tom a ticket to the zoo."
  expect sideways("Mia threw a stick to distract Rex.") == "Mia caught a stick to distract Rex."
  expect sideways("Mia threw it to Tom and Zoe at the gate.")
    == "Mia caught it from Tom and Zoe at the gate."
  expect sideways("Mia took off a hat from Spain.") == "Mia put on a hat from Spain."
}

test "give and throw don't turn with two objects, or in the passive with one" {
  expect sideways("Mia gave Tom a big hug. Ben threw me the ball. Zoe was given a new kite.")
    == "Mia gave Tom a small hug. Ben threw me the ball. Zoe was given an old kite."
  expect sideways("Dad bought Ava a lolly. Lily gave the bucket to Max.")
    == "Dad sold Ava a lolly. Lily took the bucket from Max."
}

// Tries an event such as "_ the ball" in every frame, where this verb has to become that one.
fn expect_in_frames(event: Str, verb: Str, turned: Str) {
  for frame in Frame.all {
    expect_turn(
      frame.text.replace("_", event.replace("_", verbs.conjugate(verb, frame.form))),
      frame.text.replace("_", event.replace("_", verbs.conjugate(turned, frame.form))),
    )
  }
}

const takers = [
  "Tom",
  "me",
  "her",
  "it",
  "us all",
  "the dog",
  "her mum",
  "the postman",
  "Ben and Zoe",
  "someone",
  "the boy next door",
  "the girl in the red hat",
]

const gifts = ["a ball", "the red hat", "two sticks", "Zoe's kite", "a bit of cake", "back the bat"]

test "nobody is taken or caught a thing, but they may be bought or sold one" {
  taker = each(takers)
  for gift in gifts {
    // "Her two sticks" may be one object.
    if (taker, gift) == ("her", "two sticks") { continue }
    for (verb, turned) in [("give", "give"), ("throw", "throw"), ("buy", "sell"), ("sell", "buy")] {
      expect_in_frames("_ {taker} {gift}", verb, turned)
    }
  }
}

test "anything can be given anything" {
  objects = each(
    "the swing a push",
    "the ducks bread",
    "the dog food",
    "her cake",
    "her two sticks",
    "Tom one",
    "Tom some",
    "Tom hers",
    "Tom five minutes",
    "Tom swimming lessons",
    "Tom what he wanted",
    "Tom a cake covered in jam",
  )
  expect_in_frames("_ {objects}", "give", "give")
}

test "a passive has lost one object, and turns only if it had no other" {
  frame = each(
    "Zoe was _.",
    "Zoe wasn't _.",
    "Zoe is not _.",
    "Zoe has just been _.",
    "Zoe will be _.",
    "Zoe got _.",
    "Was Zoe _?",
    "Zoe was hugged and _.",
    `Zoe said, "I'm _."`,
  )

  for (verb, turned) in [("given", "taken"), ("thrown", "caught")] {
    for gift in gifts {
      typed = frame.replace("_", "{verb} {gift}")
      expect_turn(typed, typed)
    }

    expect_turn(frame.replace("_", "{verb} to Tom"), frame.replace("_", "{turned} from Tom"))
    expect_turn(frame.replace("_", "{verb} twice"), frame.replace("_", "{turned} twice"))
  }
}

test "one of the two objects may be in front of the verb" {
  typed = each(
    "What did Mia give Tom?",
    "Which ball did Mia throw me?",
    "Tom has the hat that Mia gave him.",
    "The ball Mia threw me was red.",
    "What was Zoe given?",
  )
  expect_turn(typed, typed)
}

test "how far or when isn't a second object" {
  rest = each("", " ten metres", " a mile", " next door", " three times", " a bit", " one by one")
  for thing in ["it", "the ball", "the teddy", "the frisbee"] {
    expect_in_frames("_ {thing}{rest}", "throw", "catch")
  }
}

test "nor is the next doer, or the second half of a noun" {
  expect_turn("When Mia threw the teddy Tom hid.", "When Mia caught the teddy Tom hid.")
  expect_turn("At the park Mia threw the teddy.", "At the park Mia caught the teddy.")
  expect_turn("Mia threw the ball Tom made.", "Mia caught the ball Tom made.")
  expect_turn("Mia threw the teddy she made.", "Mia caught the teddy she made.")
  expect_turn("Mia threw the teddy that was red.", "Mia caught the teddy that was red.")
  expect_turn("Mia threw the teddy herself.", "Mia caught the teddy herself.")
  expect_turn("Mia gave the baby doll to Tom.", "Mia took the baby doll from Tom.")
  expect_turn("Mia gave her cake back.", "Mia took her cake back.")
  expect_turn("Mia gave her hat.", "Mia took her hat.")
  expect_turn("At the park I gave a dog called Rex.", "At the park I took a dog called Rex.")
}

test "take doesn't turn when a to says where the thing is taken" {
  expect sideways("Dad took me to the big park.") == "Dad took me to the small park."
  expect sideways("We took a picnic from home to the beach.")
    == "We took a picnic from home to the beach."
  expect sideways("Ben took the ball from Max to tease Lily.")
    == "Ben gave the ball to Max to tease Lily."
}

test "whatever is taken anywhere stays taken, and so does where it came from" {
  place = each(
    "school",
    "the park",
    "Tom",
    "Zoe's house",
    "hospital",
    "work",
    "swimming lessons",
    "dance class",
    "the end",
  )

  for thing in ["me", "a bag of apples", "it back", "Tom off"] {
    for way in ["to _", "from the gate to _", "to _ from home", "all the way to _ to hide"] {
      expect_in_frames("_ {thing} {way.replace("_", place)}", "take", "take")
    }
  }

  typed = each("Tom was taken to {place}.", "Zoe has the hat that Mia took to {place}.")
  expect_turn(typed, typed)
}

test "take doesn't turn when what's taken is a person" {
  person =
    each("me", "her", "us", "them", "Tom", "the baby", "his sister", "someone", "Tom and a dog")
  for event in ["_ # home", "_ # swimming", "_ # from Zoe", "_ # out", "_ # off"] {
    expect_in_frames(event.replace("#", person), "take", "take")
  }
}

test "the person may stand anywhere" {
  typed = each(
    "Dad took me to see the ducks.",
    "Dad took Tom ashore.",
    "Dad took away the baby.",
    "Dad took one of the boys.",
    "Tom was taken home.",
    "The girl with the hat got taken home.",
    `"Tom was taken home," said Mia.`,
    "Who did Dad take?",
    "Which boy did Dad take?",
    "Zoe saw the boy that Dad took.",
    "The boys hid. Dad took them home.",
  )
  expect_turn(typed, typed)
}

test "a person who isn't what's taken lets take turn" {
  typed = each(
    "Mia took Tom's hat.",
    "Mia took her hat.",
    "Mia took a photo of Tom.",
    "Mia took Tom a drink.",
    "Mia took something.",
    "Mia saw some sweets. She took them.",
    `"I saw some sweets and took them," said Mia.`,
    "The photo of Tom was taken.",
    "Mia saw a hat that was taken.",
  )
  expect_turn(typed, typed.replace("took", "gave").replace("taken", "given"))
}

test "nothing is given home, and no animal is given for a walk" {
  expect sideways(
    "Dad took the dog home. Mia took her rabbit for a walk. Zoe took the kite home. "
      + "Max took the ball outside. Tom took the cat from Ben."
  )
    == "Dad took the dog home. Mia took her rabbit for a walk. Zoe took the kite home. "
      + "Max took the ball inside. Tom gave the cat to Ben."
}

test "whatever is taken home, inside or outside stays taken, and the place still turns" {
  (place, turned) = each(("home", "home"), ("inside", "outside"), ("outside", "inside"))
  events = [
    "_ it #",
    "_ the kite #",
    "_ a bag of apples #",
    "_ the bat and ball back #",
    "_ the kite all the way #",
    "_ the kite # from school",
    "_ the kite # out of the rain",
    "_ the kite along #",
    "_ the cat # from Ben",
    "_ # a prize",
  ]
  for frame in Frame.all {
    for event in events {
      typed = frame.text.replace("_", event.replace("_", verbs.conjugate("take", frame.form)))
      expect_turn(typed.replace("#", place), typed.replace("#", turned))
    }
  }

  for typed in ["The kite was taken #.", "Zoe has the hat that Mia took #."] {
    expect_turn(typed.replace("#", place), typed.replace("#", turned))
  }
}

expect sideways("Mia took the kite with her outside.") == "Mia took the kite without her inside."

test "a home, inside or outside that doesn't say where lets take turn" {
  (typed, turned) = each(
    ("Mia took the kite at home.", "Mia gave the kite at home."),
    ("Mia took the kite on the way home.", "Mia gave the kite on the way home."),
    ("Mia took the kite and hopped home.", "Mia gave the kite and hopped home."),
    ("Mia took the kite and Tom hid inside.", "Mia gave the kite and Tom hid outside."),
    ("Mia took the kite from Tom outside.", "Mia gave the kite to Tom inside."),
    ("Mia took the hat inside out.", "Mia gave the hat inside out."),
    ("Mia took the snail's home.", "Mia gave the snail's home."),
    ("Mia took off her hat inside.", "Mia put on her hat outside."),
    ("Mia took her hat off inside.", "Mia put her hat on outside."),
  )
  expect_turn(typed, turned)
}

const animals = [
  "the dog",
  "her cuddly rabbit",
  "two mice",
  "the donkey",
  "Tom's lambs",
  "a dog called Rex",
  "the ball and the dog",
  "one of the cats",
]

test "an animal stays taken, unless a from says whom it's taken from" {
  animal = each(animals)
  for rest in ["", " for a walk", " swimming", " out", " from the box", " from Hyde Park"] {
    expect_in_frames("_ {animal}{rest}", "take", "take")
  }

  for owner in ["Ben", "us", "her mum", "the vet", "the postman", "the fox", "someone"] {
    expect_turn("Mia took {animal} from {owner}.", "Mia gave {animal} to {owner}.")
  }
}

test "the animal may stand anywhere" {
  typed = each(
    "The dog was taken for a walk.",
    "Which dog did Dad take?",
    "Zoe saw the dog that Dad took.",
    "Mia saw a dog. She took it for a walk.",
    "Mia saw some ducks. She took them.",
    "Mia saw a dog called Rex. She took Rex.",
    `"I saw a dog and took it," said Mia.`,
    `"I saw some ducks and took them," said Mia.`,
  )
  expect_turn(typed, typed)
}

test "so may whoever it's taken from" {
  expect_turn("The dog was taken from Ben.", "The dog was given to Ben.")
  expect_turn("Who did Dad take the dog from?", "Who did Dad give the dog to?")
  expect_turn("Mia saw a dog. She took it from Ben.", "Mia saw a dog. She gave it to Ben.")
}

test "an animal that isn't what's taken lets take turn" {
  typed = each(
    "Mia took the dog's ball.",
    "Mia took the dog food.",
    "Mia took the dog a bone.",
    "Mia took a photo of the dog.",
    `"The dog had a ball and I took it," said Mia.`,
  )
  expect_turn(typed, typed.replace("took", "gave"))
}

test "a to that doesn't say where lets take turn" {
  tail = each(" to annoy him", " to hand to Zoe", " next to Zoe", " on the way to hospital")
  expect_turn("Mia took a hat from Tom{tail}.", "Mia gave a hat to Tom{tail}.")
  expect_turn("Mia took a hat and hopped to Tom.", "Mia gave a hat and hopped to Tom.")
  expect_turn("Mia took the key to the shed from Tom.", "Mia gave the key to the shed to Tom.")
}

test "whoever lost to someone wins against them" {
  expect sideways("Mia lost to Tom. Ben lost the race to Zoe. Max won against Lily.")
    == "Mia won against Tom. Ben won the race against Zoe. Max lost against Lily."
}

const defeats = ["", " again", " at skipping", " the game", " the race", " the race to the gate"]

test "the to before the winner becomes against, and no other does" (contest: u8, tail: u8) {
  winners = ["Tom", "us", "the dog", "Ben and Zoe", "the red team", "Class Two", "sam"]
  for winner in winners {
    for frame in Frame.all {
      event = "_{pick(defeats, contest)} # {winner}{pick(tails, tail)}"
      lost = event.replace("_", verbs.conjugate("lose", frame.form)).replace("#", "to")
      won = event.replace("_", verbs.conjugate("win", frame.form)).replace("#", "against")
      expect_turn(frame.text.replace("_", lost), frame.text.replace("_", won))
    }
  }
}

test "with no winner, every to stays" {
  contest = each(defeats)
  for rest in tails { expect_in_frames("_{contest}{rest}", "lose", "win") }
  for rest in [" thanks to Tom", " by two goals to one", " due to mud"] {
    expect_in_frames("_ again{rest}", "lose", "win")
  }

  expect_turn("Mia lost a hat to Tom.", "Mia found a hat to Tom.")
}

test "the winner may be in front, and there may be several" {
  typed =
    each("Who did Mia lose to?", "The team that Mia lost to hid.", "Mia lost to Tom and to Zoe.")
  expect_turn(typed, typed.replace("lose", "win").replace("lost", "won").replace(" to", " against"))
}
