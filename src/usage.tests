import ./helpers { sideways, story_after }
import ./opposites
import ./verbs

test "a word with no opposite in the way that it's used is left alone" {
  story = each(
    "We had fun.",
    "I feel like a bird.",
    "Tom said sorry.",
    "Tom turned left.",
    "We cross the road.",
    "We played catch.",
  )
  expect sideways(story) == story
}

test "the same words turn where they're used as their opposites are" {
  expect sideways("It was fun. Tom left. The dogs like Mia.")
    == "It was boring. Tom entered. The dogs dislike Mia."
  expect sideways("Ben got cross. Zoe was sorry. We played a fun game.")
    == "Ben got calm. Zoe was glad. We played a boring game."
}

test "a verb that's spelled like a quality turns into a verb" {
  expect sideways("Zoe has shut the gate.") == "Zoe has opened the gate."
  expect sideways("The dog has scared Mia.") == "The dog has comforted Mia."
}

// Where a sentence is written mustn't matter.
type Setting = told | spoken | added_upside_down

fn expect_turn_when(setting: Setting, typed: Str, turned: Str) {
  match setting {
    :told => expect sideways(typed) == turned
    :spoken => expect sideways("Mia said, \"{typed}\"") == "Mia said, \"{turned}\""
    :added_upside_down => expect story_after(["sideways", typed, "home"]) == turned
  }
}

// No other word in these frames has an opposite.
fn expect_in_frame(setting: Setting, frame: Str, word: Str, turned: Str) {
  expect_turn_when(setting, frame.replace("_", word), frame.replace("_", turned))
}

fn as_verb(word: Str, form: verbs.Form) -> Text {
  base = verbs.base_of(word) else return word
  verbs.twin(base, form)?.text else word
}

const verbs_with_opposites = ["catch", "help", "like", "leave", "open", "shut", "scare", "lose"]

test "every quality turns where it's a quality, and nowhere else" {
  setting = each(Setting.all)
  for word, opposite in opposites.qualities {
    for frame in ["It was _.", "Tom looks very _.", "We saw the _ hat."] {
      expect_in_frame(setting, frame, word, opposite)
    }

    expect_in_frame(setting, "Tom said _.", word, word)
    if verbs.is_form(word, :base) or not (verbs.is_past(word) or verbs.is_form(word, :ing)) {
      expect_in_frame(setting, "We will _ the gate.", word, as_verb(word, :base))
    }
  }
}

test "a verb turns into a verb of the same form, wherever it's a verb" {
  setting = each(Setting.all)
  base = each(verbs_with_opposites)
  frames: List<(Str, verbs.Form)> = [
    ("We _ the dog.", if base == "shut" { :past } else { :base }),
    ("We don't _ the dog.", :base),
    ("Tom wants to _ it.", :base),
    ("We made Tom _ the dog.", :base),
    ("We jump and _ the dog.", :base),
    ("The cat _ Tom.", :third_person),
    ("Who _ cake?", :third_person),
    ("We saw the cat that _ Tom.", :past),
    ("Zoe has _ Tom.", :participle),
    ("Zoe must have _ the gate.", :participle),
    ("Zoe has jumped and _ it.", :participle),
    ("Tom was _ by Zoe.", :participle),
    ("Zoe is _ Tom.", :ing),
  ]
  for (frame, form) in frames {
    word = verbs.conjugate(base, form)

    // None of these objects is a place that could be entered.
    expect_in_frame(setting, frame, word, if base == "leave" { word } else { as_verb(word, form) })
  }
}

test "a verb's spelling doesn't turn it where no verb can stand" {
  setting = each(Setting.all)
  word = verbs.conjugate(each("catch", "help", "like", "push", "love"), each(:base, :third_person))
  frames = [
    "We played _.",
    "The dog needs _.",
    "Tom asked for _.",
    "We had a game of _.",
    "Tom saw a red _.",
    "Zoe showed Tom _.",
    "We played tag and _.",
  ]
  for frame in frames { expect_in_frame(setting, frame, word, word) }
}

test "a quality that's also a noun is left alone where it's a noun" {
  setting = each(Setting.all)
  word = each("fun", "magic", "light", "dark", "cold", "good")
  frames = [
    "We had _.",
    "We did it for _.",
    "It was so much _.",
    "We had _ last week.",
    "We saw the _.",
  ]
  for frame in frames { expect_in_frame(setting, frame, word, word) }
}

test "like is a verb only after its doer" {
  story = each("Tom looks", "We jump", "It was", "The cat jumps", "We play games", "Tom has a hat")
  expect_in_frame(each(Setting.all), "{story} _ that one.", "like", "like")
}

test "left and right are directions after a verb" {
  verb = each("turned", "looked", "swung", "turns", "will hop", "glomped")
  word = each("left", "right", "left and right", "right and left")
  expect_in_frame(each(Setting.all), "The girl {verb} _.", word, word)
}

test "a word is left alone where the sentence doesn't settle how it's used" {
  story = each(
    "Zoe has scared children.",
    "The swing was broken.",
    "The dog howls like a wolf.",
    "There was one cake left.",
  )
  expect_turn_when(each(Setting.all), story, story)
}

test "a small word is left alone where it's used as something else" {
  story =
    each("Tom had no shoes.", "The game was over.", "Tom hid in the well.", "Turn right here.")
  expect_turn_when(each(Setting.all), story, story)
  expect sideways("Tom said no. Mia sang well. Zoe was pretty happy.")
    == "Tom said yes. Mia sang badly. Zoe was pretty sad."
}

expect sideways("We top the wall.") == "We top the wall."

test "an order and a contraction have their verbs too" {
  expect sideways(`"Don't push! Shut the gate! I'm sorry, I've lost it," said Mia.`)
    == `"Don't pull! Open the gate! I'm glad, I've found it," said Mia.`
  expect sideways(`"Turn left! Let's play catch!" said Mia.`)
    == `"Turn left! Let's play catch!" said Mia.`
}

test "a verb is found after any doer, in any clause" {
  frame = each(
    "Emily _.",
    "Kelly _.",
    "One _.",
    "Zoe hid until Tom _.",
    "When Zoe hid Tom _.",
    "Zoe was sure Tom _.",
    "The boy who tagged us _.",
  )
  (word, turned) = each(("left", "entered"), ("likes cake", "dislikes cake"))
  expect_in_frame(each(Setting.all), frame, word, turned)
}

expect sideways("Tom said Mia and her dog like cake.") == "Tom said Mia and her dog dislike cake."

expect sideways("After that the wind blew the gate shut.")
  == "After that the wind blew the gate open."

test "like is a preposition after a noun that it doesn't agree with, or that has another verb" {
  story = each("A dog like Rex hid.", "Dogs like Rex hid.", "Mia has a cat and a dog like Rex.")
  expect_turn_when(each(Setting.all), story, story)
}
