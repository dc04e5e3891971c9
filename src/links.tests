import ./helpers { backwards, forwards, sideways, story_after }

test "time reverses the events inside a sentence" {
  expect backwards("One day Mia ran, jumped and fell.") == "One day Mia fell, jumped and ran."
  expect backwards("Tom cried because Mia pushed him.") == "Mia pushed Tom because he cried."
  expect backwards("After Mia fell, she cried.") == "After Mia cried, she fell."
  expect backwards("When Mia fell Tom laughed.") == "When Tom laughed Mia fell."
  expect backwards("It rained so we hid.") == "We hid so it rained."
}

test "what someone says or thinks stays after them" {
  story = each("Mia said that Tom hid.", "Mia thought Tom was silly.", "They will run and hide.")
  expect backwards(story) == story
}

test "each event has its own doer and receiver" {
  expect forwards("Mia pushed Tom and Zoe hugged Ben.") == "Tom pushed Mia and Ben hugged Zoe."
  expect forwards("Mia said that the dog bit Tom.") == "Mia said that Tom bit the dog."
}

test "a doer is left out only while it stays the same" {
  expect forwards("Mia catches a ball and throws it.") == "A ball catches Mia and throws her."
  expect forwards("Mia chased a dog and laughed.") == "A dog chased Mia and she laughed."
}

test "a second mention of the doer or receiver changes places too" {
  expect forwards("Mia took Tom with her.") == "Tom took Mia with him."
  expect forwards("Mia wanted to catch Tom and tickle him.")
    == "Tom wanted to catch Mia and tickle her."
}

test "the events of a question, or on either side of an if, stay in order" {
  story = each("Did Mia run and Tom hide?", "Mia ran and Tom hid?", "Mia will hide if Tom runs.")
  expect backwards(story) == story
}

test "the other two swings leave a sentence's events in order" {
  expect forwards("Mia ran, Tom hid and Zoe sang.") == "Mia ran, Tom hid and Zoe sang."
  expect sideways("Mia won, Tom hid and Zoe cried.") == "Mia lost, Tom hid and Zoe laughed."
}

test "an if holds the events in order when it comes first too" {
  story = each(
    "If Mia runs, Tom hides.",
    "If Mia runs Tom hides.",
    "Then if Mia runs, Tom hides.",
    "If it rains, we hide and Tom sings.",
  )
  expect backwards(story) == story
}

test "an if in speech doesn't hold the events around it" {
  expect backwards(`Mia said "Go if you like" and ran.`) == `Mia ran and said "Go if you like".`
}

test "the doer of the next event isn't this one's receiver" {
  story = each("Mia ran; Tom hid.", "Mia ran unless Tom hid.", "Mia knows where Tom hid.")
  expect forwards(story) == story
}

expect forwards("Mia saw the dogs chase Tom.") == "The dogs saw Mia chase Tom."
expect backwards("Unless Mia runs, Tom hides.") == "Unless Mia runs, Tom hides."

const joins_in_turn = ["; ", " - ", " – ", " — ", ", ", " and ", " but ", " because ", " while "]
const joins_that_hold = [": ", " if ", " unless ", " where ", " whether "]
const joins_unknown = [" & ", " whenever ", " coz ", " except ", " / ", " zorbly ", " once "]

test "whatever joins two events, nobody crosses from one to the other" {
  join = each(joins_in_turn[..] + joins_that_hold + joins_unknown)
  second = each("Tom hid", "the dogs hide", "the big dog is hiding")
  typed = "Mia sang{join}{second}."
  expect forwards(typed) == typed
}

test "each event turns by itself, and only some joins let time reverse them" {
  for join in joins_in_turn[..] + joins_that_hold {
    typed = "Mia pushed Ben{join}Tom hugged Zoe."
    expect forwards(typed) == "Ben pushed Mia{join}Zoe hugged Tom."
    expect backwards(typed)
      == if joins_that_hold.has(join) { typed } else { "Tom hugged Zoe{join}Mia pushed Ben." }
  }
}

test "what's reported is an event of its own" {
  verb =
    each("said", "thought", "dreamed", "shouted", "guessed", "asked why", "knows who", "saw how")
  expect forwards("Mia {verb} Tom hugged Zoe.") == "Mia {verb} Zoe hugged Tom."
}

test "whoever is seen to do something is the receiver, whether one or many" {
  verb = each("saw", "heard", "watched", "noticed", "made", "let")
  (doer, receiver) = each(("Tom", "Tom"), ("The dogs", "the dogs"), ("Ben and Tom", "Ben and Tom"))
  expect forwards("Mia {verb} {receiver} chase Zoe.") == "{doer} {verb} Mia chase Zoe."
}

test "any mark ends what's said of an it, but the search for an object goes past a bracket" {
  typed = "I know who it was; Tom hid."
  expect story_after(["We played tag.", typed, "erase 1"]) == typed
  expect sideways("The hat Tom lost (the red one) was wet.")
    == "The hat Tom found (the red one) was dry."
}
