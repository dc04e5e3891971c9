import ./helpers { backwards, forwards, sideways }

test "time reverses the events inside a sentence" {
  expect backwards("One day Mia ran, jumped and fell.") == "One day Mia fell, jumped and ran."
  expect backwards("Tom cried because Mia pushed him.") == "Mia pushed Tom because he cried."
  expect backwards("After Mia fell, she cried.") == "After Mia cried, she fell."
  expect backwards("When Mia fell Tom laughed.") == "When Tom laughed Mia fell."
  expect backwards("It rained so we hid.") == "We hid so it rained."
}

test "what someone says or thinks stays after them" {
  story = each("Mia said that Tom hid.", "Mia thought Tom was silly.", "They will run and hide.")
  expect backwards(story) == story
}

test "each event has its own doer and receiver" {
  expect forwards("Mia pushed Tom and Zoe hugged Ben.") == "Tom pushed Mia and Ben hugged Zoe."
  expect forwards("Mia said that the dog bit Tom.") == "Mia said that Tom bit the dog."
}

test "a doer is left out only while it stays the same" {
  expect forwards("Mia catches a ball and throws it.") == "A ball catches Mia and throws her."
  expect forwards("Mia chased a dog and laughed.") == "A dog chased Mia and she laughed."
}

test "a second mention of the doer or receiver changes places too" {
  expect forwards("Mia took Tom with her.") == "Tom took Mia with him."
  expect forwards("Mia wanted to catch Tom and tickle him.")
    == "Tom wanted to catch Mia and tickle her."
}

test "the events of a question, or on either side of an if, stay in order" {
  story = each("Did Mia run and Tom hide?", "Mia ran and Tom hid?", "Mia will hide if Tom runs.")
  expect backwards(story) == story
}

test "the other two swings leave a sentence's events in order" {
  expect forwards("Mia ran, Tom hid and Zoe sang.") == "Mia ran, Tom hid and Zoe sang."
  expect sideways("Mia won, Tom hid and Zoe cried.") == "Mia lost, Tom hid and Zoe laughed."
}

test "an if holds the events in order when it comes first too" {
  story = each(
    "If Mia runs, Tom hides.",
    "If Mia runs Tom hides.",
    "Then if Mia runs, Tom hides.",
    "If it rains, we hide and Tom sings.",
  )
  expect backwards(story) == story
}

test "an if in speech doesn't hold the events around it" {
  expect backwards(`Mia said "Go if you like" and ran.`) == `Mia ran and said "Go if you like".`
}

test "the doer of the next event isn't this one's receiver" {
  story = each("Mia ran; Tom hid.", "Mia ran unless Tom hid.", "Mia knows where Tom hid.")
  expect forwards(story) == story
}

expect forwards("Mia saw the dogs chase Tom.") == "The dogs saw Mia chase Tom."
expect backwards("Unless Mia runs, Tom hides.") == "Unless Mia runs, Tom hides."
