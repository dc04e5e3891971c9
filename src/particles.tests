import ./helpers { forwards, sideways }

test "a verb in two parts turns as a whole" {
  expect sideways("Mia wakes up. She picked a hat up.") == "Mia falls asleep. She put a hat down."
  expect sideways("Mia sat down. Tom climbed up. Zoe ate up.")
    == "Mia stood up. Tom climbed down. Zoe ate up."
  expect sideways("Mia put the hat on the bench.") == "Mia put the hat on the bench."
}

test "a pronoun goes between the parts" {
  expect forwards("I picked up a stick.") == "A stick picked me up."
  expect forwards("I climbed up a tree.") == "A tree climbed up me."
}

test "a verb in two parts doesn't turn into one that can't take its object" {
  story = each("Mia woke Tom up.", "Mia fell over the ball.", "The plane took off.")
  expect sideways(story) == story
}

// What each becomes by itself and with an object. It's empty where it has no opposite in that use.
const two_part_verbs = [
  ("woke up", "fell asleep", ""),
  ("fell over", "got up", ""),
  ("gave up", "carried on", ""),
  ("took off", "", "put on"),
  ("put on", "", "took off"),
  ("picked up", "", "put down"),
  ("put down", "", "picked up"),
  ("went in", "came out", "came out of"),
  ("came in", "went out", "went out of"),
  ("went out", "came in", "came in"),
  ("got up", "fell down", "fell down"),
  ("got on", "got off", "got off"),
  ("jumped off", "jumped on", "jumped on"),
  ("fell off", "climbed on", "climbed on"),
  ("switched on", "switched off", "switched off"),
  ("tidied up", "messed up", "messed up"),
  ("carried on", "gave up", "gave up"),
]

test "each two-part verb turns only into one that can be used the same way" {
  (verb, alone, with_object) = each(two_part_verbs)
  for rest in [".", " again.", " and hid.", " this week."] {
    expect sideways("Mia {verb}{rest}") == "Mia {if alone == "" { verb } else { alone }}{rest}"
  }

  for object in ["the box", "Tom's hat", "two boxes"] {
    expect sideways("Mia {verb} {object}.")
      == "Mia {if with_object == "" { verb } else { with_object }} {object}."
  }
}

test "the object may come between the parts, or in front of the verb" {
  story = each("Mia woke the dog up.", "Mia woke him up.", "Tom was woken up by Mia.")
  expect sideways(story) == story
  expect sideways("The hat was taken off. Mia took it off.") == "The hat was put on. Mia put it on."
}

expect sideways("Mia threw up. Tom threw the ball up.") == "Mia threw up. Tom caught the ball down."

expect sideways("Mia picked up those. Tom put down two.")
  == "Mia put down those. Tom picked up two."
