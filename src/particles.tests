import ./helpers { forwards, sideways }

test "a verb in two parts turns as a whole" {
  expect sideways("Mia wakes up. She picked a hat up.") == "Mia falls asleep. She put a hat down."
  expect sideways("Mia sat down. Tom climbed up. Zoe ate up.")
    == "Mia stood up. Tom climbed down. Zoe ate up."
  expect sideways("Mia put the hat on the bench.") == "Mia put the hat on the bench."
}

test "a pronoun goes between the parts" {
  expect forwards("I picked up a stick.") == "A stick picked me up."
  expect forwards("I climbed up a tree.") == "A tree climbed up me."
}

test "a verb in two parts doesn't turn into one that can't take its object" {
  story = each("Mia woke Tom up.", "Mia fell over the ball.", "The plane took off.")
  expect sideways(story) == story
}
