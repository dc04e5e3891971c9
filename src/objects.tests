import ./helpers { expect_turn, sideways, story_after }

test "leave turns only by itself, or with a place" {
  expect sideways("I left my wet bag at school. Zoe left Tom.")
    == "I left my dry bag at school. Zoe left Tom."
  expect sideways("Mia left the playground. Ava left.")
    == "Mia entered the playground. Ava entered."
}

// Each with its forms of leave and enter.
const frames = [
  ("Mia _.", "left", "entered"),
  ("The cat _.", "leaves", "enters"),
  ("We _.", "leave", "enter"),
  ("Mia is _.", "leaving", "entering"),
  ("Mia has _.", "left", "entered"),
  ("Did Mia _?", "leave", "enter"),
  ("Mia wanted to _.", "leave", "enter"),
  ("Mia hopped and _.", "left", "entered"),
  ("My dog Rex _.", "left", "entered"),
  ("At the party Mia _.", "left", "entered"),
  ("When Mia saw the dog she _.", "left", "entered"),
  (`Mia said, "I _."`, "left", "entered"),
]

test "whoever leaves a place, or just leaves, enters" {
  rest = each(
    "",
    " again",
    " at noon",
    " this week",
    " for school",
    " on a bike",
    " all alone",
    " to hide",
    " home",
    " school",
    " the park",
    " the playground",
    " Tom's house",
    " the living room",
    " the shops",
    " Hyde Park",
    " the park at noon",
  )

  for (frame, leave, enter) in frames {
    expect_turn(frame.replace("_", leave + rest), frame.replace("_", enter + rest))
  }
}

test "nothing else that's left is entered" {
  object = each(
    "it",
    "me alone",
    "Tom",
    "Mr. Park",
    "my bag at school",
    "the school bag",
    "the park's gate",
    "the house and the dog",
    "toys in the park",
    "some",
    "a bit of cake",
    "the gate painted red",
    "behind a hat",
  )

  for (frame, leave, _) in frames {
    typed = frame.replace("_", "{leave} {object}")
    expect_turn(typed, typed)
  }
}

test "what's left may be in front of the verb" {
  frame = each(
    "Which _ did Mia leave?",
    "Tom saw the _ that Mia left.",
    "The _ she left is red.",
    "The _ was left by Mia.",
  )

  expect_turn(frame.replace("_", "bag"), frame.replace("_", "bag"))
  typed = frame.replace("_", "room")
  expect_turn(typed, typed.replace("leave", "enter").replace("left", "entered"))
}

test "the doer of another verb isn't what was left" {
  typed = each(
    "When Tom left Mia hid.",
    "But when Tom left Mia hid.",
    "Which girl left?",
    "The girl that Tom tagged has left.",
  )
  expect_turn(typed, typed.replace("left", "entered"))
}
