import ./helpers { backwards, story_after }

test "then stays between its two sentences" {
  expect backwards("Mia ran. Then Tom fell. After that, Zoe hid.")
    == "Zoe hid. After that, Tom fell. Then Mia ran."
  expect backwards("Mia ran. Then Tom left.") == "Tom left. Then Mia ran."
  expect backwards("Mia ran. Next to Mia, Tom fell.") == "Next to Mia, Tom fell. Mia ran."
}

test "the start becomes the finish" {
  expect backwards("First Mia ran. Then she fell. Finally she hid.")
    == "First Mia hid. Then she fell. Finally she ran."
}

test "once upon a time stays at the start when sentences land in front of it" {
  expect story_after(["Once upon a time Mia ran.", "backwards", "Then Tom hid.", "home"])
    == "Once upon a time Tom hid. Then Mia ran."
}

test "each start has its finish" {
  (start, finish) = each(
    ("First of all", "Last of all"),
    ("Once upon a time", "In the end"),
    ("In the beginning", "In the end"),
    ("At first", "At last"),
    ("First", "Finally"),
  )

  expect backwards("{start} Mia ran.") == "{finish} Mia ran."
}

test "a start stays with its own sentence unless an event has landed in front of it" {
  expect story_after(["Once upon a time Mia ran.", "backwards", "Oh no!", "home"])
    == "Oh no! Once upon a time Mia ran."
  expect story_after(["Mia ran. First Tom hid.", "backwards", "Zoe sang.", "home"])
    == "Zoe sang. Mia ran. First Tom hid."
}

test "a story doesn't begin with a then that has nowhere to go" {
  expect backwards("First Mia ran. Then Tom hid.") == "Tom hid. Finally Mia ran."
}
