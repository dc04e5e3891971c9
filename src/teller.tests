import ./helpers { story_after }

fn sideways(story: Str) -> Text { story_after([story, "sideways"]) }

test "qualities flip, and a or an follows them" {
  expect sideways("A young owl sat on an enormous egg.") == "An old owl stood on a tiny egg."
  expect sideways(`"Hello, BIG friend!" Mia said.`) == `"Goodbye, SMALL enemy!" Mia said.`
}

test "a verb's opposite is in the same form" {
  expect sideways("Mia threw it. Tom is laughing. Zoe loves it.")
    == "Mia caught it. Tom is crying. Zoe hates it."
}

test "a word with no known opposite is left alone" {
  expect sideways("The purple zorble glomped (twice).") == "The purple zorble glomped (twice)."
}

test "the writer's own words come back, and not others that mean the same" {
  expect story_after(["a  little,large egg", "sideways"]) == "A big, small egg"
  expect story_after(["a  little,large egg", "sideways", "sideways"]) == "a  little,large egg"
}
