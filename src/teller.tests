import ./helpers { story_after }

fn forwards(story: Str) -> Text { story_after([story, "forwards"]) }
fn backwards(story: Str) -> Text { story_after([story, "backwards"]) }
fn sideways(story: Str) -> Text { story_after([story, "sideways"]) }

test "qualities flip, and a or an follows them" {
  expect sideways("A young owl sat on an enormous egg.") == "An old owl stood on a tiny egg."
  expect sideways(`"Hello, BIG friend!" Mia said.`) == `"Goodbye, SMALL enemy!" Mia said.`
}

test "a verb's opposite is in the same form" {
  expect sideways("Mia threw it. Tom is laughing. Zoe loves it.")
    == "Mia caught it. Tom is crying. Zoe hates it."
}

test "a word with no known opposite is left alone" {
  expect sideways("The purple zorble glomped (twice).") == "The purple zorble glomped (twice)."
}

test "the writer's own words come back, and not others that mean the same" {
  expect story_after(["a  little,large egg", "sideways"]) == "A big, small egg"
  expect story_after(["a  little,large egg", "sideways", "sideways"]) == "a  little,large egg"
}

test "a character is introduced wherever they're first met" {
  expect backwards("Mia saw an owl. The owl flew.") == "An owl flew. Mia saw the owl."
  expect backwards("Three dogs barked. The dogs ran.") == "Some dogs ran. The three dogs barked."
  expect backwards("The sun shone. Mia saw the sun.") == "Mia saw the sun. The sun shone."
}

test "qualities tell two of a kind apart" {
  expect backwards("A red ball hit a blue ball. The red ball popped. The green ball rolled.")
    == "The green ball rolled. A red ball popped. The red ball hit a blue ball."
}

test "a sentence that lands in front takes over the introduction" {
  expect story_after(["A dog barked.", "backwards", "The dog yawned.", "home"])
    == "A dog yawned. The dog barked."
}

test "a quality that's repeated upside down comes home as the writer first put it" {
  expect story_after(["A large dog barked.", "sideways", "The small dog won.", "home"])
    == "A large dog barked. The large dog lost."
}
