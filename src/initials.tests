import ./helpers { backwards, forwards, sideways, story_after }

test "an initial is part of its name" {
  story = "Sam B. pushed Sam K. off the slide."
  expect backwards(story) == story
  expect forwards(story) == "Sam K. pushed Sam B. off the slide."
  expect forwards("J. Smith chased Mia. Sam B. hugged Zoe. Ava tickled Sam K. Ben laughed.")
    == "Mia chased J. Smith. Zoe hugged Sam B. Sam K. tickled Ava. Ben laughed."
}

test "what's added upside down comes home with the same repairs" {
  added = "Sam B. gave Mia a big hug. Zoe lost to Sam K. Tom LOVES Ava."
  expect story_after(["Ben sang.", "sideways", "forwards", added, "home"])
    == "Ben sang. Mia gave Sam B. a small hug. Sam K. won against Zoe. Ava HATES Tom."
}
