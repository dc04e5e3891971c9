import ./helpers { sideways, story_after }

test "to and from turn with their verb" {
  expect sideways("Mia threw the ball to Tom.") == "Mia caught the ball from Tom."
  expect sideways("Lily took the bucket from Max.") == "Lily gave the bucket to Max."
  expect sideways("Ben is selling a cake to Zoe.") == "Ben is buying a cake from Zoe."
  expect sideways("Sam throws a stick at Ava.") == "Sam catches a stick from Ava."
}

test "any other to stays" {
  expect sideways("Dad gave me a lolly to eat.") == "Dad took me a lolly to eat."
  expect sideways("Emma took her dog to the park.") == "Emma gave her dog to the park."
}

test "the writer's own at comes back" {
  story = "Sam throws a stick at Ava."
  expect story_after([story, "forwards", "sideways", "sideways"]) == "Ava throws a stick at Sam."
}

test "a sentence that's added upside down comes home with the same repairs" {
  added = "Mia caught the ball from Tom. We had fun."
  expect story_after(["Ben sang.", "sideways", "forwards", added, "home"])
    == "Ben sang. Tom threw the ball to Mia. We had fun."
}
