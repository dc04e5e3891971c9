// A shout is read in one module and told in another, so these try it from end to end.
import ./helpers { backwards, forwards, sideways, story_after }

test "a shouted verb, helper or pronoun keeps its capitals" {
  story = "Mia LOVES Tom. I HATE Ben. Zoe DOESN'T like the dogs. Ava IS happy. Max pushed ME!"
  expect sideways(story)
    == "Mia HATES Tom. I LOVE Ben. Zoe DOESN'T dislike the dogs. Ava IS sad. Max pulled ME!"
  expect story_after([story, "sideways", "forwards"])
    == "Tom HATES Mia. Ben LOVES me. The dogs DON'T dislike Zoe. Ava IS sad. I pulled Max!"
  expect backwards("Mia LOVES Tom.") == "Mia LOVES Tom."
  expect forwards("Mia pushed HIM.") == "HE pushed Mia."
}
