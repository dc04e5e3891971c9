import ./helpers { backwards, forwards, sideways }

test "the verb of a question keeps its form" {
  expect sideways("Who did Tom push?") == "Who did Tom pull?"
  expect backwards("Why did Mia run and Tom hide") == "Why did Mia run and Tom hide."
  expect forwards("Have you seen Tom") == "Has Tom seen you."
}

test "the words that ask stay in front" {
  story = each("Which dog did Mia chase?", "How many dogs chased Mia?", "What has four legs?")
  expect forwards(story) == story
}

expect forwards("Isn't Tom chasing me?") == "Aren't I chasing Tom?"
expect sideways("Sam ran. Do they like Tom?") == "Sam walked. Do they dislike Tom?"
