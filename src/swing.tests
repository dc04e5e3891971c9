fn event(typed: Str) -> Sentence { Sentence { typed, clauses: [] } }

test "time reverses the sentences, and the other swings keep their order" {
  story = Story { sentences: [event("one"), event("two"), event("three")] }
  expect over(story, :time).sentences.map(sentence => sentence.typed) == ["three", "two", "one"]
  expect over(story, each(Way.roles, Way.opposites)).sentences.map(sentence => sentence.typed)
    == ["one", "two", "three"]
}

test "a word becomes its twin only in the twin's own swing" {
  little = Word { text: "little", twin: Twin { text: "big", way: :opposites } }
  expect turn_word(little, :opposites).text == "big"
  expect turn_word(little, each(Way.roles, Way.time)) == little
}

test "a doer with no receiver stays the doer" {
  clause = Clause { pieces: [:doer], doer: Phrase { who: 0, nouns: [] } }
  expect turn_clause(clause, :roles) == clause
}
