fn settled(line: Str) -> Text {
  settle_capitals(tokens.sentences(line)[0].tokens).map(token => token.text).join(" ")
}

expect settled("The dog met mia and i") == "the dog met Mia and I"
expect settled("Zork's mum met Happy") == "Zork's mum met Happy"

expect ["Dogs ran", "Giles runs", "Rain fell"].map(line => settled(line))
  == ["dogs ran", "Giles runs", "rain fell"]

expect ["Will ran", "Will you run", "Lucky ran", "Lucky dogs ran"].map(line => settled(line))
  == ["Will ran", "will you run", "Lucky ran", "lucky dogs ran"]

expect traits_of_noun("puppies") == Traits { kind: :animal, pronoun: :they, is_plural: true }
expect traits_of_noun("children") == Traits { kind: :person, pronoun: :they, is_plural: true }
expect traits_of_noun("princess") == Traits { kind: :person, pronoun: :she }
expect traits_of_noun("zorble") == Traits { kind: :thing, pronoun: :it }
expect traits_of_name("mr.").pronoun == :he and traits_of_name("zork").pronoun is none

test "a name keeps its capitals, even where its words are ordinary ones" {
  line = each(
    "Miss Green ran",
    "Miss ran",
    "Aunt Sally ran",
    "Auntie ran",
    "Snow White met Mrs. May",
    "Little Red Riding Hood pushed Drew",
    "Lucky scared Mia",
  )
  expect settled(line) == line
}

expect ["Miss the ball", "Poor Tom ran", "Poor tired dogs ran", "I miss cake", "mr green ran"].map(
  line => settled(line)
) == ["miss the ball", "poor Tom ran", "poor tired dogs ran", "I miss cake", "Mr Green ran"]
