fn settled(line: Str) -> Text {
  settle_capitals(tokens.sentences(line)[0].tokens).map(token => token.text).join(" ")
}

expect settled("The dog met mia and i") == "the dog met Mia and I"
expect settled("Zork's mum met Happy") == "Zork's mum met Happy"

expect ["Dogs ran", "Giles runs", "Rain fell"].map(line => settled(line))
  == ["dogs ran", "Giles runs", "rain fell"]

expect ["Will ran", "Will you run", "Lucky ran", "Lucky dogs ran"].map(line => settled(line))
  == ["Will ran", "will you run", "Lucky ran", "lucky dogs ran"]

expect traits_of_noun("puppies") == Traits { kind: :animal, pronoun: :they, is_plural: true }
expect traits_of_noun("children") == Traits { kind: :person, pronoun: :they, is_plural: true }
expect traits_of_noun("princess") == Traits { kind: :person, pronoun: :she }
expect traits_of_noun("zorble") == Traits { kind: :thing, pronoun: :it }
expect traits_of_name("mr.").pronoun == :he and traits_of_name("zork").pronoun is none
