expect traits_of_noun("puppies") == Traits { kind: :animal, pronoun: :they, is_plural: true }
expect traits_of_noun("children") == Traits { kind: :person, pronoun: :they, is_plural: true }
expect traits_of_noun("princess") == Traits { kind: :person, pronoun: :she }
expect traits_of_noun("zorble") == Traits { kind: :thing, pronoun: :it }
expect traits_of_name("mr.").pronoun == :he and traits_of_name("zork").pronoun is none
