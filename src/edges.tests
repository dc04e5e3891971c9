import ./helpers { forwards }

test "the doer and the receiver each move whole" {
  expect forwards("We played hide and seek.") == "Hide and seek played us."
  expect forwards("We played a game of catch.") == "A game of catch played us."
}

test "the verb stays between them" {
  expect forwards("We took turns on the swing.") == "The swing took turns on us."
  expect forwards("My dog looks like a wolf.") == "A wolf looks like my dog."
  expect forwards("The dog has scared Mia.") == "Mia has scared the dog."
  expect forwards("Tom has lost Ben.") == "Ben has lost Tom."
}

test "a name moves with its capitals" {
  expect forwards("Miss Green helped me.") == "I helped Miss Green."
}
