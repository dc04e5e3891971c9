import ./helpers { forwards, story_after }

test "no swing cuts a name in two" {
  expect forwards("Mia gave Mr. Smith a hug.") == "Mr. Smith gave Mia a hug."
  expect forwards("Mia hugged my teacher Mrs. Green.") == "My teacher Mrs. Green hugged Mia."
  expect forwards("On Monday Tom Smith pushed Mia.") == "On Monday Mia pushed Tom Smith."
}
