import ./helpers { backwards, forwards, sideways }

test "an a or an that was right isn't made wrong" {
  expect sideways("Plan A is good.") == "Plan A is bad."
  expect forwards("Mia had an X-ray.") == "An X-ray had Mia."
  expect sideways(`Mia saw an "old" dog.`) == `Mia saw a "young" dog.`
}

const after_a = ["B", "U-turn", "T-shirt", "TV", "utensil", "ukulele", "UFO", "yak", "HAT", "MAP"]
const after_an = ["F", "X-ray", "MP3", "NHS van", "S-bend", "uncle", "upturn", "urn", "OWL", "hour"]

test "the article goes by the first sound, with any quote or bracket in between" {
  (open, close) = each(("", ""), ("\"", "\""), ("‘", "’"), ("(", ")"))
  for (article, nouns) in [("a", after_a[..]), ("an", after_an[..])] {
    for noun in nouns {
      for typed in ["a", "an"] {
        expect backwards("Mia drew {typed} {open}{noun}{close} thing.")
          == "Mia drew {article} {open}{noun}{close} thing."
      }
    }
  }
}

test "the letter A is never taken for an article" {
  sentence = each(
    "Plan A is here.",
    "Team A ate lunch.",
    "Team A arrived.",
    "A is for apple.",
    "Mia is in class A at school.",
    "Mia drew a or b.",
    "Mia drew an A on it.",
    "Mia got a B, not an A.",
  )

  typed = each(sentence[..], "Tom said \"{sentence}\"")
  expect backwards(typed) == typed
}

test "an article with a capital is still an article" {
  expect sideways("Mia saw A young dog.") == "Mia saw an old dog."
  expect sideways("MIA SAW A YOUNG ZORBLE.") == "MIA SAW AN OLD ZORBLE."
  expect sideways(`Mia said "A young dog! IT IS A YOUNG DOG!"`)
    == `Mia said "An old dog! IT IS AN OLD DOG!"`
}
