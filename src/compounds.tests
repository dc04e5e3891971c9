// Things with two-word names, whose second word could be something other than a noun.
import ./helpers { expect_taught, forwards, sideways, story_after }

test "the second word of a thing's name gets no verb's ending or opposite" {
  expect sideways("The school trip was fun. The bus ride was long. The dog walk is long.")
    == "The school trip was boring. The bus ride was short. The dog walk is short."
}

test "a thing with a two-word name moves whole" {
  expect forwards("We had a water fight.") == "A water fight had us."
  expect forwards("The bus ride frightened Mia.") == "Mia frightened the bus ride."
  story = "Mia loved the bike ride. The snowball fight frightened the dog."
  expect forwards(story) == "The bike ride loved Mia. The dog frightened the snowball fight."
  expect story_after([story, "forwards", "A school play tickled Tom.", "home"])
    == "{story} Tom tickled a school play."
}

test "its second word takes a noun's lesson, and no verb's" {
  lessons: List<Str> = ["teach verb ride drive", "teach noun ride race"]
  story = "Mia loved the bus ride. Tom rode a bike."
  expect_taught(lessons, story, "Mia hated the bus race. Tom drove a bike.")
  expect story_after(lessons + [story, "sideways", "forwards"])
    == "The bus race hated Mia. A bike drove Tom."
}

test "after see or make, the second word is still a verb" {
  story = "Mia saw the dog run. Tom made the baby laugh."
  expect forwards(story) == "The dog saw Mia run. The baby made Tom laugh."
  expect story_after([story, "forwards", "sideways"])
    == "The dog saw Mia walk. The baby made Tom cry."
}
