// Nouns that share an owner or an article, as in "my mum and dad".
import ./helpers { expect_lesson, expect_taught, story_after }

test "my mum and dad each take their own lesson" {
  lessons: List<Str> = ["teach noun mum dad", "teach noun grandma grandpa"]
  story = "I hugged my mum and dad. They laughed. Mia's grandma and grandpa pushed Tom."
  expect_taught(
    lessons,
    story,
    "I hugged my dad and mum. They cried. Mia's grandpa and grandma pulled Tom.",
  )
  expect story_after(lessons + [story, "sideways", "forwards"])
    == "My dad and mum hugged me. They cried. Tom pulled Mia's grandpa and grandma."
  expect_lesson("teach noun mum dad", "Mia's mum and dad came.", "Mia's dad and mum went.")
}

test "a comma joins them too, and a capital still makes a name" {
  expect_taught(
    ["teach noun mother father", "teach noun mum dad"],
    "Tom hugged a cat. Mia's mother, father and sister clapped. My mum and Dad sang.",
    "Tom hugged a cat. Mia's father, mother and sister clapped. My dad and Dad sang.",
  )
}
