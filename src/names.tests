import ./helpers { forwards, story_after }

test "no swing cuts a name in two" {
  expect forwards("Mia gave Mr. Smith a hug.") == "Mr. Smith gave Mia a hug."
  expect forwards("Mia hugged my teacher Mrs. Green.") == "My teacher Mrs. Green hugged Mia."
  expect forwards("On Monday Tom Smith pushed Mia.") == "On Monday Mia pushed Tom Smith."
}

const stories = [
  "_ pushed Mia.",
  "Mia pushed _'s dog.",
  "Mia gave _ a hug.",
  "Mia told _ my secret.",
  "Mia gave a hat to _.",
  "Mia hugged my friend _.",
  "My friend _ hugged Mia.",
  "A dog called _ chased Mia.",
  "Mia chased a dog called _.",
  "On Monday _ pushed Mia.",
  "In New York _ pushed Mia.",
]

test "a name of several words goes wherever a name of one does" {
  story = each(stories)
  for name in ["Tom Smith", "Mr. Smith", "Miss Green", "Uncle Ben", "Mr. Tom Smith"] {
    for swing in ["forwards", "sideways", "backwards"] {
      told = story_after([story.replace("_", "Zork"), swing]).replace("Zork", name)
      expect story_after([story.replace("_", name), swing]) == told
    }
  }
}

test "two names stay two, and nobody moves if they may be one" {
  expect forwards("Mia showed Tom Zoe.") == "Tom showed Mia Zoe."
  expect forwards("Mia gave Mr. Green Sam's hat.") == "Mr. Green gave Mia Sam's hat."
  expect forwards("Mia told Miss Tom hid.") == "Miss told Mia Tom hid."
  expect forwards("On Monday Mary Jane pushed Tom.") == "On Monday Tom pushed Mary Jane."
  expect forwards("Mia told Tom Sam hid.") == "Tom told Mia Sam hid."
  expect forwards("When Mia hugged my friend Tom Zoe hid.")
    == "When my friend Tom hugged Mia Zoe hid."
  story = each(
    "Mia told Tom Smith.",
    "Mia gave Tom Lego this morning.",
    "Mia gave Tom Smith's ball to Zoe.",
  )
  expect forwards(story) == story
}
