// Words that end in -ly and aren't adverbs.
import ./helpers { forwards, story_after }

test "a quality that ends in -ly moves with its noun" {
  expect forwards("A cuddly bear hugged Mia.") == "Mia hugged a cuddly bear."
  story = "Mia hugged her cuddly toy. A prickly hedgehog bit Ben. Tom found a wriggly worm. "
    + "Dad wore a big woolly hat."
  expect forwards(story)
    == "Mia's cuddly toy hugged her. Ben bit a prickly hedgehog. A wriggly worm found Tom. "
      + "A big woolly hat wore Dad."
  expect story_after([story, "forwards", "sideways"])
    == "Mia's cuddly toy hugged her. Ben bit a prickly hedgehog. A wriggly worm lost Tom. "
      + "A small woolly hat wore Dad."
}

expect story_after(["Ben quickly chased a really big cat.", "forwards", "sideways"])
  == "A really small cat slowly chased Ben."

const after_articles = [
  "A _ bear hugged Mia.",
  "Mia hugged her _ toy.",
  "Tom's _ toys frighten Mia.",
  "Mia hugged a big _ bear.",
  "Mia hugged a _ big bear.",
  "Mia hugged a very _ bear.",
  "Mia hugged a really _ bear.",
  "Mia hugged a soft and _ bear.",
  "Mia hugged a _ and soft bear.",
  "The _, fluffy bear quickly chased Mia.",
  "The soft, _ bear chases Mia.",
  "Mia found two _ zorbles.",
  "Mia hugged a cat and a _ bear.",
  "The girl with the _ hat hugged Mia.",
  "Did the _ bear hug Mia?",
  "Mia gave the _ bear to Tom.",
  "Mia loved the _ bus ride.",
  "A _ bear hugged Mia. It bit Tom. Zoe hugged the bear.",
]

const elsewhere = [
  "_ bears frighten Mia.",
  "_ swings frighten Mia.",
  "Mia hugged _ bears.",
  "Mia hugged the _ one.",
  "The bear was _ and Mia hugged it.",
  "Mia made her _.",
]

fn expect_like(word: Str, plain: Str, frame: Str) {
  for way in ["forwards", "sideways", "backwards"] {
    expect story_after([capitalize(frame.replace("_", word)), way])
      == story_after([capitalize(frame.replace("_", plain)), way])
        .replace(plain, word)
        .replace(capitalize(plain), capitalize(word))
  }
}

test "a common quality in -ly does as purple does, wherever it stands" {
  word = each("cuddly sparkly wriggly prickly woolly bubbly frilly grizzly wiggly".words().list())
  for frame in after_articles[..] + elsewhere { expect_like(word, "purple", frame) }
}

test "so does any word in -ly between an article and its noun" (picks: [u8; 3]) {
  word = "z{picks.map(pick => "{Char('a' + pick % 26)}").join("")}ly"
  for frame in after_articles { expect_like(word, "purple", frame) }
}

test "a noun in -ly does as any other does" {
  word = each("welly", "telly", "brolly", "firefly")
  frame = each("Mia lost her _.", "The _ hit Mia.", "Mia loved the school _.")
  expect_like(word, "zorble", frame)
}

test "an adverb stays with its verb, or with the quality that it's about" {
  (typed, turned) = each(
    ("Mia hugged her warmly.", "She hugged Mia warmly."),
    ("Mia hugged her warmly last night.", "She hugged Mia warmly last night."),
    ("The light eventually frightened dogs.", "Dogs eventually frightened the light."),
    ("The light eventually glomps Mia.", "The light eventually glomps Mia."),
    ("Eventually worms frightened Mia.", "Eventually Mia frightened worms."),
    ("Tom's wildly chasing Mia.", "Mia is wildly chasing Tom."),
    ("Mia hugged a terribly big cat.", "A terribly big cat hugged Mia."),
    ("A nicely painted cat hugged Mia.", "Mia hugged a nicely painted cat."),
    ("Kelly chased Mia.", "Mia chased Kelly."),
  )
  expect forwards(typed) == turned
}
