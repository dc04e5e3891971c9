// Nouns that share an owner or an article, as in "my mum and dad".
import ./helpers { expect_lesson, expect_taught, story_after }

test "my mum and dad each take their own lesson" {
  lessons: List<Str> = ["teach noun mum dad", "teach noun grandma grandpa"]
  story = "I hugged my mum and dad. They laughed. Mia's grandma and grandpa pushed Tom."
  expect_taught(
    lessons,
    story,
    "I hugged my dad and mum. They cried. Mia's grandpa and grandma pulled Tom.",
  )
  expect story_after(lessons + [story, "sideways", "forwards"])
    == "My dad and mum hugged me. They cried. Tom pulled Mia's grandpa and grandma."
  expect_lesson("teach noun mum dad", "Mia's mum and dad came.", "Mia's dad and mum went.")
}

test "a comma joins them too, and a capital still makes a name" {
  expect_taught(
    ["teach noun mother father", "teach noun mum dad"],
    "Tom hugged a cat. Mia's mother, father and sister clapped. My mum and Dad sang.",
    "Tom hugged a cat. Mia's father, mother and sister clapped. My dad and Dad sang.",
  )
}

// Each pair is taught, and stands for the _ and the # of a frame.
const pairs: List<(Text, Text)> = [
  ("mum", "dad"),
  ("mummy", "daddy"),
  ("mother", "father"),
  ("grandma", "grandpa"),
  ("granny", "grandad"),
  ("brother", "sister"),
  ("daisy", "lily"),
  ("cat", "zorble"),
]

// Only the taught nouns have opposites.
const frames = [
  "I hugged my _ and #.",
  "I hugged my _ or #.",
  "I hugged a _ and #.",
  "I hugged my purple _ and purple #.",
  "I hugged my _, # and dog.",
  "I hugged my dog, _, and #.",
  "I hugged my teddy bear, _ and #.",
  "I hugged my _ and #'s dog.",
  "I hugged my _ and # and then I hid.",
  "I hugged my _ and #, and Tom hid.",
  "I showed my _ and # a hat.",
  "I saw my _ and # hop.",
  "I hopped to the park by my _ and #.",
  "Mia's _ and # hopped.",
  "The _ and # are here.",
  "Her _ or # has hopped.",
  "My _ and #'s dog hopped.",
  "On Monday my _ and # hopped.",
  "When my _ and # hopped, I hid.",
  "When I hid my _ and # hopped.",
  "I hid and my _ and # hopped.",
  "I think my _ and # hopped.",
  "I heard my _ and # were here.",
  "I know that my _ and # hopped.",
  "Did my _ and # hop?",
  "Have my _ and # hopped?",
  "I HUGGED MY _ AND #.",
]

fn filled(frame: Str, one: Str, other: Str) -> Text {
  text = frame.replace("_", one).replace("#", other)
  if frame == frame.upper_ascii() { text.upper_ascii() } else { text }
}

test "nouns that share an owner or an article each take their own lesson" {
  (one, other) = each(pairs)
  for frame in frames {
    // A turned list has no comma before its "and".
    turned = filled(frame, other, one)
    expect_taught(
      ["teach noun {one} {other}"],
      filled(frame, one, other),
      turned.replace("{other}, and {one}", "{other} and {one}"),
    )
  }
}

test "so do those that are spelled like a verb or a quality" {
  word = each("watch", "swing", "orange")
  frame = each("My _ and # fell.", "Mia has a red _ and #.", "Mia hugged the _ and #.")
  expect_lesson(
    "teach noun hat {word}",
    filled(frame, "hat", word),
    filled(frame.replace("fell", "rose"), word, "hat"),
  )
}

test "the noun with the owner may come second" {
  expect_lesson("teach noun mum dad", "I hugged dad and my mum.", "I hugged mum and my dad.")
  expect_lesson("teach noun mum dad", "I saw mum, dad and my dog.", "I saw dad, mum and my dog.")
}

test "dad is still a name if he begins an event, or isn't joined to a noun with an owner" {
  (typed, turned) = each(
    ("I hugged my mum and dad hid.", "I hugged my dad and Dad hid."),
    ("I hugged my mum and dad is here.", "I hugged my dad and Dad is here."),
    ("I hugged my mum and dad's dog hid.", "I hugged my dad and Dad's dog hid."),
    ("I hug my mum and dad snores.", "I hug my dad and dad snores."),
    ("I showed Tom a hat and dad hid.", "I showed Tom a hat and Dad hid."),
    ("When I hugged my mum, dad hid.", "When I hugged my dad, Dad hid."),
    ("At the party, mum and dad hid.", "At the party, mum and Dad hid."),
    ("After the party, dad hid.", "After the party, Dad hid."),
    ("I hid in the park and mum and dad hid.", "I hid in the park and mum and Dad hid."),
    ("I hugged dad and my mum hid.", "I hugged dad and my dad hid."),
    ("I hugged mum and dad.", "I hugged mum and dad."),
    ("I hugged Tom and dad.", "I hugged Tom and dad."),
    ("I showed mum a hat and dad a kite.", "I showed mum a hat and dad a kite."),
    ("I showed a hat to dad and a kite to mum.", "I showed a hat to dad and a kite to mum."),
    (`"Hold the ball, dad," said Mia.`, `"Hold the ball, dad," said Mia.`),
    ("Look at the dog, dad!", "Look at the dog, dad!"),
  )
  expect_taught(["teach noun mum dad"], typed, turned)
}

test "mum and dad stay a pair before another doer" {
  next = each("Tom", "we")
  expect_lesson(
    "teach noun mum dad",
    "I hugged my mum and dad and {next} hid.",
    "I hugged my dad and mum and {next} hid.",
  )
}

test "they move together before another event" {
  rest = each(" and we hid", ", and Tom hid")
  expect story_after(["I hugged my mum and dad{rest}.", "forwards"])
    == "My mum and dad hugged me{rest}."
}
