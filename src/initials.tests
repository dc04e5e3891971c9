import ./helpers { Swing, backwards, forwards, sideways, story_after }
import ./tokens

test "an initial is part of its name" {
  story = "Sam B. pushed Sam K. off the slide."
  expect backwards(story) == story
  expect forwards(story) == "Sam K. pushed Sam B. off the slide."
  expect forwards("J. Smith chased Mia. Sam B. hugged Zoe. Ava tickled Sam K. Ben laughed.")
    == "Mia chased J. Smith. Zoe hugged Sam B. Sam K. tickled Ava. Ben laughed."
}

test "what's added upside down comes home with the same repairs" {
  added = "Sam B. gave Mia a big hug. Zoe lost to Sam K. Tom LOVES Ava."
  expect story_after(["Ben sang.", "sideways", "forwards", added, "home"])
    == "Ben sang. Mia gave Sam B. a small hug. Sam K. won against Zoe. Ava HATES Tom."
}

// The places where a name can stand.
const stories = [
  "_ pushed Mia.",
  "Mia pushed _.",
  "Mia pushed _ off the slide!",
  "Did _ push Mia?",
  "(_ pushed Mia.)",
  "_ and Tom like the dogs.",
  "Mia, _ and Tom pushed Zoe.",
  "Mia hugged _, and Tom hid.",
  "Mia hid and Tom pushed _.",
  "_'s dog chased Mia.",
  "Mia pushed _’s dog.",
  "_'s pushing Mia.",
  "_'ll push Mia.",
  "Mia gave _ a big hug.",
  "Mia lost to _.",
  "Mia pushed her friend _.",
  "A dog called _ pushed Mia.",
  "On Monday _ pushed Mia.",
  "Then _ pushed Mia.",
  "_ ran. He fell. Mia hugged him.",
  "Mia pushed _. Tom hid.",
  "_ LOVES Mia.",
  "Zoe said _ LOVES Mia.",
  `"I gave _ a big hug," said Mia to Tom.`,
  `Mia said "I like _." Tom hid.`,
  `Mia said "I like _. Stop it."`,
  "Mia said '_'s hat is big.'",
]

// The name's own dot does for a full stop.
fn named(story: Str, name: Str) -> Text { story.replace("Zork", name).replace("..", ".") }

test "a name with an initial goes wherever a plain name does, whole and with one dot" (
  swings: List<Swing>,
  is_added_upside_down: Bool,
) {
  moves = swings.first_items(3).map(swing => swing.name)
  for story in stories {
    plain = story.replace("_", "Zork")
    expected = play(plain, moves, is_added_upside_down)
    for name in [
      "Sam B.", "Sam A.", "Sam I.", "Will É.", "Hope B.", "Giles B.", "Summer B.", "Mr. B.",
    ] {
      expect play(named(plain, name), moves, is_added_upside_down) == named(expected, name)
    }
  }
}

fn play(story: Str, swings: List<Str>, is_added_upside_down: Bool) -> Text {
  story_after(if is_added_upside_down { swings + [story, "home"] } else { [story] + swings })
}

test "a name may begin with initials if it begins the sentence, or have one inside it" {
  name = each("J. Smith", "A. Smith", "J. K. Smith", "J.K. Smith", "Mr. J. Smith", "Sam B. Smith")
  expect forwards("Zoe hid. {name} chased Mia.") == "Zoe hid. Mia chased {name}."
  expect backwards("Zoe hid. {name} chased Mia.") == "{name} chased Mia. Zoe hid."
}

test "the initial tells two of a name apart, and doesn't hide who's a she" {
  expect backwards("Sam B. met Sam K. Sam K. ran. He fell.")
    == "Sam K. fell. He ran. Sam B. met him."
  expect forwards("Tom pushed Mia B., didn't he?") == "Mia B. pushed Tom, didn't she?"
  expect forwards("Sam B.K. pushed Sam K.B.'s dog.") == "Sam K.B.'s dog pushed Sam B.K."
  expect forwards("SAM B. PUSHED MIA.") == "MIA PUSHED SAM B."
  expect forwards("tom B. pushed Mia.") == "Mia pushed Tom B."
}

fn split(line: Str) -> List<Text> { tokens.sentences(line).map(typed => typed.text) }

test "its dot ends a sentence just when the dot of p.m. would" {
  before = each("Mia pushed Sam", "Mia and Sam", "With Sam", "Mia is Sam", `"Mia pushed Sam`)
  for after in ["Tom hid.", "and Tom hid.", "I hid.", "3 hid.", `"Hush!"`, "— Tom hid.", "(Oh.)"] {
    expect split("{before} B. {after}").map(sentence => sentence.replace("B.", "p.m."))
      == split("{before} p.m. {after}")
  }
}

test "any other letter and dot ends a sentence, as it did" {
  first = each("We picked B.", "Mia pushed J.", "Pick B.", "Zoe got an A.", "So did I.", "Sam b.")
  expect split("{first} Tom laughed.") == [first, "Tom laughed."]
  expect split("{first} then we hid.") == [first, "then we hid."]
  expect split("I... Tom hid.") == ["I...", "Tom hid."]
}
