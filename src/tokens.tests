import ./helpers { backwards, forwards }

fn split(line: Str) -> List<Text> { sentences(line).map(typed => typed.text) }

fn keys(line: Str) -> Text {
  sentences(line).flat_map(typed => typed.tokens.map(token => token.key)).join("|")
}

expect split("  Mia  ran.  Tom fell!? zoe hid") == ["Mia  ran.", "Tom fell!?", "zoe hid"]
expect split("Mia ran.Tom fell.") == ["Mia ran.", "Tom fell."]
expect split("Mr. Fox ran 3.5 miles... and fell.") == ["Mr. Fox ran 3.5 miles... and fell."]
expect split(" ").is_empty()

test "speech stays with its speaker" {
  expect split(`"Stop! Wait!" Mia said. Tom ran.`) == [`"Stop! Wait!" Mia said.`, "Tom ran."]
  expect split(`Mia said "Stop!" Tom ran.`) == [`Mia said "Stop!"`, "Tom ran."]
  expect split("‘Don’t go!’ said Zoë. She hid.") == ["‘Don’t go!’ said Zoë.", "She hid."]
}

expect keys("Mia’s merry-go-round,the dogs' ball") == "mia's|merry-go-round|,|the|dogs'|ball"
expect keys(`She's glad. "I'm not."`) == `she|is|glad|.|"|i'm|not|.|"`

test "splitting loses nothing but the space between sentences" (line: Text) {
  expect unicode.words(split(line).join("")).join("") == unicode.words(line).join("")
}

test "a contraction before a verb and its object is has or had" {
  expect keys("She's shut the gate") == "she|has|shut|the|gate"
  expect keys("He'd scared Mia") == "he|had|scared|mia"
  expect keys("He'd shut it") == "he|would|shut|it"
  rest = each("scared", "scared all day", "scared the dog will bite", "called mia")
  expect keys("She's {rest}") == "she|is|{rest.replace(" ", "|")}"
}

const scraps: List<Str> = [
  "Mia",
  "ran",
  "Zoë",
  "she’s",
  "Mr.",
  "3",
  "😀",
  ".",
  ".",
  "!",
  "?",
  "…",
  ",",
  "\"",
  "'",
  "“",
  "”",
  "(",
  ")",
  "—",
  " ",
  " ",
  " ",
  "  ",
  "\t",
  "\u{a0}",
  "\u{3000}",
]

test "each sentence is a piece of the line, byte for byte and in order" (picks: List<u8>) {
  line = picks.map(pick => scraps[Int(pick) % scraps.size]).join("")
  var rest = unicode.trim(line)
  for sentence in split(line) {
    expect not sentence.is_empty() and sentence == unicode.trim(sentence)
    expect rest.starts_with(sentence)
    rest = unicode.trim(rest[sentence.size..])
  }

  expect rest == ""
}

test "the dot of a short form doesn't end a sentence" {
  expect backwards("Mia went to St. James Park.") == "Mia went to St. James Park."
  expect backwards("Mia ran at 3 p.m. and Tom hid.") == "Tom hid and Mia ran at 3 p.m."
}

test "an apostrophe or an inch doesn't begin a speech" {
  expect backwards("Mia sang 'til lunch. Tom hid.") == "Tom hid. Mia sang 'til lunch."
  expect backwards(`It is 6" tall. Tom hid.`) == `Tom hid. It is 6" tall.`
}

const tricky_sentences = [
  "Mia sang.",
  "Mia sang at 3 p.m.",
  "At 9 a.m. Tom hid.",
  "Zoe hid at 4 P.M. today!",
  "The U.S.A. is far.",
  "St. George hid.",
  "Ben is at St. Mary's.",
  "Ben is on High St.",
  "Prof. Plum is on Mt. Fuji.",
  "Jam is red, blue etc.",
  "Jam is red, blue etc. again.",
  "Zoe got an A.",
  "Tom sang 'til lunch.",
  "Tom sang ‘til lunch.",
  "'Twas brillig.",
  `Ben is 4' 6" now.`,
  "The dogs' hats are red.",
  `Mia said "I am 6".`,
  "Mia said 'hush'.",
  "Mia said 'cause it is red'.",
]

test "any two sentences on a line are told apart, and time only exchanges them" {
  first = each(tricky_sentences)
  for second in tricky_sentences {
    expect split("{first} {second}") == [first, second]
    expect backwards("{first} {second}") == "{second} {first}"
  }
}

test "a short form is understood as its long form is" {
  expect forwards("Mia hugged Prof. Plum at 3 p.m.") == "Prof. Plum hugged Mia at 3 p.m."
  expect forwards("Mia got 'em.") == "They got Mia."
  expect forwards("Mia hid 'cause Tom pushed Zoe.") == "Mia hid because Zoe pushed Tom."
}
