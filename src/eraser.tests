import ./lessons { Lesson }

fn zorble_taught() -> Vocabulary { Vocabulary.of([Lesson { kind: :verb, word: "zorble" }]) }

// Each of the texts is erased where it first comes in the line.
fn left_of(line: Str, texts: [Str], taught: Vocabulary = Vocabulary.of([])) -> List<Text> {
  erased = texts.map(text => {
    start = line.find_bytes(text) else panic("the line has the text")
    Origin { move: 3, start, end: start + text.size }
  })

  left = sentences_left(line, 3, erased, taught)
  expect left.all(typed => line[typed.start..typed.end] == typed.text)
  left.map(typed => typed.text)
}

test "only the erased sentences go" {
  line = "Zoë ran.Tom hid!  Mia sang"
  expect left_of(line, []) == ["Zoë ran.", "Tom hid!", "Mia sang"]
  expect left_of(line, ["Tom hid!"]) == ["Zoë ran.", "Mia sang"]
  expect left_of(line, ["Mia sang", "Zoë ran."]) == ["Tom hid!"]
  expect left_of(line, ["Tom hid!", "Mia sang", "Zoë ran."]).is_empty()
}

test "what's erased from one line stays in another" {
  expect sentences_left("Mia ran.", 4, [Origin { move: 3, end: 8 }], zorble_taught()).size == 1
}

test "an erased sentence that a lesson has split is all gone" {
  line = "Zoe ran. Mia zorbles at 3 p.m. Tom hid. Ben sang."
  expect left_of(line, [], zorble_taught()).size == 4
  expect left_of(line, ["Mia zorbles at 3 p.m. Tom hid."], zorble_taught())
    == ["Zoe ran.", "Ben sang."]
}

test "an erased sentence that has lost its lesson doesn't take its neighbors with it" {
  parts: List<Str> = ["Zoë zorbles at 3 p.m.", "Ben zorbles Sam B.", "Tom hid."]
  line = parts.join(" ")
  expect left_of(line, [], zorble_taught()).size == 3 and left_of(line, []) == [line]
  expect left_of(line, [parts[0]]) == ["Ben zorbles Sam B. Tom hid."]
  expect left_of(line, [parts[1]]) == ["Zoë zorbles at 3 p.m.", "Tom hid."]
  expect left_of(line, [parts[2]]) == ["Zoë zorbles at 3 p.m. Ben zorbles Sam B."]
  expect left_of(line, [parts[2], parts[0]]) == ["Ben zorbles Sam B."]
}
