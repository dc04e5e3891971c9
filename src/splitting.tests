import ./lessons { Lesson }

fn zorble_taught() -> Vocabulary { Vocabulary.of([Lesson { kind: :verb, word: "zorble" }]) }

// Each of the texts is erased where it first comes in the line. Returns the sentences that stay.
fn left_of(line: Str, texts: [Str], taught: Vocabulary = Vocabulary.of([])) -> List<Text> {
  erased = texts.map(text => {
    start = line.find_bytes(text) else panic("the line has the text")
    Erasure { move: 4, gap: Origin { move: 3, start, end: start + text.size } }
  })

  left = sentences_cut(line, 3, erased, taught).filter(typed => {
    not erased.any(each => each.gap.meets(Origin { move: 3, start: typed.start, end: typed.end }))
  })

  expect left.all(typed => line[typed.start..typed.end] == typed.text)
  left.map(typed => typed.text)
}

test "only the erased sentences go" {
  line = "Zoë ran.Tom hid!  Mia sang"
  expect left_of(line, []) == ["Zoë ran.", "Tom hid!", "Mia sang"]
  expect left_of(line, ["Tom hid!"]) == ["Zoë ran.", "Mia sang"]
  expect left_of(line, ["Mia sang", "Zoë ran."]) == ["Tom hid!"]
  expect left_of(line, ["Tom hid!", "Mia sang", "Zoë ran."]).is_empty()
}

test "what's erased from one line stays in another" {
  erased = [Erasure { move: 5, gap: Origin { move: 3, end: 3 } }]
  expect sentences_cut("Mia ran.", 4, erased, zorble_taught()).map(each => each.text)
    == ["Mia ran."]
}

test "an erased sentence that a lesson has split is all gone" {
  line = "Zoe ran. Mia zorbles at 3 p.m. Tom hid. Ben sang."
  expect left_of(line, [], zorble_taught()).size == 4
  expect left_of(line, ["Mia zorbles at 3 p.m. Tom hid."], zorble_taught())
    == ["Zoe ran.", "Ben sang."]
}

test "an erased sentence that has lost its lesson doesn't take its neighbors with it" {
  parts: List<Str> = ["Zoë zorbles at 3 p.m.", "Ben zorbles Sam B.", "Tom hid."]
  line = parts.join(" ")
  expect left_of(line, [], zorble_taught()).size == 3 and left_of(line, []) == [line]
  expect left_of(line, [parts[0]]) == ["Ben zorbles Sam B. Tom hid."]
  expect left_of(line, [parts[1]]) == ["Zoë zorbles at 3 p.m.", "Tom hid."]
  expect left_of(line, [parts[2]]) == ["Zoë zorbles at 3 p.m. Ben zorbles Sam B."]
  expect left_of(line, [parts[2], parts[0]]) == ["Ben zorbles Sam B."]
}
