import ./game { Game }

// Types the lines into a new game, and returns its reply to the last of them.
fn reply_after(lines: [Str]) -> List<Text> {
  var session = Game.new(), reply = List<Text>()
  for line in lines { reply = session.reply(line) }
  reply
}

fn lessons_after(lines: [Str]) -> List<Text> {
  reply_after(lines + ["lessons"])
    .filter(line => line.starts_with("  "))
    .map(line => copy line[4..])
}

test "lessons are listed oldest first" {
  expect reply_after(["lessons"]) == ["There are no lessons yet."]
  expect reply_after(["Teach verb SING hum!", "keep verb take", "lessons"])
    == ["Your lessons:", "    teach verb sing hum", "    keep verb take", ""]
}

test "teach, keep and forget show the story as it now is" {
  expect reply_after([each("teach noun cat dog", "keep noun cat")])
    == ["Learned.", "There's no story yet. Type a sentence to begin one.", ""]
  expect reply_after(["keep verb hop", "Mia pushed Tom.", "forwards", "forget verb hop"])
    == ["Forgotten.", "Inside out (forwards):", "    Tom pushed Mia.", ""]
}

test "a new lesson replaces, whole, any of its kind that has either word" {
  earlier: List<Str> = [
    "teach noun cat dog", "teach noun hen fox", "keep verb dog", "keep noun owl",
  ]
  expect lessons_after(earlier + ["teach noun fox dog"])
    == ["keep verb dog", "keep noun owl", "teach noun fox dog"]
  expect lessons_after(earlier + ["keep noun dog"])
    == ["teach noun hen fox", "keep verb dog", "keep noun owl", "keep noun dog"]
}

test "forget drops the whole lesson that has the word" {
  expect lessons_after(["teach noun cat dog", "keep verb dog", "forget noun {each("cat", "dog")}"])
    == ["keep verb dog"]
}

test "a forget with no lesson leaves nothing to undo" {
  lines: List<Str> = ["teach verb like love", each("forget noun like", "forget verb liked")]
  expect reply_after(lines) == ["I have no lesson for that word."]
  expect lessons_after(lines + ["undo"]).is_empty()
}

test "undo takes back a teach, a keep or a forget" {
  earlier: List<Str> = ["teach noun cat dog", "keep verb hop"]
  line = each("teach noun cat hen", "keep noun dog", "forget noun cat")
  expect lessons_after(earlier + [line, "undo"]) == lessons_after(earlier)
}

test "new keeps the lessons" {
  expect lessons_after(["keep verb hop", "Mia ran.", "new"]) == ["keep verb hop"]
  expect reply_after(["Mia ran.", "new", "Tom hid.", "keep verb hop"])
    == ["Learned.", "The real afternoon:", "    Tom hid.", ""]
}
