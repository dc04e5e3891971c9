import ./game { Game }

const refusal = "I can't learn that. Try plain words, like run, cat or big."

fn expect_refused(line: Str) {
  var session = Game.new()
  for earlier in ["teach noun cat dog", "Mia ran."] { _ = session.reply(earlier) }
  expect session.reply(line) == [refusal]
  expect session.reply("lessons") == ["Your lessons:", "    teach noun cat dog", ""]
  expect session.reply("undo")[1] == "There's no story yet. Type a sentence to begin one."
}

fn expect_word_refused(kind: Str, word: Str) {
  for line in ["keep # _", "teach # _ hop", "teach # cat _"] {
    expect_refused(line.replace("#", kind).replace("_", word))
  }
}

test "a word can't be its own opposite" {
  expect_refused(each("teach noun cat cat", "teach verb Hop HOP", "teach noun CAFÉ café"))
}

test "some words are refused as any kind" {
  refused = """
    r2d2 3 cat's x-ray 😀 morning before first end finally be been is have do can will
    a the this she her myself hers who everyone nothing three sixty of with under and because
    """
  kind = each(Kind.all)
  for word in refused.words() { expect_word_refused(kind.name, word) }
}

test "another form of a known verb or noun is refused" {
  for word in ["ran", "runs", "running", "sung", "hopped", "done"] {
    expect_word_refused("verb", word)
  }

  for word in ["cats", "mice", "people", "puppies", "aunties", "beaches"] {
    expect_word_refused("noun", word)
  }
}

test "a word that only looks like one of those is learned" {
  line = each(
    "teach verb like love",
    "teach verb put read",
    "teach noun rose saw",
    "teach noun bus sheep",
    "teach noun café mine",
    "teach adjective near far",
    "teach adjective frozen melted",
    "teach adverb in out",
    "keep adverb no",
  )
  expect Game.new().reply(line)[0] == "Learned."
}

test "a taught verb or noun is a known one" {
  var session = Game.new()
  for line in ["teach verb zap glomp", "teach noun kiwi run"] { _ = session.reply(line) }
  expect session.reply(each("teach verb zapped hop", "keep noun kiwis", "keep noun runs"))
    == [refusal]
}
