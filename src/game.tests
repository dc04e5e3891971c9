import ./helpers { story_after }

expect story_after(["Mia ran. Tom hid.", "Zoe sang.", "backwards"]) == "Zoe sang. Tom hid. Mia ran."

test "undo takes back one line at a time, whether it wrote, swung or started again" {
  lines: List<Str> = ["Mia ran.", "backwards", "Tom hid. Zoe sang.", "home", "new", "Sam fell."]
  count = each(0..=6)
  expect story_after(lines + List.filled(count, "undo")) == story_after(lines[..6 - count])
}

test "a line that changes nothing isn't what undo takes back" {
  idle = each("home", "story", "help", "", "swing", "oops", "erase 0", "erase 3")
  expect story_after(["Mia ran.", "Tom hid.", idle, "undo"]) == "Mia ran."
  expect Game.new().reply("undo") == ["There's nothing to undo."]
}

test "a line with bad bytes or an arrow key in it is refused" {
  var session = Game.new()
  expect session.reply(['M', 0xff, '.']) == [wording.unreadable]
  expect session.reply("Mia \u{1b}[A ran.") == [wording.unreadable]
  expect session.trip.story.sentences.is_empty()
}

test "leaving swings home first, by the same way as home" {
  var session = Game.new()
  for line in ["Mia pushed Tom.", "forwards", "backwards", "Zoe hugged Ben."] {
    _ = session.reply(line)
  }

  var other = copy session
  expect session.reply(each("quit", "exit"))
    == other.reply("home") + ["You jump off the swing. Goodbye!"]
  expect session.is_over and not other.is_over
}

test "real lines meet what the promises require" {
  var session = Game.new()
  for line in ["A dog bit Mia.", "sideways", "It won.", "home"] { _ = session.reply(line) }
  expect paired_swings_show_the_same_lines(session, ["time", "roles", "backwards", "Forwards!"])
  expect sentences_come_home_as_typed(session, "she  hid.Tom ran", ["time", "roles"], "home")
}

test "a tab isn't refused" {
  expect story_after(["Mia\tpushed Tom.", "forwards"]) == "Tom pushed Mia."
}

test "each swing says what it did, going over and coming back" {
  (line, over, back) = each(
    ("forwards", "Doers and receivers change places.", "Doers and receivers change back."),
    ("sideways", "Things turn into their opposites.", "The opposites turn back."),
    ("backwards", "Time runs the other way.", "Time runs the right way again."),
  )

  var session = Game.new()
  empty: List<Text> = ["There's no story yet. Type a sentence to begin one.", ""]
  expect session.reply(line) == ["Over the bar, {line}! {over}"] + empty
  expect session.reply(each(line, "home")) == ["Back over the bar, {line}! {back}"] + empty
}

test "home shows each world on the way, latest swing first" {
  var session = Game.new()
  for line in ["Mia pushed Tom.", "forwards", "sideways", "Zoe won."] { _ = session.reply(line) }
  expect session.reply("home").join("\n") == """
    Back over the bar, sideways! The opposites turn back.
    Inside out (forwards):
        Tom pushed Mia.
        Zoe lost.

    Back over the bar, forwards! Doers and receivers change back.
    The real afternoon:
        Mia pushed Tom.
      * Zoe lost.
    (* came back with you from over the bar)

    """
}

test "each sentence knows where it was typed, through any swing, lesson or undo" {
  var session = Game.new()
  for line in ["Zoë ran.  Tom hid.", "backwards", " Mia sang."] { _ = session.reply(line) }
  for line in [each("forwards", "sideways", "keep verb run", "story"), "home", "new", "undo"] {
    _ = session.reply(line)
  }

  expect session.trip.story.sentences.map(each => each.origin) == [
    story.Origin { move: 2, start: 1, end: 10 },
    story.Origin { move: 0, start: 0, end: 9 },
    story.Origin { move: 0, start: 11, end: 19 },
  ]
}

test "each pronoun knows where it was typed, and whom it can't mean" {
  line = "Zoë met Mia.  SHE'S hugging Zoë with her toy."
  var session = Game.new()
  _ = session.reply(line)
  clause = session.trip.story.sentences[1].clauses[0]
  spots = ([clause.doer else panic("there's a doer")] + clause.objects()).flat_map(
    phrase => phrase.nouns.filter_map(noun => noun.spot)
  )
  expect spots.map(spot => (copy line[spot.start..spot.end], spot.ruled_out.size))
    == [("SHE", 1), ("her", 0)]
}
