part of game

// Rules about several lines in a row, from what the writer types to what the writer sees. Nothing
// calls these functions. Each plays its lines from any game at all, and is proved to return true.

// If each way is taken an even number of times, in any order, the story is shown in the same lines.
pub fn paired_swings_show_the_same_lines(take game: Game, lines: [Text]) -> Bool {
  proved require every line in lines { way_in(line) is not none }
  proved require every way: Way { lines.count(line => way_in(line) == way) % 2 == 0 }
  claim result

  spec start = game.trip.story
  spec taught = game.trip.taught
  before = page(game.trip)
  var shown = before
  for at, line in lines {
    invariant shown.ends_with(page(game.trip)) and game.trip.taught == taught
    invariant afternoon(game.trip.story) == afternoon(start)
    invariant every way: Way {
      (game.trip.story.world.has(way) == start.world.has(way))
        == (lines[..at].count(each => way_in(each) == way) % 2 == 0)
    }

    proof trip.swinging_keeps_the_afternoon(game.trip.story, way_in(line) else :time)
    shown = game.reply(line)
  }

  prove game.trip.story.world.has(:roles) == start.world.has(:roles)
  prove game.trip.story.world.has(:opposites) == start.world.has(:opposites)
  prove game.trip.story.world.has(:time) == start.world.has(:time)
  proof trip.afternoon_and_world_settle_the_story(game.trip.story, start)

  // Only the heading may differ, since it lists the swings in the order that they were taken.
  after = page(game.trip)
  shown.ends_with(after) and after[1..] == before[1..]
}

// Sentences that are typed at home are there again just as typed, in their order and after the
// rest, whatever swings are taken before `home`.
pub fn sentences_come_home_as_typed(take game: Game, line: Str, swings: [Text], home: Str) -> Bool {
  proved require game.trip.story.world == Turns {}
  proved require every sentence in game.trip.story.sentences { not sentence.turns.time }
  proved require command_in(line) == :move(:write(line))
  proved require every each in swings { way_in(each) is not none }
  proved require command_in(home) == :move(:go_home)
  claim result

  count = game.trip.story.sentences.size
  typed = sentences_of(line, game.trip.taught)
  _ = game.reply(line)
  spec start = game.trip.story
  for each in swings {
    invariant afternoon(game.trip.story) == start

    proof trip.swinging_keeps_the_afternoon(game.trip.story, way_in(each) else :time)
    _ = game.reply(each)
  }

  shown = game.reply(home)
  after = page(game.trip)
  prove game.trip.story == start
  prove every at in count..count + typed.size { teller.is_undisturbed(start, at) }
  shown.ends_with(after)
    and after[1 + count..1 + count + typed.size] == typed.map(sentence => "    " + sentence.text)
}

fn way_in(line: Str) -> Way? {
  if command_in(line) is some(:move(:swing(way))) { way } else { none }
}
