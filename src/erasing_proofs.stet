part of game

// The proofs that an erase removes just one sentence, that it can be played again like any other
// move, and that the sentence stays gone.

// Every sentence came from one of this many moves, and has bytes of its own.
spec fn has_distinct_earlier_origins(story: Story, count: Int) -> Bool {
  has_distinct_origins(story) and every sentence in story.sentences { sentence.origin.move < count }
}

proof fn replay_has_distinct_origins(moves: [Move], trip: Trip) {
  require is_replay(moves, trip)
  claim has_distinct_earlier_origins(trip.story, moves.size)

  if moves.last() is some(last) and last is not :start_again {
    spec count = moves.size - 1
    prove every before: Trip {
      if is_replay(moves[..count], before) and is_played(before, last, count, trip) {
        has_distinct_earlier_origins(trip.story, moves.size)
      }
    } by {
      replay_has_distinct_origins(moves[..count], before)
      move_keeps_origins_distinct(before, last, count, trip)
    }
  }
}

proof fn move_keeps_origins_distinct(before: Trip, move: Move, count: Int, after: Trip) {
  require is_played(before, move, count, after)
    and has_distinct_earlier_origins(before.story, count)
  claim has_distinct_earlier_origins(after.story, count + 1)

  match move {
    :write(_) => prove every typed: List<Typed> {
      if tokens.are_in_order(typed) and is_written(typed, count, before.story, after.story) {
        has_distinct_earlier_origins(after.story, count + 1)
      }
    } by {
      writing_adds(typed, count, before.story, after.story)
    }
    :swing(way) => swinging_moves_origins(before.story, way)
    :go_home => going_home_moves_origins(before.story)
    :start_again | :teach(_) | :erase(_) => {}
  }
}

proof fn writing_adds(typed: [Typed], count: Int, before: Story, after: Story) {
  require is_written(typed, count, before, after)
  claim every at, sentence in after.sentences {
    if at < before.sentences.size {
      sentence == before.sentences[at]
    } else {
      is_typed(typed[at - before.sentences.size], count, sentence)
    }
  }
}

// The second story's sentences were typed where the first's were, and may be in reverse.
spec fn has_origins_of(a: Story, b: Story, is_reversed: Bool) -> Bool {
  b.sentences.size == a.sentences.size and every at, sentence in b.sentences {
    sentence.origin == a.sentences[if is_reversed { a.sentences.size - 1 - at } else { at }].origin
  }
}

proof fn swinging_moves_origins(story: Story, way: Way) {
  claim has_origins_of(story, swing.over(story, way), way is :time)
}

proof fn going_home_moves_origins(story: Story) {
  claim has_origins_of(story, afternoon(story), story.world.time)
}

// Either its line is still to be written, or the gap is just where a sentence is.
spec fn is_whole(story: Story, gap: Origin, count: Int) -> Bool {
  gap.move >= count or any sentence in story.sentences { sentence.origin == gap }
}

// Knowing of an erasure from the start makes no difference until its move, since it's a whole
// sentence and so cuts none in two.
proof fn planning_changes_nothing(moves: [Move], erasure: Erasure, trip: Trip, planned: Trip) {
  require is_replay(moves, trip) and planned.erased == trip.erased + [erasure]
  require erasure.move >= moves.size and is_whole(trip.story, erasure.gap, moves.size)
  claim is_replay(moves, with_erasures_of(trip, planned))

  if moves.last() is some(last) and last is not :start_again {
    spec count = moves.size - 1
    prove every before: Trip {
      if is_replay(moves[..count], before) and is_played(before, last, count, trip) {
        is_replay(moves, with_erasures_of(trip, planned))
      }
    } by {
      replay_has_distinct_origins(moves[..count], before)
      move_ignores_the_plan(before, last, count, trip, erasure, planned)
      planning_changes_nothing(moves[..count], erasure, before, planned)
    }
  }
}

proof fn move_ignores_the_plan(
  before: Trip,
  move: Move,
  count: Int,
  after: Trip,
  erasure: Erasure,
  planned: Trip,
) {
  require is_played(before, move, count, after)
    and has_distinct_earlier_origins(before.story, count)
  require planned.erased == after.erased + [erasure] and erasure.move > count
  require is_whole(after.story, erasure.gap, count + 1)
  claim is_whole(before.story, erasure.gap, count)
  claim is_played(with_erasures_of(before, planned), move, count, with_erasures_of(after, planned))

  match move {
    :write(line) => prove every typed: List<Typed> {
      if splitting.is_cut(line, count, before.erased, before.taught, typed)
          and tokens.are_in_order(typed)
          and is_written(typed, count, before.story, after.story) {
        is_whole(before.story, erasure.gap, count)
          and splitting.is_cut(line, count, planned.erased, before.taught, typed)
      }
    } by {
      writing_adds(typed, count, before.story, after.story)
      splitting.a_whole_gap_cuts_nothing(line, count, before.erased, erasure, before.taught, typed)
    }
    :swing(way) => swinging_moves_origins(before.story, way)
    :go_home => going_home_moves_origins(before.story)
    :erase(_) => prove gap_of(planned.erased, count) == gap_of(before.erased, count)
    :start_again | :teach(_) => {}
  }
}

proof fn erasing_removes_one(before: Trip, count: Int, at: Int, after: Trip) {
  require has_distinct_origins(before.story) and 0 <= at < before.story.sentences.size
  require gap_of(before.erased, count) == before.story.sentences[at].origin
  require is_carried_out(count, before, after)
  claim is_erased(before.story, at, after.story)

  // The way home turns back each of the three swings.
  spec a = before.story
  spec b = after.story
  turning_back_keeps_the_rest(a, at, b, :roles)
  turning_back_keeps_the_rest(turned_back(a, :roles), at, turned_back(b, :roles), :opposites)
  turning_back_keeps_the_rest(
    turned_back(turned_back(a, :roles), :opposites),
    at,
    turned_back(turned_back(b, :roles), :opposites),
    :time,
  )
}

proof fn turning_back_keeps_the_rest(a: Story, gone: Int, b: Story, way: Way) {
  require is_without(a, gone, b)
  claim is_without(
    turned_back(a, way),
    if way is :time and a.world.time { a.sentences.size - 1 - gone } else { gone },
    turned_back(b, way),
  )

  prove every at, sentence in b.sentences {
    sentence_differs_only_in_nouns(
      swing.turn_sentence(a.sentences[if at < gone { at } else { at + 1 }], way),
      swing.turn_sentence(sentence, way),
    )
  } by {
    turning_changes_both_alike(a.sentences[if at < gone { at } else { at + 1 }], sentence, way)
  }
}

proof fn turning_changes_both_alike(a: Sentence, b: Sentence, way: Way) {
  require sentence_differs_only_in_nouns(a, b)
  claim sentence_differs_only_in_nouns(swing.turn_sentence(a, way), swing.turn_sentence(b, way))

  turning_keeps_the_parts(a.setting, b.setting, way)
  prove every at, clause in a.clauses {
    has_same_parts(swing.turn_clause(clause, way), swing.turn_clause(b.clauses[at], way))
  } by {
    turning_keeps_the_parts(clause, b.clauses[at], way)
  }
}

proof fn turning_keeps_the_parts(a: Clause, b: Clause, way: Way) {
  require has_same_parts(a, b)
  claim has_same_parts(swing.turn_clause(a, way), swing.turn_clause(b, way))
}

// What has been erased stays gone, in any game at all.
pub proof fn erased_words_stay_gone(game: Game) {
  claim every erasure in game.trip.erased { is_clear(game.trip.story, erasure.gap) }

  prove every erasure in game.trip.erased { is_clear(game.trip.story, erasure.gap) } by {
    replay_stays_clear(game.moves, game.trip, erasure)
  }
}

spec fn is_clear(story: Story, gap: Origin) -> Bool {
  every sentence in story.sentences { not sentence.origin.meets(gap) }
}

proof fn replay_stays_clear(moves: [Move], trip: Trip, erasure: Erasure) {
  require is_replay(moves, trip) and erasure.gap.move < erasure.move < moves.size
  require moves[erasure.move] is :erase(_) and gap_of(trip.erased, erasure.move) == erasure.gap
  claim is_clear(trip.story, erasure.gap)

  if moves.last() is some(last) and last is not :start_again {
    spec count = moves.size - 1
    prove every before: Trip {
      if is_replay(moves[..count], before) and is_played(before, last, count, trip) {
        is_clear(trip.story, erasure.gap)
      }
    } by {
      if erasure.move < count {
        replay_stays_clear(moves[..count], before, erasure)
        move_stays_clear(before, last, count, trip, erasure.gap)
      }
    }
  }
}

proof fn move_stays_clear(before: Trip, move: Move, count: Int, after: Trip, gap: Origin) {
  require is_played(before, move, count, after) and is_clear(before.story, gap) and gap.move < count
  claim is_clear(after.story, gap)

  match move {
    :write(_) => prove every typed: List<Typed> {
      if is_written(typed, count, before.story, after.story) { is_clear(after.story, gap) }
    } by {
      writing_adds(typed, count, before.story, after.story)
    }
    :swing(way) => swinging_moves_origins(before.story, way)
    :go_home => going_home_moves_origins(before.story)
    :start_again | :teach(_) | :erase(_) => {}
  }
}
