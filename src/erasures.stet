part of game

// The proof that playing the moves again, with one sentence's words rubbed out, loses just that
// sentence. It follows the two games side by side, a move at a time.

proof fn erasing_removes_one(moves: [Move], move: Move, before: Trip, at: Int, after: Trip) {
  require move is :erase(_) and is_replay(moves, before) and is_replay(moves + [move], after)
  require 0 <= at < before.story.sentences.size and after.taught == before.taught
  require after.erased == before.erased + [before.story.sentences[at].origin]
  claim is_erased(before.story, at, after.story)
  claim before.story.sentences[at].origin.move < moves.size

  spec gap = before.story.sentences[at].origin
  replays_differ_by_gap(moves, gap, before, after)
  going_home_keeps_the_gap(before.story, after.story, gap, moves.size)
  prove afternoon(before.story).sentences[
    if before.story.world.time { before.story.sentences.size - 1 - at } else { at }
  ].origin == gap
}

// Both stories come from this many moves. They're alike until the gap's line is written, and then
// the second lacks the sentence that's there.
spec fn differ_by_gap(a: Story, b: Story, gap: Origin, count: Int) -> Bool {
  a.world == b.world
    and (every sentence in a.sentences { sentence.origin.move < count })
    and (gap.move < count
      or (a.sentences.size == b.sentences.size
        and every at, sentence in b.sentences { is_same(a.sentences[at], sentence) }))
    and every at, sentence in a.sentences {
      if sentence.origin == gap { is_without(a, at, b) }
    }
}

spec fn has_one_more_gap(a: Trip, b: Trip, gap: Origin) -> Bool {
  b.taught == a.taught and b.erased == a.erased + [gap]
}

proof fn replays_differ_by_gap(moves: [Move], gap: Origin, a: Trip, b: Trip) {
  require is_replay(moves, a) and is_replay(moves, b) and has_one_more_gap(a, b, gap)
  claim differ_by_gap(a.story, b.story, gap, moves.size)

  if moves.last() is some(last) and last is not :start_again {
    spec count = moves.size - 1
    prove every x: Trip, y: Trip {
      if is_replay(moves[..count], x)
          and is_played(x, last, count, a)
          and is_replay(moves[..count], y)
          and is_played(y, last, count, b) {
        differ_by_gap(a.story, b.story, gap, moves.size)
      }
    } by {
      replays_differ_by_gap(moves[..count], gap, x, y)
      move_keeps_the_gap(last, count, gap, x, y, a, b)
    }
  }
}

// The move takes x to a, and y to b.
proof fn move_keeps_the_gap(
  move: Move,
  count: Int,
  gap: Origin,
  x: Trip,
  y: Trip,
  a: Trip,
  b: Trip,
) {
  require has_one_more_gap(x, y, gap) and differ_by_gap(x.story, y.story, gap, count)
  require is_played(x, move, count, a) and is_played(y, move, count, b)
  claim differ_by_gap(a.story, b.story, gap, count + 1)

  match move {
    :write(line) => {
      prove every whole: List<Typed>, left: List<Typed> {
        if eraser.is_left(line, count, x.erased, x.taught, whole)
            and is_written(whole, count, x.story, a.story)
            and eraser.is_left(line, count, y.erased, y.taught, left)
            and is_written(left, count, y.story, b.story) {
          differ_by_gap(a.story, b.story, gap, count + 1)
        }
      } by {
        eraser.one_more_gap(line, count, x.erased, gap, x.taught, whole, left)
        writing_keeps_the_gap(whole, left, count, gap, x.story, y.story, a.story, b.story)
      }
    }
    :swing(way) => swinging_keeps_the_gap(x.story, y.story, gap, count, way)
    :go_home => going_home_keeps_the_gap(x.story, y.story, gap, count)
    :start_again | :teach(_) | :erase(_) => {}
  }
}

proof fn writing_keeps_the_gap(
  whole: [Typed],
  left: [Typed],
  count: Int,
  gap: Origin,
  x: Story,
  y: Story,
  a: Story,
  b: Story,
) {
  require differ_by_gap(x, y, gap, count) and eraser.lacks_gap(whole, left, count, gap)
  require is_written(whole, count, x, a) and is_written(left, count, y, b)
  claim differ_by_gap(a, b, gap, count + 1)

  spec size = x.sentences.size
  prove every at, sentence in a.sentences {
    if at < size {
      sentence == x.sentences[at]
    } else {
      is_typed(whole[at - size], count, sentence)
    }
  }
}

proof fn swinging_keeps_the_gap(a: Story, b: Story, gap: Origin, count: Int, way: Way) {
  require differ_by_gap(a, b, gap, count)
  claim differ_by_gap(swing.over(a, way), swing.over(b, way), gap, count)
}

proof fn going_home_keeps_the_gap(a: Story, b: Story, gap: Origin, count: Int) {
  require differ_by_gap(a, b, gap, count)
  claim differ_by_gap(afternoon(a), afternoon(b), gap, count)

  // The way home undoes each of the three swings in turn.
  undoing_keeps_the_gap(a, b, gap, count, :roles)
  undoing_keeps_the_gap(undo(a, :roles), undo(b, :roles), gap, count, :opposites)
  undoing_keeps_the_gap(
    undo(undo(a, :roles), :opposites),
    undo(undo(b, :roles), :opposites),
    gap,
    count,
    :time,
  )
}

proof fn undoing_keeps_the_gap(a: Story, b: Story, gap: Origin, count: Int, way: Way) {
  require differ_by_gap(a, b, gap, count)
  claim differ_by_gap(undo(a, way), undo(b, way), gap, count)

  swinging_keeps_the_gap(a, b, gap, count, way)
}
