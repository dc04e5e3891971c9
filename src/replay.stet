part of game

// Plays moves on a trip. A change of lessons and an undo both play the whole afternoon again, and
// the proofs here show that this gives the trip that playing each move as it came would have.

// Plays the latest afternoon again, as if these lessons had been given before its first sentence.
fn replay(taught: [Lesson], erased: [Erasure], moves: [Move]) -> Trip {
  claim is_replay(moves, result) and result.taught.lessons == taught and result.erased == erased

  var trip = Trip.new(Vocabulary.of(taught), erased)
  start = (moves.find_last_where(move => move is :start_again) else -1) + 1
  for at in start..moves.size {
    // The trip is what the moves so far make of it.
    invariant is_replay(moves[..at], trip)
      and trip.taught.lessons == taught
      and trip.erased == erased

    spec before = trip
    play(edit trip, moves[at], at, (_, _) => {})
    proof replay_goes_on(moves[..at], moves[at], before, trip)
  }

  trip
}

// Makes the move that's at this place in the game, for the first time or again. Going home takes
// one swing at a time.
fn play(edit trip: Trip, move: Move, at: Size, after_each_swing: fn(Trip, Way)) {
  claim is_played(old trip, move, at, trip)
  claim if move is :write(line) and trip.erased.all(each => each.gap.move != at) {
    is_written(sentences_of(line, trip.taught), at, old trip.story, trip.story)
  }

  match move {
    :write(line) => trip.write_line(line, at)
    :swing(way) => {
      trip.swing(way)
      after_each_swing(trip, way)
    }
    :go_home => while trip.swing_back() is some(way) {
      invariant afternoon(trip.story) == afternoon(old trip.story)
      decreases trip.path.size

      after_each_swing(trip, way)
    }
    :start_again => trip = Trip.new(trip.taught, trip.erased)
    :erase(_) => trip.erase(at)
    :teach(_) => {}  // A trip has all its lessons from the start.
  }
}

// What a move does while the lessons and the erasures are fixed. It leaves no choice, so playing it
// again gives the same trip.
spec fn is_played(before: Trip, move: Move, at: Int, after: Trip) -> Bool {
  after.taught == before.taught and after.erased == before.erased and match move {
    :write(line) => Size.of(at) is some(place)
      and is_line_written(line, place, before, after)
      and after.path == before.path
    :swing(way) => after.story == swing.over(before.story, way)
      and after.path
        == if before.path.has(way) {
          before.path.filter(each => each != way)
        } else {
          before.path + [way]
        }
    :go_home => after.story == afternoon(before.story) and after.path.is_empty()
    :start_again => is_new(after)
    :erase(_) => is_carried_out(at, before, after) and after.path == before.path
    :teach(_) => after == before
  }
}

// The moves lead to this trip if it has had its lessons and its erasures, and no others, from its
// first sentence.
spec fn is_replay(moves: [Move], trip: Trip) -> Bool {
  last = moves.last() else return is_new(trip)
  if last is :start_again { return is_new(trip) }
  any before: Trip {
    is_replay(moves[..moves.size - 1], before) and is_played(before, last, moves.size - 1, trip)
  }
}

proof fn replay_goes_on(moves: [Move], move: Move, before: Trip, after: Trip) {
  require is_replay(moves, before) and is_played(before, move, moves.size, after)
  claim is_replay(moves + [move], after)

  prove (moves + [move])[..moves.size] == moves
}

// The same moves end in the same world, and with the same lessons and erasures they make the same
// story.
proof fn replays_agree(moves: [Move], a: Trip, b: Trip) {
  claim if is_replay(moves, a) and is_replay(moves, b) {
    a.path == b.path and (a.taught.lessons != b.taught.lessons or a.erased != b.erased or a == b)
  }

  if moves.last() is some(:write(line)) {
    prove every x: List<Typed>, y: List<Typed> {
      if splitting.is_cut(line, moves.size - 1, a.erased, a.taught, x)
          and splitting.is_cut(line, moves.size - 1, a.erased, a.taught, y) {
        x == y
      }
    } by {
      splitting.same_gaps_cut_the_same(line, moves.size - 1, a.erased, a.taught, x, y)
    }
  }

  if moves.size > 0 {
    spec earlier = moves[..moves.size - 1]
    prove every x: Trip, y: Trip {
      if is_replay(earlier, x) and is_replay(earlier, y) {
        x.path == y.path
          and (x.taught.lessons != y.taught.lessons or x.erased != y.erased or x == y)
      }
    } by {
      replays_agree(earlier, x, y)
    }
  }
}

spec fn is_new(trip: Trip) -> Bool { trip.story == Story {} and trip.path.is_empty() }
