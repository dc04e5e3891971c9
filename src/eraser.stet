// Rubs erased words out of the lines that they were typed in.
import ./story { Origin, is_spared }
import ./tokens { Typed, are_in_order }
import ./vocabulary { Taught, Vocabulary }

// Where a sentence ends may depend on whether it has had a verb.
pub fn sentences_of(line: Str, taught: Vocabulary) -> List<Typed> {
  with Taught = taught { tokens.sentences(line) }
}

// What's left of the line that was typed in this move.
pub fn sentences_left(line: Str, move: Size, erased: [Origin], taught: Vocabulary) -> List<Typed> {
  claim is_left(line, move, erased, taught, result)
  claim every typed in result { is_spared(move, typed.start, typed.end, erased) }
  claim if erased.all(gap => gap.move != move) { result == sentences_of(line, taught) }

  var left = sentences_of(line, taught)
  for at, gap in erased {
    invariant is_left(line, move, erased[..at], taught, left) and are_in_order(left)
    invariant every typed in left { is_spared(move, typed.start, typed.end, erased[..at]) }
    invariant if erased[..at].all(each => each.move != move) { left == sentences_of(line, taught) }

    prove erased[..at + 1][..at] == erased[..at]
    if gap.move == move { left = rub_out(left, line, gap, taught) }
  }

  left
}

// The gap was one whole sentence when it was erased. With other lessons it may be several, or part
// of one, whose other words have to stay.
fn rub_out(take sentences: List<Typed>, line: Str, gap: Origin, taught: Vocabulary) -> List<Typed> {
  proved require are_in_order(sentences)
  claim are_in_order(result)
  claim every typed in result {
    is_beside(typed, gap)
      and any whole in old sentences { whole.start <= typed.start and typed.end <= whole.end }
  }

  claim lacks_gap(old sentences, result, gap.move, gap)

  var left = List<Typed>()
  for done, typed in take sentences {
    invariant every part in left {
      is_beside(part, gap) and any whole in (old sentences)[..done] {
        whole.start <= part.start and part.end <= whole.end
      }
    }

    invariant every at, each in old sentences {
      if each.start == gap.start and each.end == gap.end {
        left
          == if done <= at {
            (old sentences)[..done]
          } else {
            (old sentences)[..at] + (old sentences)[at + 1..done]
          }
      }
    }

    if typed.end <= gap.start or gap.end <= typed.start {
      left.push(typed)
      continue
    }

    with Taught = taught {
      if typed.start < gap.start {
        left += tokens.sentences(line[..gap.start], from: typed.start)
      }

      if gap.end < typed.end { left += tokens.sentences(line[..typed.end], from: gap.end) }
    }
  }

  left
}

spec fn is_beside(typed: Typed, gap: Origin) -> Bool {
  typed.end <= gap.start or gap.end <= typed.start
}

// A gap only matters to its own line. If it's just where a sentence was, that one goes, and the
// rest are as they were.
pub spec fn lacks_gap(before: [Typed], after: [Typed], move: Int, gap: Origin) -> Bool {
  if gap.move != move { return after == before }
  every at, typed in before {
    if typed.start == gap.start and typed.end == gap.end {
      after == before[..at] + before[at + 1..]
    }
  }
}

// The gaps are rubbed out one at a time, oldest first.
pub spec fn is_left(
  line: Str,
  move: Int,
  erased: [Origin],
  taught: Vocabulary,
  left: [Typed],
) -> Bool {
  gap = erased.last() else return left == sentences_of(line, taught)
  any before: List<Typed> {
    is_left(line, move, erased[..erased.size - 1], taught, before)
      and are_in_order(before)
      and if gap.move == move {
        rubbed_out(before, line, gap, taught) is some(after) and after == left
      } else {
        left == before
      }
  }
}

// It's optional so that claims needn't show that the splitting returns.
fn rubbed_out(sentences: [Typed], line: Str, gap: Origin, taught: Vocabulary) -> List<Typed>? {
  proved require are_in_order(sentences)

  rub_out(sentences, line, gap, taught)
}

pub proof fn same_gaps_leave_the_same(
  line: Str,
  move: Int,
  erased: [Origin],
  taught: Vocabulary,
  a: [Typed],
  b: [Typed],
) {
  claim if is_left(line, move, erased, taught, a) and is_left(line, move, erased, taught, b) {
    a == b
  }

  if erased.size > 0 {
    spec earlier = erased[..erased.size - 1]
    prove every x: List<Typed>, y: List<Typed> {
      if is_left(line, move, earlier, taught, x) and is_left(line, move, earlier, taught, y) {
        x == y
      }
    } by {
      same_gaps_leave_the_same(line, move, earlier, taught, x, y)
    }
  }
}

pub proof fn one_more_gap(
  line: Str,
  move: Int,
  erased: [Origin],
  gap: Origin,
  taught: Vocabulary,
  before: [Typed],
  after: [Typed],
) {
  require is_left(line, move, erased, taught, before)
  require is_left(line, move, erased + [gap], taught, after)
  claim lacks_gap(before, after, move, gap)

  prove every x: List<Typed> {
    if is_left(line, move, erased, taught, x) { x == before }
  } by {
    same_gaps_leave_the_same(line, move, erased, taught, x, before)
  }
}
