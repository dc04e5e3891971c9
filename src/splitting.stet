// Splits each line that's written into sentences. Words that a later move erases never share one
// with the rest.
import ./story { Erasure, Origin }
import ./tokens { Typed, are_in_order }
import ./vocabulary { Taught, Vocabulary }

// Where a sentence ends may depend on whether it has had a verb.
pub fn sentences_of(line: Str, taught: Vocabulary) -> List<Typed> {
  with Taught = taught { tokens.sentences(line) }
}

// The sentences of the line that was typed in this move.
pub fn sentences_cut(line: Str, move: Size, erased: [Erasure], taught: Vocabulary) -> List<Typed> {
  claim is_cut(line, move, erased, taught, result) and are_in_order(result)
  claim if erased.all(each => each.gap.move != move) { result == sentences_of(line, taught) }

  var parts = sentences_of(line, taught)
  for at, erasure in erased {
    invariant is_cut(line, move, erased[..at], taught, parts) and are_in_order(parts)
    invariant if erased[..at].all(each => each.gap.move != move) {
      parts == sentences_of(line, taught)
    }

    prove erased[..at + 1][..at] == erased[..at]
    if erasure.gap.move == move { parts = cut(parts, line, erasure.gap, taught) }
  }

  parts
}

// The gap was one whole sentence when it was erased. With other lessons it may be several, or part
// of one, whose other words have to stay.
fn cut(take sentences: List<Typed>, line: Str, gap: Origin, taught: Vocabulary) -> List<Typed> {
  proved require are_in_order(sentences)
  claim are_in_order(result)
  claim if has_whole(old sentences, gap) { result == old sentences }

  var parts = List<Typed>()
  for done, typed in take sentences {
    invariant every part in parts { done > 0 and part.end <= (old sentences)[done - 1].end }

    (start, end) = (max(typed.start, gap.start), min(typed.end, gap.end))
    if end <= start or (start, end) == (typed.start, typed.end) {
      parts.push(typed)
      continue
    }

    with Taught = taught {
      parts += tokens.sentences(line[..start], from: typed.start)
      parts += tokens.sentences(line[..end], from: start)
      parts += tokens.sentences(line[..typed.end], from: end)
    }
  }

  parts
}

// The gap is just where one of the sentences is.
pub spec fn has_whole(sentences: [Typed], gap: Origin) -> Bool {
  any typed in sentences { typed.start == gap.start and typed.end == gap.end }
}

// The cuts are made one gap at a time, oldest first. One that's a whole sentence cuts nothing.
pub spec fn is_cut(
  line: Str,
  move: Int,
  erased: [Erasure],
  taught: Vocabulary,
  parts: [Typed],
) -> Bool {
  last = erased.last() else return parts == sentences_of(line, taught)
  any before: List<Typed> {
    is_cut(line, move, erased[..erased.size - 1], taught, before)
      and are_in_order(before)
      and if last.gap.move == move and not has_whole(before, last.gap) {
        cut_once(before, line, last.gap, taught) is some(after) and after == parts
      } else {
        parts == before
      }
  }
}

// It's optional so that claims needn't show that the splitting returns.
fn cut_once(sentences: [Typed], line: Str, gap: Origin, taught: Vocabulary) -> List<Typed>? {
  proved require are_in_order(sentences)

  cut(sentences, line, gap, taught)
}

pub proof fn same_gaps_cut_the_same(
  line: Str,
  move: Int,
  erased: [Erasure],
  taught: Vocabulary,
  a: [Typed],
  b: [Typed],
) {
  claim if is_cut(line, move, erased, taught, a) and is_cut(line, move, erased, taught, b) {
    a == b
  }

  if erased.size > 0 {
    spec earlier = erased[..erased.size - 1]
    prove every x: List<Typed>, y: List<Typed> {
      if is_cut(line, move, earlier, taught, x) and is_cut(line, move, earlier, taught, y) {
        x == y
      }
    } by {
      same_gaps_cut_the_same(line, move, earlier, taught, x, y)
    }
  }
}

pub proof fn a_whole_gap_cuts_nothing(
  line: Str,
  move: Int,
  erased: [Erasure],
  erasure: Erasure,
  taught: Vocabulary,
  parts: [Typed],
) {
  require is_cut(line, move, erased, taught, parts) and are_in_order(parts)
  require erasure.gap.move != move or has_whole(parts, erasure.gap)
  claim is_cut(line, move, erased + [erasure], taught, parts)
}
