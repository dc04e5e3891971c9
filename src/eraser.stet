// Rubs erased words out of the lines that they were typed in.
import ./story { Origin }
import ./tokens { Typed }
import ./vocabulary { Taught, Vocabulary }

// What's left of the line that was typed in this move. Where a sentence ends may depend on whether
// it has had a verb, and so on the lessons.
pub fn sentences_left(line: Str, move: Size, erased: [Origin], taught: Vocabulary) -> List<Typed> {
  with Taught = taught {
    var left = tokens.sentences(line)
    for gap in erased {
      if gap.move == move { left = rub_out(left, line, gap) }
    }

    left
  }
}

// The gap was one whole sentence when it was erased. With other lessons it may be several, or part
// of one, whose other words have to stay.
fn rub_out(take sentences: List<Typed>, line: Str, gap: Origin) -> List<Typed> {
  var left = List<Typed>()
  for typed in take sentences {
    if typed.end <= gap.start or gap.end <= typed.start {
      left.push(typed)
      continue
    }

    if typed.start < gap.start {
      left += tokens.sentences(line[..gap.start], from: typed.start)
    }

    if gap.end < typed.end { left += tokens.sentences(line[..typed.end], from: gap.end) }
  }

  left
}
