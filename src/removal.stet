// Takes erased sentences out of a story. The rest aren't read again, so nobody changes parts.
import ./recast
import ./story { Clause, Origin, Phrase, Piece, Sentence, Story, Turns, Way }
import ./strays { Stray }
import ./swing
import ./vocabulary { Vocabulary }

// Takes out every sentence that has any of these bytes.
pub fn without(take story: Story, gap: Origin, taught: Vocabulary) -> Story {
  claim result.world == (old story).world

  var erased = List<Sentence>()
  while story.sentences.find_where(each => each.origin.meets(gap)) is some(at) {
    erased.push(story.sentences.remove(at))
  }

  // A pronoun has to be clear in the world where it was written, since it's shown there as typed.
  for turns in Set.of(story.sentences.map(sentence => sentence.turns)) {
    for stray in strays_in(story, turns, taught) {
      story.sentences[stray.sentence] = reworded(story.sentences[stray.sentence], stray)
    }
  }

  recast.forget(edit story.cast, erased, story.sentences)
  story
}

// Those of the world that these turns lead back to, with their places and words as they are here.
fn strays_in(story: Story, turns: Turns, taught: Vocabulary) -> List<Stray> {
  if turns.is_upright() { return strays.find(story, taught) }
  ways = Way.all.filter(way => turns.has(way))
  var there = swing.over(story, ways[0])
  for way in ways[1..] { there = swing.over(there, way) }
  var found = strays.find(there, taught)
  for edit stray in found {
    if turns.time { stray.sentence = story.sentences.size - 1 - stray.sentence }
    for way in ways {
      stray.nouns = stray.nouns.map(noun => swing.turn_noun(noun, way))
    }
  }

  found
}

fn reworded(sentence: Sentence, stray: Stray) -> Sentence {
  Sentence {
    ..sentence,
    setting: reworded_clause(sentence.setting, stray),
    clauses: sentence.clauses.map(clause => reworded_clause(clause, stray)),
    is_reworded: true,
  }
}

fn reworded_clause(clause: Clause, stray: Stray) -> Clause {
  Clause {
    pieces: clause.pieces.map(piece => reworded_piece(piece, stray)),
    doer: clause.doer.map(phrase => reworded_phrase(phrase, stray)),
    receiver: clause.receiver.map(phrase => reworded_phrase(phrase, stray)),
  }
}

fn reworded_piece(piece: Piece, stray: Stray) -> Piece {
  :bystander(phrase, case) = piece else return piece
  :bystander(reworded_phrase(phrase, stray), case)
}

fn reworded_phrase(phrase: Phrase, stray: Stray) -> Phrase {
  at = phrase.nouns.find(stray.pronoun) else return phrase
  Phrase { ..phrase, nouns: phrase.nouns[..at] + stray.nouns + phrase.nouns[at + 1..] }
}
