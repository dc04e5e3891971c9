// Takes erased sentences out of a story. The rest aren't read again, so nobody changes parts.
//
// An erase goes in this order:
// 1. `Game.erase` notes which bytes of which line have to go. Whenever that line is played again,
//    splitting.stet keeps them in sentences of their own.
// 2. `without`, below, takes out the sentences that have those bytes.
// 3. erasing_pronouns.stet finds the pronouns that have lost their characters, and `reword` puts
//    nouns in their places.
// 4. erasing_cast.stet takes back what only the erased sentences said of the characters.
// 5. Each time that the story is told, erasing_text.stet writes those nouns into what was typed.
//
// erasing_proofs.stet carries what's claimed here over to whole games.
import ./erasing_cast
import ./erasing_pronouns { Stray }
import ./story { Clause, Origin, Phrase, Piece, Sentence, Story, Turns, Way }
import ./swing
import ./vocabulary { Vocabulary }

// Takes out every sentence that has any of these bytes.
pub fn without(take story: Story, gap: Origin, taught: Vocabulary) -> Story {
  claim is_removal(old story, gap, result)

  var erased = List<Sentence>()
  while story.sentences.find_where(each => each.origin.meets(gap)) is some(at) {
    invariant story.world == (old story).world and comes_from(old story, story)
    invariant if has_distinct_origins(old story) { has_distinct_origins(story) }
    invariant every gone in 0..(old story).sentences.size {
      if is_only_one_in(old story, gone, gap) {
        story == old story
          or story.sentences == (old story).sentences[..gone] + (old story).sentences[gone + 1..]
      }
    }

    erased.push(story.sentences.remove(at))
  }

  reword(edit story, taught)
  erasing_cast.prune(edit story.cast, erased, story.sentences)
  story
}

fn reword(edit story: Story, taught: Vocabulary) {
  claim story_differs_only_in_nouns(old story, story)

  // A pronoun has to be clear in the world where it was written, since it's shown there as typed.
  for turns in Set.of(story.sentences.map(sentence => sentence.turns)) {
    invariant story_differs_only_in_nouns(old story, story)

    for stray in strays_in(story, turns, taught) {
      story.sentences[stray.sentence] = reworded(story.sentences[stray.sentence], stray)
    }
  }
}

// Those of the world that these turns lead back to, with their places and words as they are here.
fn strays_in(story: Story, turns: Turns, taught: Vocabulary) -> List<Stray> {
  if turns.is_upright() { return erasing_pronouns.find_strays(story, taught) }
  ways = Way.all.filter(way => turns.has(way))
  var there = swing.over(story, ways[0])
  for way in ways[1..] { there = swing.over(there, way) }
  var found = erasing_pronouns.find_strays(there, taught)
  for edit stray in found {
    if turns.time { stray.sentence = story.sentences.size - 1 - stray.sentence }
    for way in ways {
      stray.nouns = stray.nouns.map(noun => swing.turn_noun(noun, way))
    }
  }

  found
}

fn reworded(sentence: Sentence, stray: Stray) -> Sentence {
  claim sentence_differs_only_in_nouns(sentence, result)

  Sentence {
    ..sentence,
    setting: reworded_clause(sentence.setting, stray),
    clauses: sentence.clauses.map(clause => reworded_clause(clause, stray)),
    is_reworded: true,
  }
}

fn reworded_clause(clause: Clause, stray: Stray) -> Clause {
  claim has_same_parts(clause, result)

  Clause {
    pieces: clause.pieces.map(piece => reworded_piece(piece, stray)),
    doer: clause.doer.map(phrase => reworded_phrase(phrase, stray)),
    receiver: clause.receiver.map(phrase => reworded_phrase(phrase, stray)),
  }
}

fn reworded_piece(piece: Piece, stray: Stray) -> Piece {
  claim piece_differs_only_in_nouns(piece, result)

  :bystander(phrase, case) = piece else return piece
  :bystander(reworded_phrase(phrase, stray), case)
}

fn reworded_phrase(phrase: Phrase, stray: Stray) -> Phrase {
  claim result.who == phrase.who

  at = phrase.nouns.find(stray.pronoun) else return phrase
  Phrase { ..phrase, nouns: phrase.nouns[..at] + stray.nouns + phrase.nouns[at + 1..] }
}

// None of the gap's bytes is left. If just one sentence had any, that's all that goes.
pub spec fn is_removal(before: Story, gap: Origin, after: Story) -> Bool {
  after.world == before.world
    and (every sentence in after.sentences { not sentence.origin.meets(gap) })
    and comes_from(before, after)
    and (not has_distinct_origins(before) or has_distinct_origins(after))
    and every gone in 0..before.sentences.size {
      if is_only_one_in(before, gone, gap) { is_without(before, gone, after) }
    }
}

spec fn is_only_one_in(story: Story, only: Int, gap: Origin) -> Bool {
  every at, sentence in story.sentences { sentence.origin.meets(gap) == (at == only) }
}

// No sentence is made up.
spec fn comes_from(before: Story, after: Story) -> Bool {
  every sentence in after.sentences {
    any earlier in before.sentences { earlier.origin == sentence.origin }
  }
}

// Each sentence has some bytes, and no other has any of them.
pub spec fn has_distinct_origins(story: Story) -> Bool {
  every at, sentence in story.sentences {
    every index, other in story.sentences { sentence.origin.meets(other.origin) == (at == index) }
  }
}

pub spec fn is_without(before: Story, gone: Int, after: Story) -> Bool {
  after.world == before.world
    and 0 <= gone < before.sentences.size
    and after.sentences.size == before.sentences.size - 1
    and every at, sentence in after.sentences {
      sentence_differs_only_in_nouns(
        before.sentences[if at < gone { at } else { at + 1 }],
        sentence,
      )
    }
}

spec fn story_differs_only_in_nouns(before: Story, after: Story) -> Bool {
  after.world == before.world
    and after.sentences.size == before.sentences.size
    and every at, sentence in after.sentences {
      sentence_differs_only_in_nouns(before.sentences[at], sentence)
    }
}

// Nothing in it changes, apart from the nouns that point at its characters.
pub spec fn sentence_differs_only_in_nouns(a: Sentence, b: Sentence) -> Bool {
  a.typed == b.typed
    and a.origin == b.origin
    and a.turns == b.turns
    and a.opener == b.opener
    and a.links == b.links
    and a.ending == b.ending
    and has_same_parts(a.setting, b.setting)
    and a.clauses.size == b.clauses.size
    and every at, clause in a.clauses { has_same_parts(clause, b.clauses[at]) }
}

// The same character does the same thing to the same character, with the same others standing by.
pub spec fn has_same_parts(a: Clause, b: Clause) -> Bool {
  a.doer?.who == b.doer?.who
    and a.receiver?.who == b.receiver?.who
    and a.pieces.size == b.pieces.size
    and every at, piece in a.pieces { piece_differs_only_in_nouns(piece, b.pieces[at]) }
}

pub spec fn piece_differs_only_in_nouns(a: Piece, b: Piece) -> Bool {
  :bystander(phrase, case) = a else return b == a
  b is :bystander(other, other_case) and other.who == phrase.who and other_case == case
}
