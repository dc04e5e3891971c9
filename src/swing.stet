// What each swing over the bar does to a story.
import ./story {
  Character, Clause, Noun, Opener, Phrase, Piece, Sentence, Story, Turns, Twin, Verb, Way, Word,
}
import ./turned

pub fn over(story: Story, way: Way) -> Story {
  claim turned.is_story(story, result, way)

  // No sentence is lost or made up, and only time moves them.
  claim result.sentences.size == story.sentences.size
  claim every at, sentence in result.sentences {
    sentence.typed
      == story.sentences[if way is :time { story.sentences.size - 1 - at } else { at }].typed
  }

  claim every at, sentence in result.sentences {
    sentence.origin
      == story.sentences[if way is :time { story.sentences.size - 1 - at } else { at }].origin
  }

  sentences = story.sentences.map(sentence => turn_sentence(sentence, way))
  Story {
    sentences: if way is :time { sentences.reversed() } else { sentences },
    cast: story.cast.map(character => turn_character(character, way)),
    world: toggle(story.world, way),
  }
}

pub fn turn_sentence(sentence: Sentence, way: Way) -> Sentence {
  claim turned.is_sentence(sentence, result, way)

  clauses = sentence.clauses.map(clause => turn_clause(clause, way))
  Sentence {
    ..sentence,
    opener: sentence.opener.map(opener => Opener { ..opener, word: turn_word(opener.word, way) }),
    setting: turn_clause(sentence.setting, way),
    clauses: if way is :time and sentence.is_reversible() { clauses.reversed() } else { clauses },
    turns: toggle(sentence.turns, way),
  }
}

pub fn turn_clause(clause: Clause, way: Way) -> Clause {
  claim turned.is_clause(clause, result, way)

  // Doer and receiver change places in the swing of roles, and in no other.
  claim if clause.doer is some(doer) and clause.receiver is some(receiver) {
    result.doer is some(new_doer)
      and result.receiver is some(new_receiver)
      and (new_doer.who, new_receiver.who)
        == if way is :roles { (receiver.who, doer.who) } else { (doer.who, receiver.who) }
  }

  pieces = clause.pieces.map(piece => turn_piece(piece, way))
  doer = clause.doer.map(phrase => turn_phrase(phrase, way))
  receiver = clause.receiver.map(phrase => turn_phrase(phrase, way))
  if way is :roles and doer is not none and receiver is not none {
    Clause { pieces, doer: receiver, receiver: doer }
  } else {
    Clause { pieces, doer, receiver }
  }
}

fn turn_piece(piece: Piece, way: Way) -> Piece {
  claim turned.is_piece(piece, result, way)

  match piece {
    :word(word) => :word(turn_word(word, way))
    :particle(word) => :particle(turn_word(word, way))
    :verb(verb) => :verb(turn_verb(verb, way))
    :bystander(phrase, case) => :bystander(turn_phrase(phrase, way), case)
    :mark(_, _) | :doer | :receiver | :doer_again(_, _) | :receiver_again(_, _) | :tag(_, _, _) =>
      piece
  }
}

fn turn_verb(verb: Verb, way: Way) -> Verb {
  Verb { singular: turn_word(verb.singular, way), plural: turn_word(verb.plural, way) }
}

fn turn_phrase(phrase: Phrase, way: Way) -> Phrase {
  claim turned.is_phrase(phrase, result, way)

  Phrase { ..phrase, nouns: phrase.nouns.map(noun => turn_noun(noun, way)) }
}

pub fn turn_noun(noun: Noun, way: Way) -> Noun {
  Noun { ..noun, words: noun.words.map(word => turn_word(word, way)) }
}

fn turn_character(character: Character, way: Way) -> Character {
  claim turned.is_character(character, result, way)

  description = character.description.map(word => turn_word(word, way))
  if way is :opposites and character.twin is some(twin) {
    Character { ..character, description, traits: twin, twin: character.traits }
  } else {
    Character { ..character, description }
  }
}

fn turn_word(word: Word, way: Way) -> Word {
  claim turned.is_word(word, result, way)

  // A word with no known opposite is left alone.
  claim if word.twin is none { result == word }
  claim if word.twin is some(twin) {
    result.text == if twin.way == way { twin.text } else { word.text }
  }

  if word.twin is some(twin) and twin.way == way {
    Word { text: twin.text, twin: Twin { text: word.text, way } }
  } else {
    word
  }
}

fn toggle(turns: Turns, way: Way) -> Turns {
  match way {
    :roles => Turns { ..turns, roles: not turns.roles }
    :opposites => Turns { ..turns, opposites: not turns.opposites }
    :time => Turns { ..turns, time: not turns.time }
  }
}

// Going over the same way twice restores the same story exactly. The steps follow a story down, one
// level at a time, from its sentences to its phrases.
pub proof fn twice_restores(story: Story, way: Way) {
  claim over(over(story, way), way) == story

  prove every sentence in story.sentences {
    turn_sentence(turn_sentence(sentence, way), way) == sentence
  } by {
    sentence_twice(sentence, way)
  }
}

proof fn sentence_twice(sentence: Sentence, way: Way) {
  claim turn_sentence(turn_sentence(sentence, way), way) == sentence

  clause_twice(sentence.setting, way)
  prove every clause in sentence.clauses {
    turn_clause(turn_clause(clause, way), way) == clause
  } by {
    clause_twice(clause, way)
  }
}

proof fn clause_twice(clause: Clause, way: Way) {
  claim turn_clause(turn_clause(clause, way), way) == clause

  prove every piece in clause.pieces { turn_piece(turn_piece(piece, way), way) == piece } by {
    piece_twice(piece, way)
  }

  if clause.doer is some(doer) { phrase_twice(doer, way) }
  if clause.receiver is some(receiver) { phrase_twice(receiver, way) }
}

proof fn piece_twice(piece: Piece, way: Way) {
  claim turn_piece(turn_piece(piece, way), way) == piece

  if piece is :bystander(phrase, _) { phrase_twice(phrase, way) }
}

proof fn phrase_twice(phrase: Phrase, way: Way) {
  claim turn_phrase(turn_phrase(phrase, way), way) == phrase
}

// The swings don't disturb each other, so a second swing undoes the first whatever came between.
pub proof fn swings_commute(story: Story, a: Way, b: Way) {
  claim over(over(story, a), b) == over(over(story, b), a)

  prove every sentence in story.sentences {
    turn_sentence(turn_sentence(sentence, a), b) == turn_sentence(turn_sentence(sentence, b), a)
  } by {
    sentence_commutes(sentence, a, b)
  }
}

proof fn sentence_commutes(sentence: Sentence, a: Way, b: Way) {
  claim turn_sentence(turn_sentence(sentence, a), b) == turn_sentence(turn_sentence(sentence, b), a)

  clause_commutes(sentence.setting, a, b)
  prove every clause in sentence.clauses {
    turn_clause(turn_clause(clause, a), b) == turn_clause(turn_clause(clause, b), a)
  } by {
    clause_commutes(clause, a, b)
  }
}

proof fn clause_commutes(clause: Clause, a: Way, b: Way) {
  claim turn_clause(turn_clause(clause, a), b) == turn_clause(turn_clause(clause, b), a)

  prove every piece in clause.pieces {
    turn_piece(turn_piece(piece, a), b) == turn_piece(turn_piece(piece, b), a)
  } by {
    piece_commutes(piece, a, b)
  }

  if clause.doer is some(doer) { phrase_commutes(doer, a, b) }
  if clause.receiver is some(receiver) { phrase_commutes(receiver, a, b) }
}

proof fn piece_commutes(piece: Piece, a: Way, b: Way) {
  claim turn_piece(turn_piece(piece, a), b) == turn_piece(turn_piece(piece, b), a)

  if piece is :bystander(phrase, _) { phrase_commutes(phrase, a, b) }
}

proof fn phrase_commutes(phrase: Phrase, a: Way, b: Way) {
  claim turn_phrase(turn_phrase(phrase, a), b) == turn_phrase(turn_phrase(phrase, b), a)
}
