// What a swing has to do to each part of a story, for the claims in swing.stet. Each rule compares
// the part before the swing with the part after it, and none calls the code that it judges.
import ./story { Character, Clause, Noun, Opener, Phrase, Piece, Sentence, Story, Turns, Way, Word }

// Every sentence and every character is turned. Time reverses the sentences, and nothing else moves
// them.
pub spec fn is_story(before: Story, after: Story, way: Way) -> Bool {
  count = before.sentences.size
  after.sentences.size == count
    and (every at, sentence in before.sentences {
      is_sentence(sentence, after.sentences[if way is :time { count - 1 - at } else { at }], way)
    })
    and after.cast.size == before.cast.size
    and (every who, character in before.cast { is_character(character, after.cast[who], way) })
    and is_counted(before.world, after.world, way)
}

// Time reverses the events inside a sentence, unless one of its links holds them in place. The
// other swings leave them in order. The opener, the setting, the links and the ending never move.
pub spec fn is_sentence(before: Sentence, after: Sentence, way: Way) -> Bool {
  count = before.clauses.size
  is_reversed = way is :time and before.links.all(link => not link.is_fixed)
  after.clauses.size == count
    and (every at, clause in before.clauses {
      is_clause(clause, after.clauses[if is_reversed { count - 1 - at } else { at }], way)
    })
    and is_opener(before.opener, after.opener, way)
    and is_clause(before.setting, after.setting, way)
    and after.links == before.links
    and after.ending == before.ending
    and after.typed == before.typed
    and after.origin == before.origin
    and after.is_reworded == before.is_reworded
    and is_counted(before.turns, after.turns, way)
}

// This way is now inside out if it wasn't, or right again if it was. The others are as they were.
spec fn is_counted(before: Turns, after: Turns, way: Way) -> Bool {
  (after.roles != before.roles) == (way is :roles)
    and (after.opposites != before.opposites) == (way is :opposites)
    and (after.time != before.time) == (way is :time)
}

spec fn is_opener(before: Opener?, after: Opener?, way: Way) -> Bool {
  match before {
    some(opener) => after is some(new)
      and is_word(opener.word, new.word, way)
      and new.has_comma == opener.has_comma
    none => after is none
  }
}

// A word whose twin belongs to this swing changes places with it. Any other is left alone.
pub spec fn is_word(before: Word, after: Word, way: Way) -> Bool {
  if before.twin is some(twin) and twin.way == way {
    after.text == twin.text
      and after.twin is some(back)
      and back.text == before.text
      and back.way == way
  } else {
    after == before
  }
}

spec fn are_words(before: [Word], after: [Word], way: Way) -> Bool {
  after.size == before.size and every at, word in before { is_word(word, after[at], way) }
}

// The description turns, and traits that have a twin change places with it in the swing of
// opposites. A name or an owner never changes.
pub spec fn is_character(before: Character, after: Character, way: Way) -> Bool {
  are_words(before.description, after.description, way)
    and (if way is :opposites and before.twin is some(twin) {
      after.traits == twin and after.twin == before.traits
    } else {
      after.traits == before.traits and after.twin == before.twin
    })
    and Character {
      ..after,
      description: before.description,
      traits: before.traits,
      twin: before.twin,
    } == before
}

// It's about the same characters, in the same order, and only the words of its nouns turn.
pub spec fn is_phrase(before: Phrase, after: Phrase, way: Way) -> Bool {
  after.who == before.who
    and after.nouns.size == before.nouns.size
    and every at, noun in before.nouns {
      are_words(noun.words, after.nouns[at].words, way)
        and Noun { ..after.nouns[at], words: noun.words } == noun
    }
}

pub spec fn is_piece(before: Piece, after: Piece, way: Way) -> Bool {
  match before {
    :word(word) => after is :word(new) and is_word(word, new, way)
    :particle(word) => after is :particle(new) and is_word(word, new, way)
    :verb(verb) => after is :verb(new)
      and is_word(verb.singular, new.singular, way)
      and is_word(verb.plural, new.plural, way)
    :bystander(phrase, case) =>
      after is :bystander(new, new_case) and is_phrase(phrase, new, way) and new_case == case
    :mark(_, _) | :doer | :receiver | :doer_again(_, _) | :receiver_again(_, _) | :tag(_, _, _) =>
      after == before
  }
}

// Every piece stays in its place, so the verb stays between the doer and the receiver. Those two
// change places, each of them whole, in the swing of roles and only if there are both.
pub spec fn is_clause(before: Clause, after: Clause, way: Way) -> Bool {
  is_exchanged = way is :roles and before.doer is not none and before.receiver is not none
  after.pieces.size == before.pieces.size
    and (every at, piece in before.pieces { is_piece(piece, after.pieces[at], way) })
    and is_role(before.doer, if is_exchanged { after.receiver } else { after.doer }, way)
    and is_role(before.receiver, if is_exchanged { after.doer } else { after.receiver }, way)
}

spec fn is_role(before: Phrase?, after: Phrase?, way: Way) -> Bool {
  match before {
    some(phrase) => after is some(new) and is_phrase(phrase, new, way)
    none => after is none
  }
}
