// Which lessons can be learned. The rest would upset the grammar, or another swing.
import unicode
import ./lessons { Kind, Lesson }
import ./nouns
import ./opposites
import ./verbs
import ./words { set }

pub fn can_learn(lesson: Lesson) -> Bool {
  lesson.opposite != lesson.word and lesson.words().all(word => is_plain(lesson.kind, word))
}

fn is_plain(kind: Kind, word: Str) -> Bool {
  word.char_list().all(unicode.is_letter)
    and not is_turned_backwards(word)
    and not (verbs.is_helper(word) or verbs.is_be(word))
    and not is_only_grammar(word)
    and not is_another_form(kind, word)
}

fn is_turned_backwards(word: Str) -> Bool {
  opposites.times.has(word) or word is "finally" | "lastly"
}

// Small words that can also be a noun, a verb, an adjective or an adverb.
const versatile = set("""
  like near past no while up down over above below inside outside in out on off about across along
  around behind through underneath splash bang boom crash thanks oh wow ouch oops hey hi okay ok whee
  """)

// Grammar that the reader has no other use for.
const more_grammar = set("""
  hers ours yours theirs yourselves oneself none either neither whoever whatever whichever whenever
  wherever whereas whilst till amid amidst amongst beyond despite except per throughout via within
  zero sixty seventy eighty ninety billion trillion ought
  """)

fn is_only_grammar(word: Str) -> Bool {
  is_small = words.class(word) is :determiner | :number | :preposition | :small_word
  (is_small and not versatile.has(word))
    or more_grammar.has(word)
    or nouns.pronoun_of(word) is not none
    or nouns.traits_of_noun(word).kind is :anyone
}

fn is_another_form(kind: Kind, word: Str) -> Bool {
  match kind {
    :verb => verbs.base_of(word) is some(base) and base != word
    :noun => nouns.is_known_plural(word)
    :adjective | :adverb => false
  }
}
