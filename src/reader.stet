// Works out what a typed sentence says.
import ./nouns
import ./opposites
import ./story { Clause, Piece, Sentence, Twin }
import ./tokens { Token, Typed }
import ./verbs
import ./words

pub fn read(typed: Typed) -> Sentence {
  pieces = nouns.settle_capitals(typed.tokens).map(loose_piece)
  Sentence { typed: typed.text, clauses: [Clause { pieces }] }
}

fn loose_piece(token: Token) -> Piece {
  if token.mark is some(attachment) { return :mark(token.text, attachment) }
  :word(words.word(token, opposites.of_word(token.key) else verb_twin(token.key)))
}

fn verb_twin(key: Str) -> Twin? {
  form = try [verbs.Form.past, :base, :third_person, :ing, :participle].first_where(
    each => verbs.is_form(key, each)
  )
  verbs.twin(try verbs.base_of(key), form)
}
