// Works out what a typed sentence says.
import ./opposites
import ./story { Clause, Piece, Sentence }
import ./tokens { Token, Typed }
import ./words

pub fn read(typed: Typed) -> Sentence {
  Sentence { typed: typed.text, clauses: [Clause { pieces: typed.tokens.map(loose_piece) }] }
}

fn loose_piece(token: Token) -> Piece {
  if token.mark is some(attachment) { return :mark(token.text, attachment) }
  :word(words.word(token, opposites.of_word(token.key)))
}
