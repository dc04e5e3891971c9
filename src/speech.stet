// The grammar stops at a quotation mark. Rules that have to look inside speech are given a second
// copy of the sentence, with the same tokens in the same places.
import ./capitals
import ./tokens { Token }

// Makes each speech a sentence of its own, between its quotation marks.
pub fn unquote(sentence: [Token]) -> List<Token> {
  var unquoted = List<Token>()
  for part in sentence.chunks_by(token => is_spoken_word(token)) {
    unquoted += if is_spoken_word(part[0]) {
      capitals.settle(part.map(token => Token { ..token, is_spoken: false }))
    } else {
      copy part
    }
  }

  unquoted
}

fn is_spoken_word(token: Token) -> Bool {
  token.is_spoken and (token.mark is none or token.key == ",")
}
