// Names that are spelled like a taught word. Capitals settle most of them, but not a first word.
import unicode
import ./nouns
import ./phrases
import ./sharing
import ./story { Character }
import ./tokens { Token, key_at }
import ./usage
import ./verbs
import ./vocabulary { has_lesson }
import ./words { class }

// Gives each of them a capital, so that no lesson touches it. The sentence's capitals have been
// settled, and its speech unquoted.
pub fn capitalize(edit sentence: List<Token>, typed: [Token], cast: [Character]) {
  var marked = List<Token>()  // Few sentences need it.
  for at in 0..sentence.size {
    if not has_lesson(nouns.without_s(sentence[at].key))
        or sentence[at].is_capitalized()
        or not is_meant_as_name(sentence, at, typed, cast) {
      continue
    }

    if key_at(sentence, at - 1) is "and" | "or" | "," and not typed[at].is_capitalized() {
      if marked.is_empty() { marked = usage.mark(sentence) }
      if sharing.has_partner(marked, at) { continue }
    }

    sentence[at].text = words.capitalize(unicode.lower(typed[at].text))
    sentence[at].is_shouted_name = tokens.is_shouted(typed[at].text)
  }
}

fn is_meant_as_name(sentence: [Token], at: Int, typed: [Token], cast: [Character]) -> Bool {
  word = nouns.without_s(sentence[at].key)
  before = key_at(sentence, at - 1)
  if class(before) is :determiner | :quality | :number
      or nouns.pronoun_of(before) is not none
      or nouns.owner_in(before) is not none {
    return false
  }

  // "Pat and Tom" and "mark ran".
  is_capitalized = typed[at].is_capitalized()
  next = key_at(sentence, phrases.skip_adverbs(sentence, at + 1))
  if is_capitalized and next == "and" and phrases.is_name(sentence, at + 2) {
    return not nouns.is_plural(word)
  }

  if word == sentence[at].key and not verbs.can_follow_doer(next, false) { return false }
  if nouns.is_first_name(word) { return true }

  // "Pip ran" after "Mia hugged Pip", and "Pip ate a pip".
  is_capitalized
    and (cast.any(each => each.name is some(name) and unicode.equals_no_case(name, word))
      or (not nouns.is_plural(word) and typed.any(token => token.text == word)))
}
