// Decides which words of a sentence are names, and gives just those a capital. From then on, the
// rest of the grammar goes by the capital.
import unicode
import ./nouns
import ./opposites
import ./tokens { Token }
import ./verbs
import ./vocabulary { is_taught }
import ./words

// Outside speech, gives a capital to each name and takes it from the words that aren't names. That
// lets "mia" move to the front of a sentence, and "The dog" to the back.
pub fn settle(sentence: [Token]) -> List<Token> {
  var settled = copy sentence
  for at, token in sentence {
    if token.is_spoken or token.mark is not none or is_letter_a(sentence, at) { continue }
    if token.has_initial {
      settled[at].text = words.capitalize(token.text)
    } else if token.key == "i" or looks_like_name(sentence, at) {
      if not token.is_capitalized() {
        settled[at].text = words.capitalize(unicode.lower(token.text))
        settled[at].is_shouted_name = tokens.is_shouted(token.text)
      }
    } else if token.is_capitalized() {
      settled[at].text = unicode.lower(token.text)
    }
  }

  settled
}

// As in "an A in art" and "Team A won", but not "saw A big dog".
fn is_letter_a(sentence: [Token], at: Int) -> Bool {
  if at == 0 or sentence[at].text != "A" { return false }
  if tokens.key_at(sentence, at - 1) is "an" | "the" { return true }
  next = sentence.get(at + 1) else return true
  not (tokens.starts_with_capital(next.text)
    or nouns.is_known(next.key)
    or words.class(next.key) is :quality | :number
    or words.intensifiers.has(next.key))
}

// Whether the sentence so far ends with someone's name, given the initial and the token after it.
pub fn can_take_initial(so_far: [Token], initial: Token, next: Token?) -> Bool {
  [.., last] = so_far else return false
  key = last.key
  is_day = key.ends_with("day") and nouns.is_known(key)
  if last.mark is not none or nouns.owner_in(key) is not none or is_day { return false }
  if last.has_initial { return true }

  // Capitals don't show that "SAM" or a first word is a name, so we go by what else it could be.
  if words.class(key) is :open or key.ends_with("ly") {
    is_verb = verbs.base_of(key) is not none or verbs.is_helper(key) or verbs.is_past(key)
    is_noun = not is_verb and nouns.pronoun_of(key) is none
    if tokens.is_shouted(last.text) and is_noun and not nouns.is_known(key) { return true }

    // As in "Will B.", "Giles B. ran" and "Hope B. and Tom", but not "Pick B. then run".
    is_doer = nouns.is_first_name(key)
      or (is_noun and next is some(token) and not token.is_capitalized())
      or (nouns.pronoun_of(key) is none
        and (initial.key.contains("'") or next?.key is some("and" | ",")))
    if so_far.size == 1 and last.is_capitalized() and is_doer { return true }
  }

  var nearby = copy so_far.last_items(2)
  at = nearby.size - 1
  if next is some(token) { nearby.push(token) }
  looks_like_name(nearby, at)
}

// Whether this word is a name, going by its capital if it has one, and by its neighbors.
fn looks_like_name(sentence: [Token], at: Int) -> Bool {
  token = sentence[at]
  key = nouns.without_s(token.key)
  before = tokens.key_at(sentence, at - 1)
  next = sentence.get(at + 1)?.key else ""
  class = words.class(key)
  if class is :determiner | :preposition | :small_word or nouns.pronoun_of(key) is not none {
    return false
  }

  is_listed = nouns.is_first_name(key)
  is_verb = verbs.base_of(key) is not none or verbs.is_helper(key)
  if tokens.is_title(key) and not is_verb { return true }
  if tokens.is_title(before) and (before != "miss" or sentence[at - 1].is_capitalized()) {
    // "Mrs. May" and "mr green", but not "Miss helped".
    is_word = class is :open | :quality and not is_verb and not verbs.is_past(key)
    if token.is_capitalized() or (is_word and before != "miss") { return true }
  }

  if not token.is_capitalized() {
    return is_listed and not nouns.is_known(key) and not is_verb and not is_taught(:adjective, key)
  }

  if at > 0 {
    is_object = verbs.is_past(before) and not sentence[at - 1].is_capitalized()  // "pushed Drew"
    return is_listed or is_object or not (verbs.is_form(key, :past) or verbs.is_helper(key))
  }

  // Any first word has a capital, so we need more to go on.
  has_verb =
    verbs.is_form(next, :past) or verbs.is_form(next, :third_person) or verbs.is_helper(next)
  if is_listed { return has_verb or not verbs.is_helper(key) }
  if key == "miss" {
    return words.class(next) is not :determiner and nouns.pronoun_of(next) is none
  }

  if sentence.get(1) is some(second) and begins_name(key, second) { return true }
  if has_verb and nouns.is_he_or_she_untaught(key) { return true }  // "Auntie hugged me"

  // "Kelly"
  is_unlisted = class is not :quality and not opposites.adverbs.has(key) and not nouns.is_known(key)
  if has_verb and key.ends_with("ly") and is_unlisted { return true }

  if nouns.is_known(key) or verbs.is_form(key, :ing) or class is not :open | :quality {
    return false
  }

  if verbs.takes_quality(key) { return false }  // "Turn left"
  if nouns.is_plural(key) { return verbs.is_form(next, :third_person) or next == "was" }
  if class is :open { return has_verb or not is_verb }

  // "Lucky scared Mia" begins with a name, and "Poor scared dogs ran" doesn't.
  describes_third = words.class(next) is :quality and nouns.is_known(tokens.key_at(sentence, 2))
  has_verb and not nouns.is_known(next) and not describes_third
}

// The first word belongs to the name in "Aunt Sally" and "Snow White", but not in "Poor Tom".
fn begins_name(first: Str, second: Token) -> Bool {
  if not second.is_capitalized() or second.is_spoken or nouns.pronoun_of(second.key) is not none {
    return false
  }

  kind = nouns.known_kind(first)
  if kind is some(:person | :animal) { return not nouns.is_plural(first) }
  key = nouns.without_s(second.key)
  is_name_by_itself = nouns.is_first_name(key) or tokens.is_title(key)
  (kind is some(:thing) or words.class(first) is :quality)
    and not is_name_by_itself
    and (words.class(key) is :quality or nouns.known_kind(key) is some(:person | :animal | :thing))
}
