// Finds what a verb acts on, for the few verbs whose opposites depend on that.
import ./edges
import ./links
import ./nouns
import ./phrases
import ./questions
import ./tokens { Token, key_at }
import ./verbs
import ./words { class }

// Whether an object starts here. "Last week" isn't one, but "a bit of cake" and "some" are.
pub fn starts_at(sentence: [Token], at: Int) -> Bool {
  key = key_at(sentence, at)
  if nouns.is_subject_pronoun(key) or is_awaited_doer(sentence, at) { return false }
  if phrases.phrase_at(sentence, at, :object) is some(found) {
    if found.traits.kind is not :time { return found.mentions.last()?.traits.kind != :time }
    return key_at(sentence, found.end - 1) is "bit" | "lot" and key_at(sentence, found.end) == "of"
  }

  // These aren't things in "more quickly", "all alone", "one by one" or "that was wet".
  next = key_at(sentence, at + 1)
  is_other = match key {
    "more" | "less" | "much" | "all" => class(next) is :adverb | :quality | :preposition
    "one" => next is "by" | "at" | "after"
    "that" => verbs.can_follow_doer(next, false) or links.starts_clause(sentence, at + 1)
    else => false
  }

  is_noun = phrases.is_open(sentence, at)
    and (sentence[at].usage is :noun or phrases.is_open(sentence, at + 1))
  key == "what" or is_noun or (edges.is_amount(key) and not is_other)
}

// Whether this is the Mia of "When Tom left Mia cried", where no comma ends the first clause.
pub fn is_awaited_doer(sentence: [Token], at: Int) -> Bool {
  quote = sentence.first_items(at).find_last_where(token => token.is_spoken)
  var start = (quote else -1) + 1
  while key_at(sentence, start) is "and" | "but" | "so" | "then" { start += 1 }
  links.is_subordinating(key_at(sentence, start))
    and links.starts_clause(sentence, start + 1)
    and links.starts_clause(sentence, at)
    and sentence[start..at].count(is_finite_verb) == 1
    and not sentence[start..].any(token => token.key == "," and not token.is_spoken)
}

fn is_finite_verb(token: Token) -> Bool {
  token.usage is :helper | :verb(:past | :third_person | :base)
}

// As in "was not given", "got thrown" and "was hugged and given", but not "has given" or the "he's
// given" of speech.
pub fn is_passive(sentence: [Token], verb_at: Int) -> Bool {
  if sentence[verb_at].usage is not :verb(:participle) { return false }
  helper = sentence[..verb_at].last_where(
    token => token.usage is :helper or verbs.base_of(token.key) == "get"
  ) else return true
  not (helper.key.starts_with("ha") or helper.key.cut('\'').1 is some("ve" | "s" | "d"))
}

// The narrower test for a passive that a two-part verb goes by. Only adverbs may come between, so
// it finds "was not woken up" and misses "got woken up". `is_passive` would find both, and so
// change what becomes of the second.
pub fn follows_form_of_be(sentence: [Token], verb_at: Int) -> Bool {
  sentence[..verb_at].last_where(token => class(token.key) is not :adverb) is some(before)
    and verbs.is_be(before.key)
}

// The place of an object that comes before its verb's doer, as in "what Tom lost", "the hat that
// Tom lost" and "the hat she lost".
pub fn in_front(sentence: [Token], verb_at: Int) -> Int? {
  if is_stranded(sentence, verb_at + 1) { return none }
  for at in reverse 0..verb_at {
    key = key_at(sentence, at)
    if links.is_plain_edge(sentence, at) { break }
    if is_asked_for(sentence, at) or is_described(sentence, at, verb_at) { return at }

    // In "the girl that Tom likes left", she's the object of another verb.
    leads_on = at + 1 == verb_at and sentence[verb_at].usage is :verb(:ing)
      or key_at(sentence, at + 1) == "to"
      or verbs.is_reporting(key)
    if sentence[at].usage is :verb(_) and not leads_on { break }
  }

  none
}

// Whether this is a preposition whose own object is in front, as in "the team that Mia lost to".
pub fn is_stranded(sentence: [Token], at: Int) -> Bool {
  next = key_at(sentence, at + 1)
  is_main_verb = verbs.can_follow_doer(next, false)
    and not verbs.is_form(next, :base)
    and phrases.phrase_at(sentence, at + 1, :object) is none
  key_at(sentence, at) is "to" | "against" | "with" | "for" | "from" | "by"
    and (links.is_plain_edge(sentence, at + 1) or is_main_verb)
}

// "Which hat did Tom lose?" asks for an object, and "Which team lost?" for a doer.
fn is_asked_for(sentence: [Token], at: Int) -> Bool {
  key = key_at(sentence, at)
  is_asking = key is "what" | "which" | "whose" | "who" | "whom"
    or (key == "how" and key_at(sentence, at + 1) is "many" | "much")
  is_asking
    and phrases.phrase_at(sentence, at + 1, :object)?.traits.kind != :time
    and (starts_doer(sentence, at + 1) or questions.question_at(sentence, at) is not none)
}

// Whether the verb is in a clause that describes the noun at this place. There's then a main verb
// too, which "My dog Rex left" and "At the park Mia lost" don't have.
fn is_described(sentence: [Token], at: Int, verb_at: Int) -> Bool {
  next = if key_at(sentence, at + 1) == "that" { at + 2 } else { at + 1 }
  sentence[at].usage is :noun
    and starts_doer(sentence, next)
    and phrases.phrase_at(sentence, at, :object)?.traits.kind != :time
    and links.starts_clause(sentence, next)
    and not is_told(sentence, at)
    and not is_awaited_doer(sentence, next)
    and (has_verb_beside(sentence, at, step: -1) or has_verb_beside(sentence, verb_at, step: 1))
}

fn starts_doer(sentence: [Token], at: Int) -> Bool {
  key = key_at(sentence, at)
  phrases.is_name(sentence, at) or nouns.pronoun_of(key) is not none or key == "the"
}

// As the teacher is in "Mia told the teacher she lost".
fn is_told(sentence: [Token], at: Int) -> Bool {
  phrases.follows_giving(sentence, at)
    and phrases.phrase_at(sentence, at, :object)?.traits.kind != :thing
}

// Looks one way from this place, as far as the edge of the clause.
fn has_verb_beside(sentence: [Token], from: Int, step: Int) -> Bool {
  var at = from + step
  while not links.is_plain_edge(sentence, at) {
    is_infinitive = step > 0 and key_at(sentence, at - 1) == "to"
    is_naming = key_at(sentence, at) is "called" | "named" and phrases.is_name(sentence, at + 1)
    if is_finite_verb(sentence[at]) and not is_infinitive and not is_naming { return true }
    at += step
  }

  false
}
