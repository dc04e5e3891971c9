// Words whose usual opposites would be wrong, because of the words beside them.
import ./nouns
import ./objects
import ./phrases
import ./tokens { Token, key_at }
import ./transfers
import ./verbs
import ./words { class, set }

// Marks each word that has no opposite where it stands.
pub fn mark(edit sentence: List<Token>) {
  for at in 0..sentence.size {
    if holds(sentence, at) { sentence[at].is_in_idiom = true }
  }
}

fn holds(sentence: [Token], at: Int) -> Bool {
  before = key_at(sentence, at - 1)
  next = key_at(sentence, at + 1)
  match key_at(sentence, at) {
    "few" => before == "a"
    "little" => before == "a"
      and (next == "bit"
        or (class(next) is :quality | :adverb
          and phrases.phrase_at(sentence, at + 1, :object) is none))
    "better" => before == "had" and (next == "not" or verbs.is_form(next, :base))
    "last" => is_lasting(sentence, at) or is_latest(sentence, at)
    "night" => before == "last" and is_latest(sentence, at - 1)
    "after" => verbs.base_of(before) is some("look" | "chase")
    "going" => next == "to" and sentence.get(at + 2)?.usage is some(:verb(:base) | :helper)
    "leave" | "leaves" | "left" | "leaving" => not could_enter(sentence, at)
    else => transfers.cannot_turn(sentence, at)
  }
}

// The verb in "it will last".
fn is_lasting(sentence: [Token], at: Int) -> Bool {
  before = key_at(sentence, if key_at(sentence, at - 1) == "not" { at - 2 } else { at - 1 })
  is_infinitive = before == "to" and not phrases.is_open(sentence, at + 1)
  is_infinitive or (verbs.is_helper(before) and verbs.helped_forms(before) is [:base])
}

// "Last week" is the one before this, and "the last week" is the other end from the first.
fn is_latest(sentence: [Token], at: Int) -> Bool {
  before = key_at(sentence, at - 1)
  is_owned = nouns.owner_in(before) is not none or nouns.pronoun_of(before)?.owner == before
  class(before) is not :determiner
    and not is_owned
    and nouns.traits_of_noun(key_at(sentence, at + 1)).kind is :time
}

// Whether this "leave" has no object, or only a place for one.
fn could_enter(sentence: [Token], verb_at: Int) -> Bool {
  if objects.is_passive(sentence, verb_at) {
    subject = sentence[..verb_at].last_where(token => token.usage is :noun | :name)
    return subject is some(noun) and nouns.is_place(noun.key)
  }

  at = if key_at(sentence, verb_at + 1) is "behind" | "out" { verb_at + 2 } else { verb_at + 1 }
  if objects.starts_at(sentence, at) { return is_place_at(sentence, at) }
  front = objects.in_front(sentence, verb_at) else return true
  is_place_at(sentence, if key_at(sentence, front) is "which" | "what" { front + 1 } else { front })
}

// "Tom's house" and "Hyde Park" are places, and "the park's gate" and "Mr. Park" aren't.
fn is_place_at(sentence: [Token], at: Int) -> Bool {
  found = phrases.phrase_at(sentence, at, :object) else return false
  not tokens.is_title(key_at(sentence, at)) and found.mentions.all(mention => {
    mention.joint is :owns
      or (mention.words.last() is some(noun) and nouns.is_place(noun.text.lower_ascii()))
  })
}

const contests = set("race races game games match matches fight fights contest competition")

// Whether this "lose" is the opposite of "win", and not of "find".
pub fn is_defeat(sentence: [Token], verb_at: Int) -> Bool {
  if verbs.base_of(key_at(sentence, verb_at)) != "lose" { return false }
  found = phrases.phrase_at(sentence, verb_at + 1, :object) else {
    next = key_at(sentence, verb_at + 1)
    is_passive =
      sentence[verb_at].usage is :verb(:participle) and verbs.is_be(key_at(sentence, verb_at - 1))
    may_be_object = class(next) is :determiner | :number or phrases.is_open(sentence, verb_at + 1)
    return not (is_passive
      or next == "by"
      or may_be_object
      or objects.in_front(sentence, verb_at) is not none)
  }

  noun = key_at(sentence, found.end - 1)
  contests.has(noun) or (found.traits.kind is :time and noun != "way")
}
