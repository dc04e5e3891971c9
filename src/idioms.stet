// Words whose usual opposites would be wrong, because of the words beside them.
import ./edges
import ./nouns
import ./objects
import ./phrases
import ./tokens { Token, key_at }
import ./transfers
import ./verbs
import ./vocabulary { has_lesson }
import ./words { class, set }

// Marks each word that has no opposite where it stands.
pub fn mark(edit sentence: List<Token>) {
  for at in 0..sentence.size {
    if holds(sentence, at) or (has_lesson(key_at(sentence, at)) and resists_lesson(sentence, at)) {
      sentence[at].is_in_idiom = true
    }

    if fixed_particle(sentence, at) is some(particle_at) {
      sentence[at].is_in_idiom = true
      sentence[particle_at].is_in_idiom = true
    }
  }
}

fn holds(sentence: [Token], at: Int) -> Bool {
  before = key_at(sentence, at - 1)
  next = key_at(sentence, at + 1)
  match key_at(sentence, at) {
    "few" => before == "a"
    "little" => before == "a"
      and (next == "bit"
        or (class(next) is :quality | :adverb
          and phrases.phrase_at(sentence, at + 1, :object) is none))
    "better" => before == "had" and (next == "not" or verbs.is_form(next, :base))
    "last" => is_lasting(sentence, at) or is_latest(sentence, at)
    "night" => before == "last" and is_latest(sentence, at - 1)
    "after" => verbs.base_of(before) is some("look" | "chase")
    "going" => next == "to" and sentence.get(at + 2)?.usage is some(:verb(:base) | :helper)
    "inside" => next == "out" and key_at(sentence, at + 2) != "of"
    "down" => before == "upside"
    "leave" | "leaves" | "left" | "leaving" => not could_enter(sentence, at)
    else => transfers.cannot_turn(sentence, at)
  }
}

// Without lessons, none of their words would turn, or `holds` would see to it.
const set_phrases = [
  "a little bit", "a lot", "lots of", "inside out", "upside down", "each other", "in front",
  "next to", "next door", "of course", "once upon a time", "no one",
]

const longest_phrase = 4  // in words, of those and of the games

// Whether the word is in a set phrase or a game, or is the "climbing" of "the old climbing frame".
fn resists_lesson(sentence: [Token], at: Int) -> Bool {
  next = key_at(sentence, at + 1)
  is_describing = sentence[at].usage is :verb(:ing)
    and sentence.get(at - 1)?.usage == :quality
    and phrases.is_open(sentence, at + 1)
  if is_describing or (next == "after" and holds(sentence, at + 1)) { return true }
  for start in max(at - longest_phrase + 1, 0)..=at {
    size = set_phrases
      .first_where(text => phrases.is_spelled_at(sentence, start, text))
      .map(text => text.words().count())
    if (phrases.game_at(sentence, start)?.end else (start + (size else 0))) > at { return true }
  }

  false
}

// Verbs in two parts, of which neither has an opposite.
const fixed_particles = in_every_form("""
  line+up grow+up shut+up cheer+up trip+up trip+over calm+down slow+down knock+down
  """)

// The particles that go with each form of each verb.
fn in_every_form(list: Str) -> Map<Text, Set<Text>> {
  var found = Map<Text, Set<Text>>()
  for entry in list.words() {
    (base, some(particle)) = entry.cut('+') else panic("a two-part verb has a plus")
    for form in verbs.Form.all {
      found.get_or_insert(verbs.conjugate(base, form), Set()).add(particle)
    }
  }

  found
}

// If one of those verbs is here, the place of its particle, as in "cheered Mia right up".
fn fixed_particle(sentence: [Token], verb_at: Int) -> Int? {
  particles = try fixed_particles.get(key_at(sentence, verb_at))
  if not may_be_verb(sentence, verb_at) { return none }

  // An object may end at "the boy", or go on to "the boy in the hat".
  start = if key_at(sentence, verb_at + 2) == "of" { verb_at + 3 } else { verb_at + 1 }  // "one of"
  ends = [phrases.Place.object, :subject].filter_map(
    place => phrases.phrase_at(sentence, start, place)?.end
  )
  for end in [verb_at + 1] + ends {
    var at = end
    while edges.is_amount(key_at(sentence, at)) or key_at(sentence, at) is "right" | "back" {
      at += 1
    }

    if particles.has(key_at(sentence, at)) { return at }
  }

  none
}

// It isn't in "drew a line up the wall" or "was slow down the slide", but "a grown up" counts.
fn may_be_verb(sentence: [Token], at: Int) -> Bool {
  key = key_at(sentence, at)
  is_inflected = verbs.is_past(key) or key == "grown" or key.ends_with("ing")
  if sentence[at].usage is :verb(_) or is_inflected { return true }
  before = sentence[..at].last_where(token => class(token.key) is not :adverb) else return true
  is_owner = nouns.owner_in(before.key) is not none
    or (nouns.is_owner_pronoun(before.key) and before.key != "her")
  not (before.key is "a" | "an" | "the"
    or is_owner
    or before.usage is :quality
    or verbs.is_be(before.key)
    or (before.usage is :verb(_) and not verbs.takes_doing(before.key)))
}

// The verb in "it will last".
fn is_lasting(sentence: [Token], at: Int) -> Bool {
  before = key_at(sentence, if key_at(sentence, at - 1) == "not" { at - 2 } else { at - 1 })
  is_infinitive = before == "to" and not phrases.is_open(sentence, at + 1)
  is_infinitive or (verbs.is_helper(before) and verbs.helped_forms(before) is [:base])
}

// "Last week" is the one before this, and "the last week" is the other end from the first.
fn is_latest(sentence: [Token], at: Int) -> Bool {
  before = key_at(sentence, at - 1)
  is_owned = nouns.owner_in(before) is not none or nouns.is_owner_pronoun(before)
  class(before) is not :determiner
    and not is_owned
    and nouns.traits_of_noun(key_at(sentence, at + 1)).kind is :time
}

// Whether this "leave" has no object, or only a place for one.
fn could_enter(sentence: [Token], verb_at: Int) -> Bool {
  if objects.is_passive(sentence, verb_at) {
    subject = sentence[..verb_at].last_where(token => token.usage is :noun | :name)
    return subject is some(noun) and nouns.is_place(noun.key)
  }

  at = if key_at(sentence, verb_at + 1) is "behind" | "out" { verb_at + 2 } else { verb_at + 1 }
  if objects.starts_at(sentence, at) { return is_place_at(sentence, at) }
  front = objects.in_front(sentence, verb_at) else return true
  is_place_at(sentence, if key_at(sentence, front) is "which" | "what" { front + 1 } else { front })
}

// "Tom's house" and "Hyde Park" are places, and "the park's gate" and "Mr. Park" aren't.
fn is_place_at(sentence: [Token], at: Int) -> Bool {
  found = phrases.phrase_at(sentence, at, :object) else return false
  not tokens.is_title(key_at(sentence, at)) and found.mentions.all(mention => {
    mention.joint is :owns
      or (mention.words.last() is some(noun) and nouns.is_place(noun.text.lower_ascii()))
  })
}

const contests = set("race races game games match matches fight fights contest competition")

// Whether this "lose" is the opposite of "win", and not of "find".
pub fn is_defeat(sentence: [Token], verb_at: Int) -> Bool {
  if verbs.base_of(key_at(sentence, verb_at)) != "lose" { return false }
  found = phrases.phrase_at(sentence, verb_at + 1, :object) else {
    next = key_at(sentence, verb_at + 1)
    is_straight_after_be =
      sentence[verb_at].usage is :verb(:participle) and verbs.is_be(key_at(sentence, verb_at - 1))
    may_be_object = class(next) is :determiner | :number or phrases.is_open(sentence, verb_at + 1)
    return not (is_straight_after_be
      or next == "by"
      or may_be_object
      or objects.in_front(sentence, verb_at) is not none)
  }

  noun = key_at(sentence, found.end - 1)
  contests.has(noun) or (found.traits.kind is :time and noun != "way")
}
