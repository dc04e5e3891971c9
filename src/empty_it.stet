// An "it" that stands for nothing: how it's found, and what it may do. It's kept in one of two
// shapes.
//
// - In the simplest talk of weather or time, such as "It rained" and "It was sunny", it's a plain
//   word, and its clause has no doer.
// - Any other that's on README.md's list, such as "It was my turn" and "It started to rain", is a
//   character of its own, with no name. So its clause is read like any other.
//
// "It rained" and "It was dark" fit both, and where a doer could stand, the plain word wins.
//
// Neither shape can replace the other without changing answers. A verb is only mended if it has a
// doer, and only a doer can be shared with the next event. So backwards, "It rained and got dark"
// stays in order, and "It started to rain and got dark" doesn't. And a later "it" only passes over
// a character's event, so it can mean the shed of "It rained on the shed".
part empty_it_list

import ./capitals
import ./contractions
import ./edges
import ./links
import ./nouns
import ./phrases { Found }
import ./questions
import ./scene { Scene }
import ./speech
import ./story { Character, Pronoun, Traits }
import ./tokens { Token, key_at }
import ./usage
import ./verbs
import ./vocabulary { Taught, Vocabulary }
import ./words { class, set }

// Whether there's one of either shape at this place, once the sentence has been marked.
pub fn is_at(sentence: [Token], at: Int) -> Bool {
  sentence[at].is_empty_it or is_plain_word(sentence, at)
}

const weather = set("sunny rainy cloudy windy stormy foggy raining snowing dark late early")

// Marking a sentence's usages calls for this, to find where its clauses start. So it can't wait for
// `mark`, which needs those usages, and it goes by the next few words alone.
pub fn is_plain_word(sentence: [Token], at: Int) -> Bool {
  if key_at(sentence, at) != "it" { return false }
  verb = key_at(sentence, at + 1)
  if is_rain_or_snow(verb) { return true }
  rest = phrases.skip_adverbs(sentence, at + 2)
  (verbs.is_linking(verb) or verbs.base_of(verb) is some("get" | "start" | "stop"))
    and (weather.has(key_at(sentence, rest))
      or phrases.phrase_at(sentence, rest, :object)?.traits.kind is some(:time))
}

fn is_rain_or_snow(key: Str) -> Bool {
  key is "rain" | "rains" | "rained" | "raining" | "snow" | "snows" | "snowed" | "snowing"
}

// Marks each "it" that's on the list. The sentence's usages have been marked, and its speech
// unquoted.
pub fn mark(edit sentence: List<Token>, typed: [Token]) {
  for at in places_in(sentence) + untaught_places_in(typed) { sentence[at].is_empty_it = true }
}

// A lesson may tell us that "slime" is a thing, but none can make the bike "my birthday". So an
// "it" stands for nothing if it would with no lessons at all.
fn untaught_places_in(typed: [Token]) -> List<Int> {
  if Taught.is_empty() or not typed.any(is_it) { return [] }
  with Taught = Vocabulary.of([]) {
    places_in(usage.mark(speech.unquote(capitals.settle(typed))))
  }
}

// The rest are all the ways in which the character differs from any other. Each takes the traits of
// whoever is being asked about.

pub const empty_traits = Traits { kind: :empty, pronoun: :it }

// Each such "it" is a new character. It remembers whom any other "it" would have meant in its
// place, since a run of them may leave the bike too far back to be in the scene.
pub fn new_character(traits: Traits, scene: Scene, cast: [Character]) -> Character? {
  if traits.kind is not :empty { return none }
  Character { traits, passes_to: scene.meaning(cast, :it, :doer).first() }
}

// The last "it" of "I got a bike. It was my birthday. It had a bell" passes over the empty one and
// the rest of its event, so it isn't the birthday.
pub fn is_passed_over(traits: Traits, pronoun: Pronoun) -> Bool {
  pronoun is :it and traits.kind is :empty
}

// It's no mention of anything, so no later pronoun stands for it.
pub fn can_be_meant(traits: Traits) -> Bool { traits.kind is not :empty }

// "Her dad" is still Mia's after "Mia's mum ran. It was not fair". And the "yourself" of "It was
// fair to help yourself" isn't "itself".
pub fn counts_as_doer(traits: Traits) -> Bool { traits.kind is not :empty }

// Forwards mustn't give "Tom started to rain on it" or "It wanted Mia to rain".
pub fn can_change_places(traits: Traits) -> Bool { traits.kind is not :empty }

// Leo and it aren't "they" in "We met Leo and it was my turn".
pub fn can_join_group(traits: Traits) -> Bool { traits.kind is not :empty }

// An object would go in front of the "up" in "When I woke up it was my birthday".
pub fn is_told_as_subject(traits: Traits) -> Bool { traits.kind is :empty }
