// Takes back what erased sentences said about the characters. Everyone keeps their place in the
// cast.
import unicode
import ./cast as casting
import ./story { Character, Noun, Sentence, Traits, Who, Word }

// No pronoun or noun fits the empty place of someone who has left the story.
const vacant = Character { traits: Traits { kind: :thing, pronoun: none } }

// One mention in words, with what its phrase says of it.
data Sighting { noun: Noun, owner: Who?, shared_owner: Who?, made_of: Who? }

pub fn prune(edit cast: List<Character>, erased: [Sentence], left: [Sentence]) {
  var sightings = Map<Who, List<Sighting>>()
  for sentence in erased {
    for phrase in sentence.phrases() {
      for noun in phrase.nouns.filter(each => not each.words.is_empty()) {
        sightings[noun.who] = []
      }
    }
  }

  var mentioned = Set<Who>(), pronounced = Set<Who>()
  order = List.filled_by(left.size, at => at)
  for index in order.sorted_by(at => (left[at].origin.move, left[at].origin.start)) {
    for clause in left[index].clauses {
      pronounced.extend(clause.pieces.filter_map(piece => clause.repeated_by(piece)))
    }

    for phrase in left[index].phrases() {
      mentioned.add(phrase.who)
      for at, noun in phrase.nouns {
        mentioned.add(noun.who)
        if noun.is_typed_pronoun() { pronounced.add(noun.who) }
        if not noun.words.is_empty() and edit sightings.get(noun.who) is some(found) {
          found.push(sighting_at(phrase.nouns, at))
        }
      }
    }
  }

  for who, found in sightings {
    if not found.is_empty() { cast[who] = described_by(found, cast[who], cast) }
  }

  present = with_belongings(mentioned, cast)
  for who, edit character in cast {
    if not present.has(who) {
      character = vacant
    } else if not pronounced.has(who) {
      character.forget_pronoun()
    }
  }
}

fn sighting_at(nouns: [Noun], at: Int) -> Sighting {
  noun = nouns[at]
  Sighting {
    noun,
    owner: if nouns.get(at - 1) is some(last) and last.joint is :owns { last.who } else { none },
    shared_owner: casting.shared_owner(nouns[..at], noun),
    made_of: if noun.joint is :preposition("of") { nouns[at + 1].who } else { none },
  }
}

// The character as these sightings, in the order typed, would have introduced it.
fn described_by(sightings: [Sighting], character: Character, cast: [Character]) -> Character {
  first = sightings[0]
  named = sightings.first_where(each => not each.noun.spelling.is_empty())
  descriptions = sightings.map(each => description_in(each.noun, character))

  // Tom is only half of the owner in "Mia and Tom's dog".
  is_owner_whole =
    character.owner is some(group) and first.owner is some(who) and cast[group].members.has(who)
  Character {
    ..character,
    name: if named is none { none } else { character.name },
    spelling: named?.noun.spelling else [],
    description: descriptions.first_where(words => not words.is_empty()) else [],
    form: first.noun.form,
    owner: if is_owner_whole { character.owner } else { first.owner },
    later_owner: if first.owner is none {
      sightings.filter_map(each => each.owner else each.shared_owner).first()
    } else {
      none
    },
    made_of: sightings.filter_map(each => each.made_of).first(),
  }
}

// "Big dog" in "big dog called Rex", and nothing in "Rex".
fn description_in(noun: Noun, character: Character) -> List<Word> {
  if noun.spelling.is_empty() { return noun.words }
  known = character.description.last() else return []
  before_name = noun.words[..noun.words.size - noun.spelling.size]
  end = before_name.find_last_where(word => unicode.equals_no_case(word.text, known.text))
    else return []
  copy before_name[..=end]
}

// These characters, and anyone who's needed to spell them out.
fn with_belongings(mentioned: Set<Who>, cast: [Character]) -> Set<Who> {
  var present = copy mentioned, waiting = mentioned.keys()
  while waiting.pop() is some(who) {
    character = cast[who]
    others = [character.owner, character.later_owner, character.made_of].filter_map(each => each)
    for other in character.members + others {
      if not present.has(other) { waiting.push(other) }
      present.add(other)
    }
  }

  present
}
