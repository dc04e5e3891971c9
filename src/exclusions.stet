// Whom a pronoun can't mean, however likely the scene makes them. There are two rules:
//
// - A doer that's he, she or it isn't the receiver who is named, as Tom is in "He pushed Tom".
// - The "it" of "put a frog in it" isn't the frog.
import ./cast as casting
import ./links
import ./phrases { Found, Mention }
import ./scene { Scene }
import ./story { Character, Noun, Phrase, Pronoun, Sentence, Spot, Who }
import ./tokens { Token, key_at }
import ./words { class }

// What the reader has to remember of one sentence, to apply them.
pub type Exclusions {
  doer: PronounDoer? = none,                 // the latest doer, if it's he, she or it
  receivers: Map<Int, List<Found>> = Map(),  // those named for each such doer, by its place
  may_scout: Bool = true,                    // only once, and a scout sends no other
  latest: Met? = none,
}

data PronounDoer { at: Int, pronoun: Pronoun }

// The phrase that ends at this place is about these characters.
data Met { players: List<Who>, end: Int }

pub fn Exclusions.new() -> Exclusions { Exclusions {} }

pub fn Exclusions.of_scout() -> Exclusions { Exclusions { may_scout: false } }

// The doer isn't its receiver.
//
// The reader meets a doer before its receivers, so `for_doer` has them from a scout. After an
// erase, `named_receivers` takes them from the sentence as it was read. The two must agree on who
// counts, or an erase will spell out a pronoun that was clear, or leave one that isn't.

pub fn Exclusions.begin_doer(edit self, sentence: [Token], at: Int, found: Found) {
  @doer = none
  if key_at(sentence, at) is "he" | "she" | "it" and found.end == at + 1 {
    @doer = PronounDoer { at, pronoun: found.traits.pronoun else panic("the doer is a pronoun") }
  }
}

// Whether a word ahead could name the character that the doer would otherwise be taken for. Few
// sentences have one.
pub fn Exclusions.needs_scout(self, sentence: [Token], cast: [Character], scene: Scene) -> Bool {
  doer = @doer else return false
  if not @may_scout { return false }
  [who] = scene.meaning(cast, doer.pronoun, :doer) else return false
  character = cast[who]
  keys = (character.spelling + character.description.last_items(1).map(word => word.text)).map(
    text => tokens.key_of(text)
  )
  sentence[doer.at..].any(token => keys.has(token.key))
}

pub fn Exclusions.learn_from(edit self, take scout: Exclusions) {
  @receivers = take scout.receivers
  @may_scout = false
}

pub fn Exclusions.for_doer(self, cast: [Character], scene: Scene) -> List<Who> {
  doer = @doer else return []
  receivers = @receivers.get(doer.at) else return []
  receivers.flat_map(receiver => named_in(cast, scene, receiver))
}

// A receiver who is named isn't the doer either. This is also where a scout takes note of them.
pub fn Exclusions.for_receiver(edit self, found: Found, doer: Who) -> List<Who> {
  at = @doer?.at else return []
  if found.mentions.all(mention => mention.words.is_empty()) { return [] }
  @receivers.get_or_insert(at, []).push(found)
  [doer]
}

// Those in the cast whom the phrase names, apart from its owners. "Tom's dog" only names a dog
// that's known to be his.
fn named_in(cast: [Character], scene: Scene, found: Found) -> List<Who> {
  var named = List<Who>(), owner: Who? = none, is_owned = false, is_in_tail = false
  for mention in found.mentions {
    who = if not mention.words.is_empty() {
      known = casting.find(cast, mention, owner)
      is_sure = not is_owned
        or mention.name is not none
        or (owner is not none and known is some(each) and cast[each].any_owner() == owner)
      if is_sure { known } else { none }
    } else if mention.joint is :owns and mention.traits.pronoun is some(pronoun) {
      scene.meaning(cast, pronoun, :owner).first()
    } else {
      none
    }

    is_owned = mention.joint is :owns
    owner = if is_owned { who } else { none }
    if is_owned { continue }
    if not is_in_tail and who is some(member) { named.push(member) }
    is_in_tail = mention.joint is :preposition(_)
  }

  named
}

// Those of the event at this place, and of the next ones that share its doer.
pub fn named_receivers(sentence: Sentence, first: Int, cast: [Character]) -> List<Who> {
  var named = List<Who>()
  if sentence.clauses[first].doer is not some(doer) or not doer.nouns[0].is_typed_pronoun() {
    return named
  }

  for at in first..sentence.clauses.size {
    if at > first and not sentence.links[at - 1].omits_doer { break }
    if sentence.clauses[at].receiver is some(receiver) and not receiver.is_pronoun() {
      named += [receiver.who] + cast[receiver.who].members
    }
  }

  named
}

// For a pronoun that means `who`, and is heard again after an erase. The spot has those whom the
// reader ruled out, but it may have had no need of a scout then. So a doer gives its receivers too.
pub fn after_erase(spot: Spot, pronoun: Pronoun, who: Who, receivers: [Who]) -> List<Who> {
  if pronoun is not :he | :she | :it { return spot.ruled_out }
  spot.ruled_out + receivers.filter(each => each != who)
}

// The "it" isn't the frog.
//
// The frog may be in the phrase before, in the same phrase, or in speech, where it's only a word.

// The reader has just met this phrase, which ends at this place.
pub fn Exclusions.note(edit self, phrase: Phrase, end: Int) {
  @latest = Met { players: phrase.players(), end }
}

// For the phrase at this place, as in "put a frog in it", along with those ruled out already.
pub fn Exclusions.for_object(
  self,
  sentence: [Token],
  at: Int,
  found: Found,
  ruled_out: [Who],
) -> List<Who> {
  var others = copy ruled_out
  if found.mentions[0].words.is_empty()
      and @latest is some(latest)
      and is_related(sentence, latest.end, at) {
    others += latest.players
  }

  others
}

// For one mention, given the nouns before it in its phrase and those ruled out for the whole
// phrase. An owner may be anyone. The "it" of "The frog in it hid" is in the phrase's tail.
pub fn for_mention(
  mention: Mention,
  before: [Noun],
  is_in_tail: Bool,
  ruled_out: [Who],
) -> List<Who> {
  if mention.joint is :owns { return [] }
  if not is_in_tail { return copy ruled_out }
  if mention.words.is_empty() { [before[before.size - 1].who] } else { [] }
}

// An object pronoun in speech means one of the words before this place, which leaves the frog out.
pub fn end_of_search(sentence: [Token], at: Int) -> Int {
  last = sentence[..at].find_last_where(token => token.usage is :noun | :name) else return at
  if is_related(sentence, last + 1, at) { last } else { at }
}

// Whether there's only a word such as "in", or a run such as "back in" or "on top of", from the end
// of a noun to the pronoun at this place. The "it" of "hugged the dog like it was a toy" has a
// verb.
fn is_related(sentence: [Token], noun_end: Int, at: Int) -> Bool {
  class(key_at(sentence, at - 1)) is :preposition
    and noun_end < at
    and (every between in noun_end..at { says_where(key_at(sentence, between)) })
    and not links.starts_clause(sentence, at)
}

fn says_where(key: Str) -> Bool {
  class(key) is :preposition
    or key is "back" | "away" | "right" | "straight" | "next" | "close" | "top" | "front"
}
