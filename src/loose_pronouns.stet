// Pronouns that the teller doesn't choose afresh: those in speech, and the "his" of "it was his".
// They're kept as words, so one that has to follow its noun needs a twin.
import ./empty_it
import ./exclusions
import ./nouns
import ./phrases
import ./questions
import ./scene { Role, Scene, fits }
import ./story { Character, Pronoun, Twin }
import ./tokens { Token, key_at }
import ./vocabulary { Taught }

type Place = subject | object | owner | alone | reflexive

// `unquoted` has the same tokens, with each speech made a sentence of its own.
pub fn twin(
  sentence: [Token],
  unquoted: [Token],
  at: Int,
  cast: [Character],
  scene: Scene,
) -> Twin? {
  if Taught.is_empty() { return none }  // which saves searching a long speech for each pronoun
  (word, ending) = sentence[at].key.cut('\'')
  pronoun = if word == "hers" { Pronoun.she } else { try nouns.pronoun_of(word) }
  if pronoun is not :he | :she | :it or empty_it.is_at(unquoted, at) { return none }
  place = place_of(unquoted, at, pronoun)
  end = if place is :object { exclusions.end_of_search(unquoted, at) } else { at }
  turned = if sentence[at].is_spoken
      and noun_in_speech(sentence[..end], pronoun, place) is some(noun) {
    :turns_into(opposite) = noun.effect else return none
    try nouns.only_pronoun(opposite)
  } else {
    // A speaker doesn't call himself "he".
    role: Role = if sentence[at].is_spoken { :receiver } else { :owner }
    [who] = scene.meaning(cast, pronoun, role) else return none
    try cast[who].twin?.pronoun
  }

  if turned == pronoun or turned is :they { return none }
  text = in_place(turned, place)
  Twin { text: if ending is some(verb) { "{text}'{verb}" } else { text }, way: :opposites }
}

fn place_of(sentence: [Token], at: Int, pronoun: Pronoun) -> Place {
  key = key_at(sentence, at)
  if key == pronoun.reflexive { return :reflexive }
  if key == pronoun.owner and phrases.member_at(sentence, at, :object) is some(found) {
    return if found.mentions[0].joint is :owns { :owner } else { :object }
  }

  if key is "his" | "hers" | "its" { return :alone }
  if key != "it" {
    return if key == "him" { :object } else { :subject }
  }

  // As in "it ran", "did it run?" and "didn't it?"
  is_asked = sentence.get(at - 1)?.usage == :helper
    and (key_at(sentence, at - 2) == "," or questions.is_asking_helper(sentence, at - 1))
  next = sentence.get(phrases.skip_adverbs(sentence, at + 1))?.usage
  if is_asked or next is some(:helper | :verb(:past | :third_person)) { :subject } else { :object }
}

fn in_place(pronoun: Pronoun, place: Place) -> Str {
  match place {
    :subject => pronoun.subject
    :object => pronoun.object
    :alone if pronoun is :she => "hers"
    :owner | :alone => pronoun.owner
    :reflexive => pronoun.reflexive
  }
}

// Those who are only spoken of aren't in the cast. As elsewhere, they tend to keep their parts.
fn noun_in_speech(before: [Token], pronoun: Pronoun, place: Place) -> read Token? {
  first = try before.find_where(token => is_spoken_noun_for(token, pronoun))
  last = try before.find_last_where(token => is_spoken_noun_for(token, pronoun))

  // The doer may have been spoken of since, as in "it hurt itself".
  is_doer_latest = before[last..].any(
    token => token.key != pronoun.object and nouns.pronoun_of(token.key) == pronoun
  )
  before[if place is :object and not is_doer_latest { last } else { first }]
}

fn is_spoken_noun_for(token: Token, pronoun: Pronoun) -> Bool {
  if not token.is_spoken or token.usage is not :noun | :name { return false }
  key = nouns.without_s(token.key)
  if nouns.pronoun_of(key) is not none or key == "hers" { return false }
  traits = if token.usage is :name { nouns.traits_of_name(key) } else { nouns.traits_of_noun(key) }
  fits(Character { traits }, pronoun)
}
