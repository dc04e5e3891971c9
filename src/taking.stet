// Whether take turns into give. Nobody "gives the ball home" or "gives the dog for a walk", so it
// stays if `says_where_to` or `takes_creature` holds. The first goes by the words alone, and is
// marked with the idioms. The reader asks the second at the verb, since only the cast knows who
// "them" is.
import ./cast as casting
import ./edges
import ./kinds
import ./links
import ./nouns
import ./objects
import ./phrases { Found, Mention }
import ./scene { Scene }
import ./story { Character, Clause, Traits, Who, Word }
import ./tokens { Token, key_at }
import ./transfers

// As in "took the ball to school" and "took it home".
pub fn says_where_to(sentence: [Token], verb_at: Int) -> Bool {
  start = phrases.phrase_at(sentence, verb_at + 1, :object)?.end else (verb_at + 1)

  // The first "to" is the key's in "took the key to the shed from Tom".
  has_own_to = key_at(sentence, start - 1).trim_suffix("s") is "key" | "ticket" | "invitation"
    and key_at(sentence, start) == "to"
    and not transfers.prepositions_of(sentence, verb_at).is_empty()
  for at in (if has_own_to { start + 1 } else { start })..sentence.size {
    if transfers.ends_event(sentence, at, verb_at) { break }
    is_where = match key_at(sentence, at) {
      "to" => transfers.is_before_noun(sentence, at)
      "home" => is_direction(sentence, at)

      // It says where it happened in "took it from Tom outside" and "took her hat off inside".
      "inside" | "outside" => is_direction(sentence, at)
        and not sentence[verb_at..at].any(token => token.key is "from" | "off")
      else => false
    }

    if is_where { return true }
  }

  false
}

// "Home" is in "all the way home", but not in "at home", "her home" or "on the way home".
fn is_direction(sentence: [Token], at: Int) -> Bool {
  before = key_at(sentence, at - 1)
  is_with_her = (key_at(sentence, at - 2), before) == ("with", "her")
  is_inside_out = key_at(sentence, at + 1) == "out" and key_at(sentence, at + 2) != "of"
  sentence[at].usage is not :noun
    and (is_with_her or kinds.after_article(sentence, at) is none)
    and before is not "at" | "from" | "for" | "of" | "near" | "on" | "in"
    and not transfers.is_in_set_phrase(sentence, at)
    and not is_inside_out
}

// A person is never given, and an animal is only if a "from" says whom it's taken from. The
// sentence's speech has been unquoted, and the clause is what has been read of it so far.
pub fn takes_creature(
  sentence: [Token],
  verb_at: Int,
  is_spoken: Bool,
  clause: Clause,
  cast: [Character],
  scene: Scene,
) -> Bool {
  // The doer is what's taken in "Tom was taken for a walk".
  taken = if objects.is_passive(sentence, verb_at)
      and not is_spoken
      and clause.objects().is_empty()
      and clause.doer is some(doer) {
    life_of(cast, doer.who)
  } else {
    life_taken(sentence, verb_at, is_spoken, cast, scene)
  }

  match taken {
    :person => true
    :animal => not transfers.prepositions_of(sentence, verb_at)
      .any(((at, _)) => says_from_whom(sentence, at, cast, scene))
    :thing => false
  }
}

fn life_taken(
  sentence: [Token],
  verb_at: Int,
  is_spoken: Bool,
  cast: [Character],
  scene: Scene,
) -> Life {
  found = phrase_taken(sentence, verb_at) else return :thing

  // The sweets of "I saw some sweets and took them" aren't in the cast if that's said aloud.
  pronoun = key_at(sentence, verb_at + 1)
  if is_spoken
      and pronoun is "it" | "them"
      and sentence[..verb_at].last_where(token => could_stand_for(pronoun, token)) is some(noun) {
    return life_of_noun(noun.key)
  }

  life_in(cast, scene, found)
}

// Whether this is a noun that "it" or "them" could stand for.
fn could_stand_for(pronoun: Str, token: Token) -> Bool {
  if token.usage is not :noun { return false }
  if pronoun == "them" { return nouns.is_plural(token.key) }
  traits = nouns.traits_of_noun(token.key)
  traits.kind is :animal | :thing and not traits.is_plural and nouns.pronoun_of(token.key) is none
}

// The "from" at this place does in "from Ben", but not in "from the box" or "from Hyde Park".
fn says_from_whom(sentence: [Token], at: Int, cast: [Character], scene: Scene) -> Bool {
  if objects.is_stranded(sentence, at) { return key_at(sentence, 0) != "where" }
  found = phrases.phrase_at(sentence, at + 1, :object) else return false
  noun = key_at(sentence, found.end - 1)
  nouns.is_keeper(noun) or (life_in(cast, scene, found) is not :thing and not nouns.is_place(noun))
}

// The phrase for whatever this "take" takes, wherever it stands.
fn phrase_taken(sentence: [Token], verb_at: Int) -> Found? {
  if objects.is_passive(sentence, verb_at) {
    subject = try sentence[..verb_at].find_last_where(token => token.usage is :noun | :name)
    return phrases.phrase_at(sentence, subject, :object)
  }

  // As in "took away the baby" and "took one of the boys".
  var at = verb_at + 1
  while key_at(sentence, at) is "away" | "back" | "home" | "off" | "out" { at += 1 }
  if edges.is_amount(key_at(sentence, at)) and key_at(sentence, at + 1) == "of" { at += 2 }
  found = phrases.phrase_at(sentence, at, :object) else {
    front = try objects.in_front(sentence, verb_at)
    if key_at(sentence, front) is "who" | "whom" {
      traits = phrases.traits_of(:they)
      return Found { mentions: [Mention { form: :bare, traits }], end: front + 1, traits }
    }

    is_asked = key_at(sentence, front) is "which" | "what" | "whose"
    return phrases.phrase_at(sentence, if is_asked { front + 1 } else { front }, :object)
  }

  // It's the drink in "took Tom a drink", but Tom in "took Tom ashore".
  second = phrases.phrase_at(sentence, found.end, :object) else return found
  is_thing =
    second.mentions[0].form is not :bare or nouns.is_known(key_at(sentence, second.end - 1))
  is_brought = is_thing
    and (found.traits.kind is not :thing or nouns.is_animal(key_at(sentence, found.end - 1)))
    and transfers.is_handed_over(sentence, found.end, is_gift: false)
    and not links.starts_clause(sentence, found.end)
  if is_brought { second } else { found }
}

// What the liveliest member of a group is.
type Life = thing | animal | person

fn liveliest(lives: [Life]) -> Life {
  if lives.has(:person) { :person } else if lives.has(:animal) { :animal } else { :thing }
}

// What a phrase would stand for. Nobody joins the cast.
fn life_in(cast: [Character], scene: Scene, found: Found) -> Life {
  var lives = List<Life>(), is_in_tail = false
  for mention in found.mentions.filter(each => each.joint is not :owns) {
    meant = if mention.form is :pronoun and mention.traits.pronoun is some(pronoun) {
      scene.meaning(cast, pronoun, :receiver)
    } else if mention.name is not none and casting.find(cast, mention, none) is some(who) {
      [who]
    } else {
      []
    }

    life = if meant.is_empty() {
      life_called(mention.traits, mention.description)
    } else {
      liveliest(meant.map(who => life_of(cast, who)))
    }

    if not is_in_tail { lives.push(life) }
    is_in_tail = mention.joint is :preposition(_)
  }

  liveliest(lives)
}

fn life_of(cast: [Character], who: Who) -> Life {
  liveliest(
    ([who] + cast[who].members).map(each => life_called(cast[each].traits, cast[each].description))
  )
}

fn life_of_noun(key: Str) -> Life { life_called(nouns.traits_of_noun(key), [Word { text: key }]) }

// "Everyone" is a person, and "everything" isn't.
fn life_called(traits: Traits, description: [Word]) -> Life {
  if traits.kind is :person { return :person }
  noun = description.last()?.text.lower_ascii() else return :thing
  if traits.kind is :anyone and not noun.ends_with("thing") { return :person }
  if nouns.is_animal(noun) { :animal } else { :thing }
}
