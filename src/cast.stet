// Decides which character each mention stands for, and adds the new ones to the cast.
import unicode
import ./empty_it
import ./exclusions
import ./nouns as lexicon
import ./opposites
import ./phrases { Found, Mention }
import ./scene { Role, Scene }
import ./story { Character, Noun, Phrase, Pronoun, Spot, Traits, Who, Word }
import ./vocabulary { has_lesson }
import ./words

pub fn meet(
  edit cast: List<Character>,
  scene: Scene,
  found: Found,
  role: Role,
  ruled_out: [Who],
) -> Phrase {
  var nouns = List<Noun>(), members = List<Who>(), is_in_tail = false
  for mention in found.mentions {
    owner = if nouns.last() is some(last) and last.joint is :owns { some(last.who) } else { none }
    others = exclusions.for_mention(mention, nouns, is_in_tail, ruled_out)
    who = if mention.words.is_empty() {
      resolve(edit cast, scene, mention, nouns, role, others)
    } else {
      identify(edit cast, mention, owner, others)
    }

    if nouns.last() is some(whole)
        and whole.joint is :preposition("of")
        and cast[whole.who].made_of is none {
      cast[whole.who].made_of = who
    }

    noun = Noun {
      who,
      form: mention.form,
      words: as_known(mention.words, cast[who]),
      spelling: mention.spelling,
      joint: mention.joint,
      is_shouted: mention.is_shouted,
      spot: mention.spot.map(spot => Spot { ..spot, ruled_out: others }),
    }

    if cast[who].any_owner() is none {
      cast[who].later_owner = owner else shared_owner(nouns, noun)
    }

    nouns.push(noun)
    if mention.joint is not :owns {
      if not is_in_tail { members.push(who) }
      is_in_tail = mention.joint is :preposition(_)
    }
  }

  Phrase { who: if members is [only] { only } else { group(edit cast, members) }, nouns }
}

// The owner that the nouns before it pass on to a bare one, as "my mum and" does to "dad".
pub fn shared_owner(before: [Noun], noun: Noun) -> Who? {
  if noun.form is not :bare or not noun.spelling.is_empty() or noun.joint is :owns { return none }
  owner = try before.last_where(each => each.joint is not :together or each.form is not :bare)
  if owner.joint is :owns { owner.who } else { none }
}

// Where "the large dog" has turned into "the small dog", a "small" that's written for it has to
// come home as "large" too.
fn as_known(written: [Word], character: Character) -> List<Word> {
  written.map(word => character.description.first_where(known => known.text == word.text) else word)
}

fn group(edit cast: List<Character>, parts: [Who]) -> Who {
  var members = List<Who>()
  for part in parts {
    if cast[part].members.is_empty() { members.push_unique(part) }
    for member in cast[part].members { members.push_unique(member) }
  }

  known = cast.find_where(
    each => each.members.size == members.size and members.all(who => each.members.has(who))
  )
  if known is some(who) { return who }
  has_speaker = members.any(who => cast[who].traits.pronoun is some(:i | :we))
  traits = Traits {
    kind: cast[parts[0]].traits.kind,
    pronoun: if has_speaker { :we } else { :they },
    is_plural: true,
  }

  enter(edit cast, Character { traits, members })
}

fn enter(edit cast: List<Character>, take character: Character) -> Who {
  cast.push(character)
  cast.size - 1
}

fn resolve(
  edit cast: List<Character>,
  scene: Scene,
  mention: Mention,
  before: [Noun],
  role: Role,
  ruled_out: [Who],
) -> Who {
  pronoun = mention.traits.pronoun else panic("a mention with no words is a pronoun")
  if empty_it.new_character(mention.traits, scene, cast) is some(character) {
    return enter(edit cast, character)
  }

  meant = if mention.form is :reflexive and scene.reflexive_meaning(cast, pronoun) is some(who) {
    [who]
  } else if mention.joint is :owns {
    scene.owner_meaning(cast, pronoun, before, role)
  } else {
    scene.meaning(cast, pronoun, role, ruled_out)
  }

  match meant {
    [] => enter(edit cast, Character { traits: mention.traits })
    [who] => {
      cast[who].settle_pronoun(pronoun)
      who
    }
    else => group(edit cast, meant)
  }
}

// Whether the pronoun can be this character's. If so, and it wasn't known, it is from now on.
pub fn take_pronoun(edit character: Character, pronoun: Pronoun) -> Bool {
  if character.traits.kind is :anyone { return pronoun is :they }
  if not scene.fits(character, pronoun) { return false }
  character.settle_pronoun(pronoun)
  true
}

fn identify(edit cast: List<Character>, mention: Mention, owner: Who?, ruled_out: [Who]) -> Who {
  if find(cast, mention, owner) is some(who) and not ruled_out.has(who) {
    if cast[who].name is none {
      cast[who].name = mention.name
      cast[who].spelling = mention.spelling
    }

    return who
  }

  // The writer may call a goblin "he" if it's the opposite of a girl.
  twin = twin_traits(mention)
  is_creature =
    twin is not none and mention.traits.kind is :thing and lexicon.is_new(mention.noun())
  enter(edit cast, Character {
    traits: if is_creature { Traits { kind: :animal, pronoun: none } } else { mention.traits },
    twin,
    name: mention.name,
    spelling: mention.spelling,
    description: mention.description,
    form: mention.form,
    owner,
  })
}

// A ball that stands for a boy may be "he" or "it", as an animal may.
fn twin_traits(mention: Mention) -> Traits? {
  twin = unicode.lower(try mention.description.last()?.twin?.text)
  pronoun = lexicon.only_pronoun(twin)
  if mention.traits.is_plural or pronoun == lexicon.only_pronoun(mention.noun()) { return none }
  Traits {
    kind: if lexicon.traits_of_noun(twin).kind is :person { :person } else { :animal },
    pronoun,
  }
}

// The character that this name or noun stands for, if it's in the cast already.
pub fn find(cast: [Character], mention: Mention, owner: Who?) -> Who? {
  // So a character has at most one "a", which the teller can move to wherever it's first met.
  if mention.form.is_indefinite() { return none }

  // "Zoe's Grandma" isn't "Ben's Grandma", but "my friend Zoe" may be "Tom's sister Zoe".
  if mention.name is some(name)
      and cast.find_last_where(
        each => each.name == name
          and not (mention.description.is_empty() and is_others(each, owner))
      ) is some(who) {
    return who
  }

  noun = try mention.description.last()

  // "The red ball" is the last ball that was red, or else the last one that could be.
  var possible: Who? = none
  for who, character in reverse cast {
    if character.description.last() is not some(known)
        or not unicode.equals_no_case(known.text, noun.text) {
      continue
    }

    is_someone_else = is_others(character, owner)
      or (mention.name is not none and character.name is not none)
      or (mention.is_number_told and mention.traits.is_plural != character.traits.is_plural)
    if is_someone_else { continue }
    news = mention.description.filter(word => not has_word(character.description, word.text))
    if news.is_empty() { return who }
    if possible is none and not news.any(word => clashes(word, character.description)) {
      possible = who
    }
  }

  possible
}

fn is_others(character: Character, owner: Who?) -> Bool {
  owner is not none and character.any_owner() is some(known) and known != owner
}

fn has_word(description: [Word], text: Str) -> Bool {
  description.any(word => unicode.equals_no_case(word.text, text))
}

fn clashes(quality: Word, description: [Word]) -> Bool {
  quality.text is "other" | "second" | "third"
    or quality.text.ends_with("est")
    or words.class(quality.text) is :number
    or (quality.twin is some(twin) and has_word(description, twin.text))
    or description.any(word => word.twin?.text == quality.text)
    or description.any(word => were_opposites(quality.text, word.text))
    or (words.colors.has(quality.text) and description.any(word => words.colors.has(word.text)))
}

// The big dog isn't the small one, whatever those words have been taught to turn into.
fn were_opposites(one: Str, other: Str) -> Bool {
  (has_lesson(one) or has_lesson(other))
    and (opposites.qualities.get(one) == other or opposites.qualities.get(other) == one)
}
