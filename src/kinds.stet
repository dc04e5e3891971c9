// Which kind of lesson applies to each word. A usage isn't quite a kind: "fast" is a quality in
// both "a fast dog" and "ran fast", but only the first is an adjective. Verbs are left to the
// reader.
import ./lessons { Kind }
import ./links
import ./nouns
import ./objects
import ./phrases
import ./sharing
import ./story { Twin }
import ./tokens { Token, key_at }
import ./verbs
import ./vocabulary { Taught, has_lesson, is_taught }
import ./words { class, set }

// What the lessons do to a word where it stands.
pub type Effect = usual | stays | turns_into(Text)

pub fn Effect.twin(self, usual: Twin?) -> Twin? {
  match self {
    :usual => usual
    :stays => none
    :turns_into(text) => Twin { text, way: :opposites }
  }
}

// The sentence's usages have been marked.
pub fn mark(edit sentence: List<Token>) {
  for at in 0..sentence.size {
    key = copy key_at(sentence, at).cut('\'').0
    if not has_lesson(key) { continue }
    entry = Taught.find(kind_at(sentence, at) else continue, key) else continue
    if sentence[at].usage is :verb(_) { sentence[at].usage = :noun }
    sentence[at].effect = match entry.opposite {
      none => :stays
      some(noun) if entry.kind is :noun and is_many(sentence, at, key) =>
        :turns_into(nouns.plural(noun))
      some(word) => :turns_into(word)
    }
  }
}

// Only the words around "sheep" tell whether it becomes "cat" or "cats".
fn is_many(sentence: [Token], at: Int, noun: Str) -> Bool {
  if not nouns.may_be_one_or_many(noun) { return nouns.is_plural(noun) }
  var start = at
  while is_in_description(sentence, start - 1) { start -= 1 }
  is_bare =
    after_article(sentence, at) is none and class(key_at(sentence, start - 1)) is not :determiner
  if class(key_at(sentence, start - 1)) is :determiner { start -= 1 }
  found = phrases.member_at(sentence, start, :object) else return false
  if found.mentions[0].words.last()?.text.lower_ascii() != noun { return false }
  verb = key_at(sentence, phrases.skip_adverbs(sentence, at + 1))
  if is_bare and found.mentions[0].form is :bare and nouns.plural(noun) == noun {
    return verbs.is_for_many(verb) != false
  }

  phrases.numbered_by(verb, found).mentions[0].traits.is_plural
}

fn kind_at(sentence: [Token], at: Int) -> Kind? {
  if phrases.is_name(sentence, at) or is_quiet_name(sentence, at) { return none }
  match sentence[at].usage {
    :quality | :other if is_head(sentence, at) => :noun
    :quality if is_in_verbs_place(sentence, at) => none
    :quality => if is_manner(sentence, at) { :adverb } else { :adjective }
    :noun => if describes(sentence, at) { :adjective } else { :noun }
    :other => small_word_kind(sentence, at)
    :verb(:third_person) if is_listed_noun(sentence, at) => :noun
    :verb(_) | :helper | :name | :unsettled => none
  }
}

// As in "hugged daisy", where there's no capital to go by.
fn is_quiet_name(sentence: [Token], at: Int) -> Bool {
  sentence[at].usage is :noun
    and nouns.is_first_name(key_at(sentence, at).cut('\'').0)
    and after_article(sentence, at) is none
    and class(key_at(sentence, at - 1)) is not :determiner | :number
    and not sharing.has_partner(sentence, at)
}

// As in "the boys round the corner".
fn is_in_verbs_place(sentence: [Token], at: Int) -> Bool {
  next = key_at(sentence, at + 1)
  nouns.is_plural(key_at(sentence, at - 1))
    and sentence[at - 1].usage is :noun
    and (class(next) is :determiner
      or nouns.pronoun_of(next) is not none
      or phrases.is_name(sentence, at + 1))
    and objects.starts_at(sentence, at + 1)
    and not links.starts_clause(sentence, at + 1)
}

// As in "has slides and swings".
fn is_listed_noun(sentence: [Token], at: Int) -> Bool {
  key_at(sentence, at - 1) is "and" | ","
    and sentence.get(at - 2)?.usage == :noun
    and nouns.is_plural(key_at(sentence, at - 2))
    and not objects.starts_at(sentence, at + 1)
}

// Whether it's the noun of its phrase, as "orange" is in "a big orange and a pear".
fn is_head(sentence: [Token], at: Int) -> Bool {
  is_shared = is_taught(:noun, key_at(sentence, at)) and sharing.has_partner(sentence, at)
  if is_shared {
    return phrases.find_head(sentence, at, :object, is_owned: true) == at
  }

  start = after_article(sentence, at) else return false
  phrases.find_head(sentence, start, :object, is_owned: true) == at
}

// If an article or an owner leads up to this word, the place after it.
pub fn after_article(sentence: [Token], at: Int) -> Int? {
  var start = at
  while is_in_description(sentence, start - 1) { start -= 1 }
  before = key_at(sentence, start - 1)
  is_object = before == "her" and can_describe_object(key_at(sentence, start - 2))
  is_article = before is "a" | "an" | "the" | "another" | "some" | "every" | "each"
    or (nouns.is_owner_pronoun(before) and not is_object)
    or (nouns.owner_in(before) is not none and sentence[start - 1].usage is not :helper)
  if is_article { start } else { none }
}

// The "little" of "a little sad" isn't.
fn is_in_description(sentence: [Token], at: Int) -> Bool {
  key = key_at(sentence, at)
  (class(key) is :quality | :number or words.intensifiers.has(key))
    and sentence[at].usage is not :noun | :name
    and not sentence[at].is_in_idiom
}

// As in "made her happy" and "got it wrong".
pub fn can_describe_object(verb: Str) -> Bool {
  verbs.base_of(verb) is some("make" | "find" | "keep" | "get" | "turn" | "leave" | "paint")
}

// Qualities that can say how a thing is done.
const manners = set("""
  fast faster fastest slow slower slowest quick hard harder high higher highest low lower lowest loud
  louder loudest early late straight deep wide tight long longer longest right wrong better best worse
  worst
  """)

fn is_manner(sentence: [Token], at: Int) -> Bool {
  key = key_at(sentence, at)
  if not manners.has(key) and not is_taught(:adverb, key) { return false }
  if after_article(sentence, at) is not none
      or (phrases.member_at(sentence, at, :object) is some(found)
        and found.traits.kind is not :time) {
    return false
  }

  verb_at =
    sentence[..at].find_last_where(token => token.usage is :verb(_) | :helper) else return false
  verb = key_at(sentence, verb_at)
  is_state = (can_describe_object(verb) or verbs.base_of(verb) is some("grow" | "stay"))
    and not sentence[verb_at..at].any(token => class(token.key) is :preposition)
  not is_state and not is_linking_at(sentence, verb_at)
}

// "It's" is one word in speech.
fn is_linking_at(sentence: [Token], at: Int) -> Bool {
  key = key_at(sentence, at)
  verbs.is_linking(key)
    or (sentence.get(at)?.usage == :helper and key.cut('\'').1 is some("s" | "m" | "re"))
}

fn follows_linking_verb(sentence: [Token], at: Int) -> Bool {
  before =
    sentence[..at].find_last_where(token => class(token.key) is not :adverb) else return false
  is_linking_at(sentence, before)
}

// Whether a noun that has been taught as an adjective is one here, as in "a giant dog".
fn describes(sentence: [Token], at: Int) -> Bool {
  is_before_noun = sentence.get(at + 1)?.usage is some(:noun | :quality)
    and phrases.member_at(sentence, at + 1, :object) is some(found)
    and found.mentions[0].form is :bare
    and found.traits.kind is not :time
  is_taught(:adjective, key_at(sentence, at))
    and (is_before_noun or follows_linking_verb(sentence, at))
}

// "Up" is an adverb in "jumped up", and no kind that can be taught in "up the slide".
fn small_word_kind(sentence: [Token], at: Int) -> Kind? {
  key = key_at(sentence, at)
  next = key_at(sentence, at + 1)
  if key == "home" and key_at(sentence, at - 1) is "at" | "from" | "to" | "near" | "for" {
    return :noun
  }

  if after_article(sentence, at) is not none and phrases.is_open(sentence, at + 1) {
    return :adjective
  }

  has_object = next == "of"
    or objects.starts_at(sentence, at + 1)
    or phrases.phrase_at(sentence, at + 1, :object) is not none
  if class(key) is :preposition and has_object { return none }
  if links.is_conjunction(key) and links.starts_clause(sentence, at + 1) { return none }
  is_state =
    follows_linking_verb(sentence, at) and class(next) is not :adverb | :quality | :preposition
  if is_state and is_taught(:adjective, key) { :adjective } else { :adverb }
}
