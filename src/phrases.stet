// Finds the noun phrases in a sentence whose capitals have been settled. It only looks at words.
// Which characters they stand for is up to the cast.
import unicode
import ./empty_it
import ./kinds
import ./links
import ./nouns
import ./opposites
import ./story { Form, Joint, Pronoun, Spot, Traits, Twin, Word }
import ./tokens { Token, key_at }
import ./usage
import ./verbs
import ./vocabulary { is_taught }
import ./words { class }

// A noun that hasn't yet been matched with a character.
pub data Mention {
  form: Form,
  traits: Traits,
  words: List<Word> = [],        // "big dog called Rex"
  description: List<Word> = [],  // "big dog", and empty for a name by itself
  name: Text? = none,            // "Rex"
  spelling: List<Text> = [],     // the words of the name, as they were typed
  joint: Joint = :last,
  is_shouted: Bool = false,      // of a pronoun
  spot: Spot? = none,            // of a pronoun
  is_number_told: Bool = false,  // by a word other than the noun, as in "the sheep are"
}

fn Mention.tell_number(edit self, is_plural: Bool) {
  @is_number_told = true
  if is_plural == @traits.is_plural { return }
  pronoun: Pronoun = if is_plural { :they } else { :it }
  @traits = Traits { ..@traits, pronoun, is_plural }
}

fn Mention.take_name(edit self, parts: [Token]) {
  @name = parts.map(part => copy nouns.without_s(part.text)).join(" ")
  @spelling = parts.map(part => words.shouted_if(part.is_shouted_name, nouns.without_s(part.text)))
}

// In lower case, and empty for a pronoun or a name by itself.
pub fn Mention.noun(self) -> Text { unicode.lower(@description.last()?.text else "") }

pub data Found { mentions: List<Mention>, end: Int, traits: Traits }

pub type Place = subject | object

// The phrase that starts here, if it's followed by a verb. An eager search, for where a sentence is
// expected to have its doer, also accepts verbs that we don't know or that don't agree.
pub fn doer_at(sentence: [Token], at: Int, is_eager: Bool) -> Found? {
  found = try phrase_at(sentence, at, :subject)
  first = key_at(sentence, at)
  if found.end == at + 1 and nouns.is_object_pronoun(first) { return none }
  verb_at = skip_adverbs(sentence, found.end)
  token = try sentence.get(verb_at)
  if token.is_spoken or usage.only_looks_like_verb(token) { return none }
  verb = token.key
  takes_plural = found.traits.is_plural or found.traits.pronoun is some(:i | :you)
  is_likely = verbs.is_form(verb, :base)
    or verbs.is_form(verb, :third_person)
    or (is_open(sentence, found.end)
      and not verb.ends_with("ing")
      and not is_known_noun(sentence, verb_at)
      and found.traits.kind is not :time
      and takes_plural != nouns.is_plural(verb))
  agrees = verbs.can_follow_doer(verb, takes_plural)
    or (verbs.can_follow_doer(verb, true)
      and found.mentions.any(mention => nouns.may_be_one_or_many(mention.noun())))
  if agrees or (is_eager and is_likely) { found } else { none }
}

// Takes a doer's number from its verb, unless we know its noun well enough to mend the verb.
pub fn numbered_by(verb: Str, take doer: Found) -> Found {
  is_plural = verbs.is_for_many(verb) else return doer
  if doer.mentions.any(mention => mention.joint is :together) { return doer }
  edit head = doer.mentions.first_where(mention => mention.joint is not :owns)
    else panic("an owner has a noun after it")
  noun = head.noun()
  is_open = noun != "" and (nouns.may_be_one_or_many(noun) or not nouns.is_known(noun))

  // There's one in "a sheep", but there may be more in "a group of children".
  if is_open and (head.form is :the | :bare or head.joint is :preposition(_)) {
    head.tell_number(is_plural)
    doer.traits = head.traits
  }

  doer
}

pub fn skip_adverbs(sentence: [Token], from: Int) -> Int {
  var at = from
  while class(key_at(sentence, at)) is :adverb or key_at(sentence, at) is "all" | "both" | "first" {
    at += 1
  }

  at
}

// A phrase such as "Mia", or a group such as "Mia, Tom and the big dog".
pub fn phrase_at(sentence: [Token], at: Int, place: Place) -> Found? {
  var found = try member_at(sentence, at, place)
  if place is :subject and found.mentions[0].form is :reflexive { return none }
  if found.traits.kind is :time or not empty_it.can_join_group(found.traits) { return found }
  var waiting = List<Mention>(), end = found.end  // A comma only counts once "and" has followed.
  var starts = List<Int>()                        // of those who are waiting
  while key_at(sentence, end) is "and" | "," {
    start = if key_at(sentence, end + 1) == "and" { end + 2 } else { end + 1 }
    member = member_at(sentence, start, place) else break
    if not empty_it.can_join_group(member.traits) { break }
    starts.push(start)
    waiting += join(member.mentions, :together)
    end = member.end
    if key_at(sentence, start - 1) == "and" {
      if place is :object and starts.any(each => starts_event(sentence, each, found)) { break }
      starts.clear()
      mentions = join(take found.mentions, :together) + join(replace(edit waiting, []), :last)
      traits = Traits { kind: found.traits.kind, pronoun: :they, is_plural: true }
      found = Found { mentions, end, traits }
    }
  }

  found
}

// Whether "and" goes on to "Zoe laughed" or "runs", and not to another object.
fn starts_event(sentence: [Token], at: Int, before: Found) -> Bool {
  key = key_at(sentence, at)
  is_verb = verbs.base_of(key) is not none and not is_name(sentence, at)

  // In "slides and swings", it's a noun after all.
  is_like_before = before.traits.is_plural and before.mentions.last()?.form is some(:bare)
  (is_verb and not is_like_before)
    or (doer_at(sentence, at, is_eager: false) is not none and not ends_event(sentence, at))
}

// Dad belongs to the first event in "hugged my mum and dad and we hid" or "and dad, and Tom hid".
fn ends_event(sentence: [Token], at: Int) -> Bool {
  is_open(sentence, at) and match (key_at(sentence, at + 1), key_at(sentence, at + 2)) {
    (",", "and") | ("and", "he" | "she" | "we" | "they") => true
    else => false
  }
}

fn join(take mentions: List<Mention>, joint: Joint) -> List<Mention> {
  if edit mentions.last() is some(last) { last.joint = joint }
  mentions
}

// "The top of the slide", or before a verb, "the girl with the red hat".
pub fn member_at(sentence: [Token], at: Int, place: Place) -> Found? {
  var found = try owned_at(sentence, at, place)
  while found.traits.kind is not :time
      and found.mentions.last()?.form is not some(:pronoun | :reflexive) {
    key = key_at(sentence, found.end)
    is_tail = key == "of"
      or (place is :subject and key is "in" | "on" | "with" | "from" | "at" | "under" | "by")
    if not is_tail { break }
    tail = owned_at(sentence, found.end + 1, place)
      else noun_after_of(sentence, found.end + 1, place)
      else break
    found.mentions = join(take found.mentions, :preposition(key)) + tail.mentions
    found.end = tail.end
  }

  found
}

// In "a game of catch" and "a cup of orange", the last word needs no article to be a noun.
fn noun_after_of(sentence: [Token], at: Int, place: Place) -> Found? {
  if key_at(sentence, at - 1) != "of" or sentence.get(at)?.usage is some(:verb(_)) { return none }
  (mention, end) = try noun_at(sentence, at, place, is_owned: true)
  if mention.joint is :owns { return none }
  Found { mentions: [mention], end, traits: mention.traits }
}

// Games whose names would otherwise be read as grammar.
const games = [
  "hide and seek",
  "hide and go seek",
  "follow the leader",
  "follow my leader",
  "stuck in the mud",
  "piggy in the middle",
  "kiss chase",
  "simon says",
  "i spy",
]

const game_starts = Set.of(games.map(game => copy game.cut(' ').0))

// There's one in "we played follow the leader", and none in "we follow the leader".
pub fn game_at(sentence: [Token], at: Int) -> Found? {
  if not game_starts.has(key_at(sentence, at)) { return none }
  game = try games.first_where(name => is_spelled_at(sentence, at, name))
  end = at + game.words().count()
  before = key_at(sentence, at - 1)
  is_doer = at == 0 and sentence.get(end)?.usage is some(:helper | :verb(:past | :third_person))
  is_played = before == "of" or verbs.base_of(before) is some("play")
  if not is_doer and not is_played and sentence[at].usage is not :noun { return none }
  name = sentence[at..end].map(token => Word { text: token.text })
  traits = Traits { kind: :thing, pronoun: :it }
  Found { mentions: [Mention { form: :bare, traits, words: name, description: name }], end, traits }
}

pub fn is_spelled_at(sentence: [Token], start: Int, text: Str) -> Bool {
  var at = start
  for key in text.words() {
    if key_at(sentence, at) != key { return false }
    at += 1
  }

  true
}

// A noun or a pronoun, with any owners that come before it.
fn owned_at(sentence: [Token], start: Int, place: Place) -> Found? {
  if game_at(sentence, start) is some(game) { return game }
  var mentions = List<Mention>(), at = start
  key = key_at(sentence, at)
  if nouns.pronoun_of(key) is some(pronoun) {
    token = sentence[at]
    traits = if token.is_empty_it { empty_it.empty_traits } else { traits_of(pronoun) }
    form: Form = if key == pronoun.reflexive { :reflexive } else { :pronoun }
    spot = Spot { start: token.start, end: token.start + token.text.size }
    mention = Mention { form, traits, is_shouted: tokens.is_shouted(token.text), spot }
    if key != pronoun.owner or (key == "her" and not is_her_an_owner(sentence, at, place)) {
      return Found { mentions: [mention], end: at + 1, traits }
    }

    mentions.push(Mention { ..mention, joint: :owns })
    at += 1
  }

  loop {
    (mention, end) = try noun_at(sentence, at, place, is_owned: at > start)
    mentions.push(mention)
    if mention.joint is not :owns { return Found { mentions, end, traits: mention.traits } }
    at = end
  }
}

pub fn traits_of(pronoun: Pronoun) -> Traits {
  Traits {
    kind: if pronoun is :it { :thing } else { :person },
    pronoun,
    is_plural: pronoun is :we | :they,
  }
}

// It is in "found her ball" and "took her turn", but not in "made her cry" or "gave her sweets".
fn is_her_an_owner(sentence: [Token], at: Int, place: Place) -> Bool {
  is_giving = verbs.is_giving(key_at(sentence, at - 1))
  (next, end) = noun_at(sentence, at + 1, place, is_owned: false)
    else return is_open(sentence, at + 1) and sentence[at + 1].usage is :noun and not is_giving

  is_named = is_name(sentence, at + 1) and (next.description.is_empty() or is_giving)
  if next.form is not :bare | :counted or is_named { return false }
  is_gift = is_giving and next.traits.is_plural
  not is_gift or key_at(sentence, end) is "to" | "away"
}

table article(key: Str) -> Form? {
  "a" or "an" => :a
  "another"   => :another
  "some"      => :some_of
  "the"       => :the
  else        => none
}

const words_for_many = words.set("some these those many few lot lots both")

// An article, qualities and a noun, or a name. Returns it with the place where it ends.
fn noun_at(sentence: [Token], at: Int, place: Place, is_owned: Bool) -> (Mention, Int)? {
  first = key_at(sentence, at)
  if first is "front" | "top" and key_at(sentence, at - 1) is "in" | "on" { return none }
  written = if after_lots_of(sentence, at) == at { article(first) } else { none }
  start = if written is none { at } else { at + 1 }
  head = try find_head(sentence, at, place, is_owned)
  form: Form = written else if class(first) is :number { :counted } else { :bare }
  owner = nouns.owner_in(sentence[head].key)
  key = owner else sentence[head].key
  var mention = Mention { form, traits: nouns.traits_of_noun(key) }, end = head + 1
  for token in sentence[start..head] { mention.words.push(word(token, usage.twin(token))) }

  text = nouns.without_s(sentence[head].text)
  twin = sentence[head].effect.twin(opposites.of_noun(key))
  mention.words.push(word(Token { ..sentence[head], text, key }, twin))
  if owner is not none { mention.joint = :owns }
  if is_name(sentence, head) {
    parts = sentence[start..=head].filter(each => tokens.starts_with_capital(each.text))
    mention.take_name(parts)
    mention.traits = nouns.traits_of_name(unicode.lower(nouns.without_s(parts[0].text)))
    return (mention, end)
  }

  mention.description = mention.words
  if owner is none and name_after(sentence, head, mention.traits) is some((name_at, last)) {
    name = sentence[name_at]
    mention.take_name(sentence[name_at..=last])
    mention.traits.pronoun = nouns.traits_of_name(name.key).pronoun else mention.traits.pronoun
    end = last + 1
    for token in sentence[head + 1..end] { mention.words.push(Word { text: token.text }) }
  } else if form is :counted and first is not "one" | "1" {
    mention.tell_number(is_plural: true)  // "three sheep"
  } else if nouns.may_be_one_or_many(key)
      and (first, key) != ("some", "fish")  // which may be a meal
      and sentence[at..head].any(token => words_for_many.has(token.key)) {
    mention.tell_number(is_plural: true)
  }

  (mention, end)
}

// A name has no opposite, even if it's Mr. Small.
fn word(token: Token, twin: Twin?) -> Word {
  words.word(token, if token.is_capitalized() { none } else { twin })
}

fn after_lots_of(sentence: [Token], at: Int) -> Int {
  match (key_at(sentence, at), key_at(sentence, at + 1), key_at(sentence, at + 2)) {
    ("a", "lot", "of") => at + 3
    ("lots", "of", _) => at + 2
    else => at
  }
}

// The first and last place of the name in "a dog called Rex" or "her friend Tom Smith".
fn name_after(sentence: [Token], head: Int, traits: Traits) -> (Int, Int)? {
  if traits.kind is :time or traits.is_plural { return none }
  next = key_at(sentence, head + 1)
  first = if next is "named" | "called" { head + 2 } else { head + 1 }
  if not is_name(sentence, first) { return none }
  var last = last_of_name(sentence, first)
  is_after_verb = sentence[..head].any(token => verbs.can_follow_doer(token.key, false))

  // Zoe is the next doer in "When Mia hugged my friend Tom Zoe hid".
  if is_after_verb
      and last > first
      and is_next_doer(sentence, last)
      and not leads_name(sentence[last - 1].key) {
    last -= 1
  }

  // In "The teacher called Mia.", it's the verb.
  is_someone = match next {
    "named" => true
    "called" => is_after_verb or verbs.can_follow_doer(key_at(sentence, last + 1), false)
    else => traits.kind is :person | :animal and not follows_giving(sentence, head)
  }

  if is_someone and nouns.owner_in(sentence[last].key) is none { (first, last) } else { none }
}

// The place of the main word of the noun that starts here, as "frame" is of "the old climbing
// frame".
pub fn find_head(sentence: [Token], start: Int, place: Place, is_owned: Bool) -> Int? {
  var at = after_lots_of(sentence, start)
  while class(key_at(sentence, at)) is :determiner { at += 1 }
  has_determiner =
    is_owned or (at > start and key_at(sentence, at - 1) is not "that" | "all" | "both")
  qualities_start = at
  while is_modifier(sentence, at, qualities_start) { at += 1 }
  if is_label(sentence, at) and goes_on(sentence, at, place) {
    return last_of_noun(sentence, at, place)
  }

  if is_name(sentence, at) {
    last = last_of_name(sentence, at)
    return if start == 1 { end_of_scene(sentence, at, last) else last } else { last }
  }

  key = key_at(sentence, at)
  is_verb = not nouns.is_known(key)
    and (verbs.base_of(key) is not none or verbs.is_past(key) or key.ends_with("ing"))
  if not has_determiner {
    if not is_open(sentence, at) or is_verb or is_noun_used_as_verb(sentence, at) { return none }
  } else if at > qualities_start {
    // "The light fell" and "the big one" end at their last quality.
    is_event = ends_qualities(sentence, at) or sentence.get(at)?.usage is some(:verb(:third_person))
    if not is_open(sentence, at) or is_event { return at - 1 }
  } else if not is_open(sentence, at)
      and key is not "back" | "home" | "while" | "inside" | "splash" | "bang" | "crash" {
    return none
  }

  last_of_noun(sentence, at, place)
}

fn last_of_noun(sentence: [Token], start: Int, place: Place) -> Int {
  var at = start
  while goes_on(sentence, at, place) { at += 1 }
  at
}

// A name that may say what kind of thing the next word is, as in "the Christmas play". The Mum of
// "made my Mum breakfast" doesn't.
pub fn is_label(sentence: [Token], at: Int) -> Bool {
  key = key_at(sentence, at)
  is_name(sentence, at)
    and kinds.after_article(sentence, at) is not none
    and not nouns.is_first_name(key)
    and not sentence[at].has_initial
    and not leads_name(key)
    and nouns.traits_of_noun(key).kind is not :time
}

// The place of the last word of the name that starts here.
fn last_of_name(sentence: [Token], start: Int) -> Int {
  is_given = follows_giving(sentence, start)
  var at = start
  while is_name(sentence, at + 1) and nouns.owner_in(sentence[at].key) is none {
    // There are two names in "showed Tom Zoe" and "told Miss Tom hid", but one in "gave Tom Smith a
    // hug".
    key = sentence[at].key
    is_led = leads_name(key) and not (key == "miss" and is_next_doer(sentence, at + 1))
    if is_given and not is_led and not is_before_gift(sentence, at + 1) { break }
    at += 1
  }

  at
}

// A first name with a verb after it.
fn is_next_doer(sentence: [Token], at: Int) -> Bool {
  nouns.is_first_name(sentence[at].key) and verbs.can_follow_doer(key_at(sentence, at + 1), false)
}

// As "Mr." and "Aunt" do.
fn leads_name(key: Str) -> Bool {
  tokens.is_title(key)
    or (nouns.traits_of_noun(key).kind is :person and not nouns.is_first_name(key))
}

// Whether "a hug" or "her hat" follows this word, and not "this morning".
fn is_before_gift(sentence: [Token], at: Int) -> Bool {
  next = key_at(sentence, at + 1)
  (class(next) is :determiner | :number or nouns.is_owner_pronoun(next))
    and nouns.owner_in(sentence[at].key) is none
    and nouns.traits_of_noun(key_at(sentence, at + 2)).kind is not :time
}

// In "On Monday Mia ran", the doer follows at once. Given the first and last of the capitalized
// words, returns the last one in front of the doer.
fn end_of_scene(sentence: [Token], name_start: Int, last: Int) -> Int? {
  claim if result is some(end) { name_start <= end < last }

  first = key_at(sentence, 0)
  is_scene = class(first) is :preposition and not links.is_conjunction(first)
  verb = key_at(sentence, skip_adverbs(sentence, last + 1))

  // "In Hyde Park stood a tree" and "In New York lived a dog" have their doers at the end.
  is_place = verbs.base_of(verb) is some("live")
    or (nouns.is_known(sentence[last].key)
      and nouns.traits_of_noun(sentence[last].key).kind is :thing)
  if not is_scene or not verbs.can_follow_doer(verb, false) or is_place { return none }

  // The doer's name reaches back over a first name and a title, as in "Mr. Tom Smith".
  first_at = if last > name_start + 1 and starts_own_name(sentence, last - 1) {
    last - 1
  } else {
    last
  }

  before = key_at(sentence, first_at - 1)
  has_title = tokens.is_title(before)
    or class(before) is :quality
    or nouns.traits_of_noun(before).kind is :person
  end = if has_title { first_at - 2 } else { first_at - 1 }
  if end >= name_start { end } else { none }
}

// Sam does in "On Monday Sam Smith" and Tom in "In June Tom Smith", but not Sally in "With Aunt
// Sally Zork".
fn starts_own_name(sentence: [Token], at: Int) -> Bool {
  before = key_at(sentence, at - 1)
  nouns.traits_of_noun(before).kind is :time
    or (is_first_name(sentence[at])
      and not is_first_name(sentence[at + 1])
      and not (leads_name(before) and at == 2))
}

fn is_first_name(token: Token) -> Bool { nouns.is_first_name(token.key) or token.has_initial }

// Whether a verb in the past stands here, as in "the light fell" and not "the big painted hat".
pub fn ends_qualities(sentence: [Token], at: Int) -> Bool {
  key = key_at(sentence, at)
  is_only_past = verbs.is_form(key, :past) and not verbs.is_form(key, :participle)
  verbs.is_past(key) and not nouns.is_known(key) and (is_only_past or not is_open(sentence, at + 1))
}

// As in "made Tom lie down", or "the cat that bit Tom" if bite has to turn. It takes more than this
// to tell what "swings and slides" are.
fn is_noun_used_as_verb(sentence: [Token], at: Int) -> Bool {
  sentence[at].usage is :verb(:base)
    or (sentence[at].usage is :verb(:past) and is_taught(:verb, sentence[at].key))
    or (sentence[at].usage is :verb(:third_person) and key_at(sentence, at - 1) is not "and" | ",")
}

fn is_modifier(sentence: [Token], at: Int, first: Int) -> Bool {
  key = key_at(sentence, at)
  if key == "" or is_name(sentence, at) or sentence[at].usage is :verb(_) { return false }
  if key is "and" | "," { return at > first and describes(sentence, at + 1) }
  if words.intensifiers.has(key) {
    return words.intensifiers.has(key_at(sentence, at + 1)) or describes(sentence, at + 1)
  }

  describes(sentence, at) or class(key) is :number
}

fn describes(sentence: [Token], at: Int) -> Bool {
  class(key_at(sentence, at)) is :quality or is_inside_noun(sentence, at)
}

fn looks_like_adverb(key: Str) -> Bool { key.ends_with("ly") and class(key) is :adverb }

// Whatever a word in -ly means, it goes with the noun in "her squidgly toy" and "a terribly big
// cat". It doesn't in "hugged her warmly" or "the light eventually scared dogs".
fn is_inside_noun(sentence: [Token], at: Int) -> Bool {
  key = key_at(sentence, at)
  if not looks_like_adverb(key) { return false }
  var head = at + 1
  while may_describe(key_at(sentence, head))
      or (key_at(sentence, head) is "and" | "," and may_describe(key_at(sentence, head + 1))) {
    head += 1
  }

  if not is_open(sentence, head) { return false }
  before = key_at(sentence, at - 1)
  is_owner = nouns.is_owner_pronoun(before)
  if article(before) is not none or (is_owner and before != "her") { return true }
  earlier = if before is "and" | "," { key_at(sentence, at - 2) } else { before }
  is_led = is_owner
    or nouns.owner_in(before) is not none
    or class(before) is :number
    or (class(before) is :determiner
      and before is not "all" | "both"
      and is_known_noun(sentence, head))
    or (may_describe(earlier) and not nouns.is_known(earlier))
  is_led
    and words.listed_class(key) is none
    and sentence[head].usage is not :verb(_)
    and not verbs.is_past(key_at(sentence, at + 1))
    and nouns.traits_of_noun(key_at(sentence, head)).kind is not :time
}

pub fn may_describe(key: Str) -> Bool {
  class(key) is :quality or words.intensifiers.has(key) or looks_like_adverb(key)
}

// Whether the next word is part of the same noun, as in "monkey bars" but not "the monkey swings".
fn goes_on(sentence: [Token], at: Int, place: Place) -> Bool {
  key = key_at(sentence, at)
  next = key_at(sentence, at + 1)
  is_noun = sentence.get(at + 1)?.usage == :noun
  is_named = is_name(sentence, at)
  is_many = nouns.is_plural(key) and not is_named
  if nouns.owner_in(key) is not none or (is_many and not nouns.is_leading_plural(key)) {
    return false
  }

  if nouns.is_second_quality(next) { return is_noun }
  if not is_open(sentence, at + 1) or is_taught_noun_as_verb(sentence[at + 1]) { return false }
  kind = nouns.traits_of_noun(key).kind
  if (kind is :person | :animal or is_named or is_many) and follows_giving(sentence, at) {
    return is_noun and not may_be_gift(sentence, at + 1)
  }

  if is_noun and verbs.can_be_noun(next) and kind is not :anyone { return true }

  // A word that we don't know may be a verb in "the Zork glomps" and "the police glomp".
  if is_named or is_many {
    return is_noun and (nouns.is_known(next) or (is_named and not nouns.is_plural(next)))
  }

  if kind is :time | :anyone { return nouns.is_known(next) and not nouns.is_plural(next) }
  if verbs.is_past(next) { return false }
  if place is :subject and nouns.is_plural(next) {
    if verbs.base_of(next) is not none { return sentence[at + 1].usage is :noun }
    return nouns.is_known(next)
      or nouns.is_second_quality(next.trim_suffix("s"))
      or verbs.can_follow_doer(key_at(sentence, at + 2), true)
  }

  nouns.is_known(next) or not (verbs.base_of(next) is not none or next.ends_with("ing"))
}

// Whether this word could be what's given, as it is in "gave the dog paint". It isn't in "gave the
// dog paint to Tom" or "gave the dog show a prize".
fn may_be_gift(sentence: [Token], at: Int) -> Bool {
  key = key_at(sentence, at)
  taker = key_at(sentence, at + 2)
  is_passed_on = key_at(sentence, at + 1) == "to"
    and (is_name(sentence, at + 2)
      or class(taker) is :determiner
      or nouns.pronoun_of(taker) is not none)
  is_taker = key_at(sentence, at + 1) is "a" | "an" and is_before_gift(sentence, at)
  nouns.is_plural(key) or not (nouns.is_event(key) or is_passed_on or is_taker)
}

// Whether this word is in the first object of a verb that can have two.
pub fn follows_giving(sentence: [Token], at: Int) -> Bool {
  var before = at - 1
  while class(key_at(sentence, before)) is :determiner | :quality
      or nouns.is_owner_pronoun(key_at(sentence, before)) {
    before -= 1
  }

  verbs.is_giving(key_at(sentence, before))
}

// A lesson doesn't make a noun of the verb in "the dog zaps Mia".
pub fn is_known_noun(sentence: [Token], at: Int) -> Bool {
  nouns.is_known(key_at(sentence, at)) and not is_taught_noun_as_verb(sentence[at])
}

fn is_taught_noun_as_verb(token: Token) -> Bool {
  token.usage is :verb(_) and is_taught(:noun, token.key)
}

// Once capitals have been settled, only a name or "I" has one.
pub fn is_name(sentence: [Token], at: Int) -> Bool {
  key_at(sentence, at) is not "" | "i" and sentence[at].is_capitalized()
}

// Whether this word could be a noun or an ordinary verb.
pub fn is_open(sentence: [Token], at: Int) -> Bool {
  key = key_at(sentence, at)
  key != ""
    and tokens.has_letter(key)
    and class(key) is :open
    and not is_name(sentence, at)
    and not verbs.is_helper(key)
    and nouns.pronoun_of(key) is none
}
