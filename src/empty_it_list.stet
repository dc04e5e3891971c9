part of empty_it

// Finds each "it" on README.md's list, as in "It was my birthday", "Mia was it", "It started to
// rain" and "It's not fair". It only looks at words.

fn places_in(sentence: [Token]) -> List<Int> {
  var places = List<Int>()
  for at, token in sentence {
    if not is_it(token) { continue }
    is_echo = places.last() is some(last) and is_tag_for(sentence, at, last)
    if is_echo or leads_to_list(sentence, at) or follows_be(sentence, at) { places.push(at) }
  }

  places
}

// As the second "it" is in "it's my turn, isn't it?"
fn is_tag_for(sentence: [Token], at: Int, doer_at: Int) -> Bool {
  links.is_edge(sentence, at + 1)
    and questions.tag_of(sentence[..=at]) is some(tag)
    and clause_start(sentence, tag.comma_at) <= doer_at
}

// "It's" is one word in speech.
fn is_it(token: Token) -> Bool { token.key.cut('\'').0 == "it" }

// Whether the words after it say what it is, or tell of rain, snow, dark or fairness.
fn leads_to_list(sentence: [Token], at: Int) -> Bool {
  (verb, end) = verbs_of(sentence, at)
  if is_raining(sentence, end, verb) { return true }
  if is_object(sentence, at) { return false }

  // As in "thought it unfair".
  is_judged = verbs.base_of(key_at(sentence, at - 1)) is some("think" | "find" | "make")
  match key_at(sentence, end) {
    "dark" | "darker" =>
      verbs.takes_quality(verb) and not words.colors.has(key_at(sentence, end + 1))
    "fair" | "unfair" => verbs.takes_quality(verb)
      or (end == at + 1 and is_judged and links.is_edge(sentence, end + 1))
    else => verbs.is_be(verb)
      and (is_something(sentence, end) or (links.is_edge(sentence, end) and is_asked(sentence, at)))
  }
}

// Verbs that may stand between "it" and what matters, as in "it seemed to be" and "it kept
// raining".
const leading =
  set("start begin stop keep carry come get go grow turn become seem appear look feel sound")

// The last verb of a run such as "wasn't really going to be", and the place after the run. The
// first may be in front, as in "was it".
fn verbs_of(sentence: [Token], at: Int) -> (Str, Int) {
  before = key_at(sentence, at - 1)
  var verb = contractions.possible_helper_in(key_at(sentence, at))
    else contractions.possible_helper_in(before)
    else ""
  var end = after_adverbs(sentence, at + 1)

  // It's the bike in "used it to be a knight", and in "Tom and it were friends".
  is_awaited = verbs.takes_infinitive(before) or before is "for" | "expect" | "expected"
  first = key_at(sentence, end)
  if (first == "to" and not is_awaited) or (before == "and" and first is "are" | "were") {
    return (verb, end)
  }

  while leads_on(sentence, end, verb) {
    verb = if key_at(sentence, end) == "gotten" { "got" } else { key_at(sentence, end) }
    end = after_adverbs(sentence, end + 1)
  }

  (verb, end)
}

fn leads_on(sentence: [Token], at: Int, last_verb: Str) -> Bool {
  key = key_at(sentence, at)
  if phrases.is_name(sentence, at) { return false }
  match key {
    "to" | "be" | "been" | "being" | "gotten" => true
    "about" | "used" | "meant" | "supposed" | "ought" | "continued" =>
      key_at(sentence, at + 1) == "to"
    "out" | "on" => verbs.base_of(last_verb) is some("turn" | "carry" | "keep" | "go" | "come")
    else => verbs.is_helper(key) or leading.has(verbs.base_of(key) else "")
  }
}

// Emily isn't one.
fn is_adverb(sentence: [Token], at: Int) -> Bool {
  class(key_at(sentence, at)) is :adverb and not phrases.is_name(sentence, at)
}

fn after_adverbs(sentence: [Token], from: Int) -> Int {
  var at = from
  loop {
    match (key_at(sentence, at), key_at(sentence, at + 1)) {
      ("no", "longer") | ("at", "last" | "all") | ("of", "course") => at += 2
      ("all" | "such", _) | ("pretty", "dark" | "fair" | "unfair") => at += 1
      else => if is_adverb(sentence, at) { at += 1 } else { return at }
    }
  }
}

// The place of the last word before this one that isn't an adverb.
fn before_adverbs(sentence: [Token], from: Int) -> Int {
  var at = from - 1
  while is_adverb(sentence, at) { at -= 1 }
  at
}

// It's the bike in "it has snow on top" and "it was rained on".
fn is_raining(sentence: [Token], at: Int, verb: Str) -> Bool {
  key = key_at(sentence, at)
  next = key_at(sentence, at + 1)
  if verbs.base_of(key) == "pour" { return next == "with" and key_at(sentence, at + 2) == "rain" }
  is_rain_or_snow(key) and match key {
    "rain" | "snow" => verb is "" | "to" or (verbs.is_helper(verb) and not verb.starts_with("ha"))
    "rained" | "snowed" => verb == "" or next != "on" or not links.is_edge(sentence, at + 2)
    else => true
  }
}

// Whether somebody or something is named here, and not just a quality, a measure or a time when.
fn is_something(sentence: [Token], at: Int) -> Bool {
  first = key_at(sentence, at)
  if sentence.get(at)?.usage is some(:verb(_)) { return false }
  if phrases.game_at(sentence, at) is not none { return true }
  is_part = key_at(sentence, at + 1) == "of" and (edges.is_amount(first) or first == "part")
  found = phrases.member_at(sentence, at, :object) else return is_part
  head = found.mentions.first_where(mention => mention.joint is not :owns)
    else panic("an owner has a noun after it")
  if head.description.is_empty() { return head.form is not :reflexive }
  noun = head.noun()
  is_when = head.traits.kind is :time
    and (first is "last" | "next" | "this" | "every" or key_at(sentence, at - 1) == "all")
  if is_when or is_measure(sentence, found, noun) { return false }

  // "A secret" is a thing, and "a little wet" and "no fun" aren't.
  is_bare = head.form is :bare and found.mentions[0].joint is not :owns
  if class(noun) is :quality {
    return not is_bare and key_at(sentence, found.end - 2) != "little"
  }

  not is_bare or is_part or class(first) is :determiner or needs_no_article(noun)
}

// As in "two metres long", "a bit wet" and "ice cold".
fn is_measure(sentence: [Token], found: Found, noun: Str) -> Bool {
  next = key_at(sentence, found.end)
  is_degree = noun is "bit" | "lot" | "way"
    or (found.mentions is [only] and only.form is :bare and only.traits.kind is :thing)
  next is "long" | "tall" | "high" | "wide" | "deep" | "old" | "away"
    or (is_degree and class(next) is :quality and next is not "first" | "next" | "last")
}

const bare_nouns = set("""
  luck news maths art music homework noon midnight dawn dusk sunrise sunset christmas easter
  halloween
  """)

// By itself, a word that we don't know is more likely a quality, as "fizzy" is.
fn needs_no_article(noun: Str) -> Bool {
  noun is not "giant" | "ours" | "yours" | "hers" | "theirs"
    and (nouns.is_known(noun)
      or nouns.is_plural(noun)
      or nouns.is_place(noun)
      or bare_nouns.has(noun)
      or noun.ends_with("time"))
}

// What it is comes first in "know who it was" and "whose turn it is", but not in "whose it is".
fn is_asked(sentence: [Token], at: Int) -> Bool {
  if asks_for_quality(sentence, at - 1) { return false }
  var first = at - 1
  while (phrases.is_open(sentence, first) and not verbs.is_past(key_at(sentence, first)))
      or class(key_at(sentence, first)) is :quality | :determiner {
    first -= 1
  }

  key = key_at(sentence, first)
  key is "what" | "which" or key == if first == at - 1 { "who" } else { "whose" }
}

// The answer to "what colour is it?" is "it's red".
fn asks_for_quality(sentence: [Token], at: Int) -> Bool {
  key_at(sentence, at - 1) is "what" | "which"
    and key_at(sentence, at) is "colour" | "color" | "size" | "shape"
}

// Whether the verb after it is another doer's, as in "the girl who found it was Mia" and "Tom rode
// it then was the winner".
fn is_object(sentence: [Token], at: Int) -> Bool {
  before = key_at(sentence, at - 1)
  if links.is_conjunction(before) or key_at(sentence, at + 1) == "to" { return false }
  if class(before) is not :preposition {
    return sentence.get(at - 1)?.usage is some(:verb(_))
      and (links.is_edge(sentence, at + 1) or awaits_verb(sentence, at))
  }

  // It's a doer after all in "Later on it was my turn" and "When I woke up it was my birthday".
  earlier = key_at(sentence, at - 2)
  if before == "outside" or (before == "on" and earlier is "later" | "then") { return false }
  is_particle = before is "up" | "down" | "out" | "off"
    or (before is "in" | "on" | "over" | "inside" | "like"
      and sentence.get(at - 2)?.usage is some(:verb(_)))
  not is_particle or awaits_verb(sentence, at)
}

// Whether the clause so far has no main verb, as in "riding it" and "the day I rode it".
fn awaits_verb(sentence: [Token], at: Int) -> Bool {
  start = clause_start(sentence, at)
  var verb_count = 0, is_described = false
  for place in start..at {
    key = key_at(sentence, place)
    follows_noun = place > start and sentence[place - 1].usage is :noun
    is_described = is_described
      or key == "whoever"
      or (follows_noun and key is "who" | "that" | "which")
      or (follows_noun
        and nouns.is_subject_pronoun(key)
        and sentence[start].key == "the"
        and not verbs.is_reporting(key_at(sentence, at - 1)))
    if is_main_verb(sentence, place) { verb_count += 1 }
  }

  verb_count <= if is_described { 1 } else { 0 }
}

// The "saying" of "Mia ran, saying it was her turn" will do for one.
fn is_main_verb(sentence: [Token], at: Int) -> Bool {
  match sentence[at].usage {
    :helper => true
    :verb(:ing) => verbs.is_reporting(sentence[at].key)
    :verb(form) => form is not :participle and key_at(sentence, at - 1) != "to"
    else => false
  }
}

fn clause_start(sentence: [Token], at: Int) -> Int {
  var start = at
  while not links.is_edge(sentence, start - 1) { start -= 1 }
  start
}

// Whether it's what somebody or something is, as in "Mia was it", "was Mia it?" and "who's it?"
fn follows_be(sentence: [Token], at: Int) -> Bool {
  be_at = before_adverbs(sentence, at)
  key = key_at(sentence, be_at)
  if key is "be" | "been" | "being" { return true }
  if not verbs.is_be(contractions.possible_helper_in(key) else "") {
    return is_asked_of(sentence, be_at) and not has_more_said(sentence, at)
  }

  doer_at = before_adverbs(sentence, be_at)
  if asks_for_quality(sentence, doer_at) { return false }

  // A contraction has its doer in it.
  (doer, ending) = key.cut('\'')
  is_contracted = ending is some("s" | "re" | "m")
  has_doer = if is_contracted {
    doer is not "where" | "how" | "why" | "when" | "there" | "here"
  } else {
    key_at(sentence, be_at - 1) is not "so" | "there" | "here"
      and (sentence.get(doer_at)?.usage is some(:noun | :name)
        or key_at(sentence, doer_at) is "who" | "what" | "which" | "this" | "that"
        or (key_at(sentence, doer_at) == "and" and links.is_edge(sentence, at + 1)))
  }

  // The next verb is the girl's in "the girl who was it chased Tom".
  is_aside = key_at(sentence, doer_at) is "who" | "whoever"
    and verbs.can_follow_doer(key_at(sentence, at + 1), false)
    and (doer_at > clause_start(sentence, doer_at) or key_at(sentence, doer_at) == "whoever")
  has_doer and (is_aside or not has_more_said(sentence, at))
}

// Whether the doer of a question such as "was Mia" or "is that" ends at this place.
fn is_asked_of(sentence: [Token], last: Int) -> Bool {
  if key_at(sentence, last) is "this" | "that" { return verbs.is_be(key_at(sentence, last - 1)) }
  questions.question_at(sentence, clause_start(sentence, last + 1)) is some(question)
    and verbs.is_be(key_at(sentence, question.helper_at))
    and question.doer.end == last + 1
}

// It's the doer after all in "what is it doing?", "what's it for?" and "the trouble was it broke".
fn has_more_said(sentence: [Token], it_at: Int) -> Bool {
  if links.is_edge(sentence, it_at + 1) { return false }
  at = after_adverbs(sentence, it_at + 1)
  key = key_at(sentence, at)
  sentence.get(at)?.usage is some(:verb(_) | :helper)
    or (class(key) is :quality and key is not "first" | "next" | "last")
    or (class(key) is :preposition
      and key is not "inside" | "outside"
      and links.is_edge(sentence, at + 1))
    or (key.ends_with("ing") and not nouns.is_known(key))
}
