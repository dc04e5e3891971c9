// Whether a phrase is the whole of a doer or a receiver. If part of one may have been left beside
// it, as "one of" is beside "the dogs", the sentence doesn't settle who would change places.
import ./links
import ./nouns
import ./phrases { Found }
import ./tokens { Token, key_at }
import ./verbs
import ./words { class, set }

const amounts = set("more less most much many few enough half such none")

pub fn is_amount(key: Str) -> Bool { amounts.has(key) or class(key) is :determiner | :number }

// The doer is at this place, in a clause that begins at `start`.
pub fn is_whole_doer(sentence: [Token], start: Int, at: Int, doer: Found) -> Bool {
  if is_counted_later(sentence, doer) { return false }

  // Whatever comes before a comma or a speech stands apart.
  before = sentence[start..at]
  first = if before.find_last_where(token => token.mark is not none) is some(mark) {
    start + mark + 1
  } else {
    start
  }

  if first == at { return true }

  // As in "Mia or Tom", "the girl next to Tom" and "skipping ropes", but not "one day Tom".
  follows_noun =
    phrases.phrase_at(sentence, first, :object) is some(found) and found.traits.kind is not :time
  follows_verb =
    sentence[at - 1].usage is :verb(form) and (form is not :ing or phrases.is_open(sentence, at))
  is_joined = key_at(sentence, at - 1) is "and" | "or" and at - 1 > first
  is_counted = is_amount(key_at(sentence, at - 1)) and key_at(sentence, at - 2) != "once"
  is_asked = key_at(sentence, at - 1) is "which" | "what" | "whose"
    or (key_at(sentence, at - 1) == "how" and class(key_at(sentence, at)) is :quality)
  not (follows_noun or follows_verb or is_joined or is_counted or is_asked)
}

fn is_group(found: Found) -> Bool { found.traits.is_plural or found.traits.pronoun is some(:you) }

// As in "we all like Tom" and "we were both chasing Tom", but not "we had all the cake".
pub fn is_counted_later(sentence: [Token], doer: Found) -> Bool {
  var at = doer.end
  while class(key_at(sentence, at)) is :adverb or verbs.is_helper(key_at(sentence, at)) { at += 1 }
  key = key_at(sentence, at)
  is_group(doer)
    and key is "all" | "both" | "each"
    and (at == doer.end
      or verbs.base_of(key_at(sentence, at + 1)) is not none
      or class(key_at(sentence, at + 1)) is :quality | :preposition | :adverb)
}

// The receiver is at this place, and the verb is the latest one before it.
pub fn is_whole_receiver(sentence: [Token], at: Int, found: Found, verb: Str) -> Bool {
  not (leans_back(sentence, at)
    or starts_earlier(sentence, at, verb)
    or goes_on(sentence, at, found, verb))
}

// "Each other" needs its doer in front of it, and the "anyone" of "didn't see anyone" its "not".
fn leans_back(sentence: [Token], at: Int) -> Bool {
  first = nouns.without_s(key_at(sentence, at))
  if first == "each" and nouns.without_s(key_at(sentence, at + 1)) == "other" { return true }
  if first is not "any" | "anyone" | "anybody" | "anything" { return false }
  for earlier in reverse 0..at {
    key = key_at(sentence, earlier)
    if is_denial(key) { return true }
    if links.is_conjunction(key) and links.starts_clause(sentence, earlier + 1) { break }
  }

  false
}

fn is_denial(key: Str) -> Bool {
  key is "not" | "never" | "no" | "nobody" | "nothing" | "cannot"
    or (verbs.is_helper(key) and key.replace("'", "").ends_with("nt"))
}

fn starts_earlier(sentence: [Token], at: Int, verb: Str) -> Bool {
  before = key_at(sentence, at - 1)

  // "Has scared children" and "ate frozen peas".
  if sentence[at].usage is :unsettled and verbs.is_form(sentence[at].key, :participle) {
    return true
  }

  is_stray = before != verb
    and phrases.is_open(sentence, at - 1)
    and sentence[at - 1].usage is :noun
    and (verbs.base_of(before) is not none or verbs.is_past(before))

  // Whatever joins "Mia sang & Tom hid", Tom has a verb of his own.
  is_next_doer =
    before != verb and class(before) is not :preposition and links.starts_clause(sentence, at)
  is_stray
    or is_next_doer
    or before is "and" | "or"
    or (is_amount(before) and before is not "all" | "both")
    or (before == "of" and is_amount(key_at(sentence, at - 2)))
}

fn goes_on(sentence: [Token], at: Int, found: Found, verb: Str) -> Bool {
  end = found.end
  next = key_at(sentence, end)
  if next == "" { return false }
  if next is "and" | "or" {
    is_noun =
      sentence.get(end + 1)?.usage is some(:noun | :name) or is_amount(key_at(sentence, end + 1))
    return is_noun and not links.starts_clause(sentence, end + 1)
  }

  if next == "," {
    is_listed = phrases.is_open(sentence, end + 1) and sentence[end + 1].usage is :noun
    return is_listed and not links.starts_clause(sentence, end + 1)
  }

  // "Hugged us all", but not "all day", "all the cake" or "all over the park".
  if next is "all" | "both" | "each" and is_group(found) {
    return phrases.phrase_at(sentence, end, :object)?.traits.kind is not some(:time)
      and key_at(sentence, end + 1) is not "the" | "by" | "over" | "around" | "round" | "through"
        | "along"
  }

  // In "a cake to Tom and a lolly to Zoe", the lolly isn't part of Tom's phrase after all.
  is_list = found.mentions.any(mention => mention.joint is :together)
  if is_list and next is "to" | "from" and next == key_at(sentence, at - 1) {
    return phrases.phrase_at(sentence, end + 1, :object) is not none
  }

  // Little can be added to a name or a pronoun, apart from "the Pooh".
  if found.mentions.all(mention => mention.description.is_empty()) {
    if verbs.is_giving(verb) { return may_be_surname(sentence, end) }
    return next == "the" and phrases.is_name(sentence, end + 1)
  }

  // What follows "told the boy" is what he was told.
  if verbs.is_giving(verb) and found.traits.kind is not :thing { return false }
  after = phrases.phrase_at(sentence, end, :object)
  if after?.traits.kind is some(:time) { return false }

  // "The cake that Tom made", "the cake she made" and "a dog covered in mud".
  is_described = next is "who" | "whom" | "whose" | "which" | "that" | "of"
    or (links.starts_clause(sentence, end)
      and not links.is_conjunction(next)
      and not links.is_conjunction(key_at(sentence, 0)))
    or sentence[end].usage is :helper | :verb(:past | :participle | :third_person)
  is_described
    or (is_amount(key_at(sentence, end - 1)) and (after is not none or class(next) is :quality))
}

// "Told Tom Smith" is spelled like "gave Tom Lego".
fn may_be_surname(sentence: [Token], at: Int) -> Bool {
  if not phrases.is_name(sentence, at - 1) or not phrases.is_name(sentence, at) { return false }

  // "Gave Tom Smith's ball" has two objects, unless it goes on to say who gets it.
  if nouns.owner_in(sentence[at].key) is not none {
    end = phrases.phrase_at(sentence, at, :object)?.end else (at + 1)
    if key_at(sentence, end) != "to" { return false }
  }

  not (nouns.is_first_name(nouns.without_s(key_at(sentence, at)))
    or tokens.is_title(sentence[at].key)
    or sentence[at].has_initial
    or links.starts_clause(sentence, at))
}
