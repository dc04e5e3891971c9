// Finds where one clause of a sentence ends and the next begins.
import ./empty_it
import ./nouns
import ./phrases
import ./questions
import ./story { Link, Traits }
import ./tokens { Token, key_at }
import ./verbs
import ./words { class, set }

// The clause so far. Its verb is the latest, and has a helped form unless it's also the first.
pub data Before { verb: Str, helped_form: verbs.Form?, doer: Traits? }

const coordinating = set("and but or so then yet")

const subordinating =
  set("because when while before after until as since if unless although though")

pub fn is_conjunction(key: Str) -> Bool { coordinating.has(key) or subordinating.has(key) }

pub fn is_subordinating(key: Str) -> Bool { subordinating.has(key) }

// Whether a clause could stop at this place, going by its token alone. Any mark will do, as the
// semicolon does in "I know who it was; Tom hid".
pub fn is_edge(sentence: [Token], at: Int) -> Bool {
  key = key_at(sentence, at)
  key == "" or sentence[at].mark is not none or is_conjunction(key)
}

// The same, but a bracket, a dash, a colon or a semicolon isn't one. The search for an object in
// front has to get past them to the "was" of "The hat Tom lost (the red one) was wet".
pub fn is_plain_edge(sentence: [Token], at: Int) -> Bool {
  key = key_at(sentence, at)
  key is "" | "," | "." | "!" | "?" or is_conjunction(key)
}

// These begin a clause that belongs to the one before it, as in "Mia knows where Tom hid".
const embedding = set("that why where how what whether who whom")

// The link that starts here, and the place where the next clause starts.
pub fn link_at(sentence: [Token], at: Int, before: Before) -> (Link, Int)? {
  first = key_at(sentence, at)
  has_pause = first is "," | ";" | ":" or tokens.is_dash(first)
  start = if has_pause { at + 1 } else { at }
  var end = start

  // In "and that dog ran", the "that" is part of the doer.
  while is_conjunction(key_at(sentence, end))
      or (embedding.has(key_at(sentence, end)) and starts_clause(sentence, end + 1)) {
    end += 1
  }

  keys = sentence[start..end].map(token => token.key)
  link = Link {
    pause: if has_pause { first } else { none },
    text: keys.join(" "),
    is_fixed: first == ":" or keys.any(key => embedding.has(key)),
  }

  if questions.question_at(sentence, end) is not none { return (link, end) }
  if end == at {
    return if runs_on(sentence, at, before) is some(is_fixed) {
      (Link { is_fixed }, at)
    } else {
      none
    }
  }

  if keys.all(key => coordinating.has(key)) and shares_doer(sentence, end, before) {
    return (Link { ..link, omits_doer: true }, end)
  }

  if starts_clause(sentence, end) { (link, end) } else { none }
}

// Whether a clause starts here with nothing to join it. If so, returns whether it's fixed in place,
// as in "Mia thought Tom was silly" and not "When Mia fell she cried".
fn runs_on(sentence: [Token], at: Int, before: Before) -> Bool? {
  is_subject = nouns.is_subject_pronoun(key_at(sentence, at))
  is_reported = key_at(sentence, at - 1) == before.verb
    and verbs.is_reporting(before.verb)
    and not (verbs.takes_doing(before.verb) and is_seen_doing(sentence, at))
  is_awaited =
    subordinating.has(key_at(sentence, 0)) and class(key_at(sentence, at - 1)) is not :preposition
  if not (is_subject or is_reported or is_awaited) or not starts_clause(sentence, at) {
    return none
  }

  is_reported or not is_awaited
}

// The dogs in "saw the dogs chase Tom" are what was seen, as Zoe is in "saw Zoe chase Tom".
fn is_seen_doing(sentence: [Token], at: Int) -> Bool {
  found = phrases.phrase_at(sentence, at, :subject) else return false
  verb = key_at(sentence, phrases.skip_adverbs(sentence, found.end))
  verbs.is_form(verb, :base) and not verbs.is_past(verb) and not verbs.is_helper(verb)
}

pub fn starts_clause(sentence: [Token], from: Int) -> Bool {
  at = phrases.skip_adverbs(sentence, from)
  has_no_doer(sentence, from)
    or has_no_doer(sentence, at)
    or phrases.doer_at(sentence, at, is_eager: false) is not none
}

// "Mia ran and hid" has two clauses, but in "They will run and hide" the helper covers both verbs.
fn shares_doer(sentence: [Token], from: Int, before: Before) -> Bool {
  doer = before.doer else return false
  at = phrases.skip_adverbs(sentence, from)
  key = key_at(sentence, at)
  if key == ""
      or sentence[at].usage is not :verb(_) | :helper
      or (before.helped_form is some(form) and verbs.is_form(key, form)) {
    return false
  }

  verbs.can_follow_doer(key, doer.is_plural or doer.pronoun is some(:i | :you | :they))
}

// As in "There was a dog" and "It rained", whose first two words are kept as they are.
pub fn has_no_doer(sentence: [Token], at: Int) -> Bool {
  if key_at(sentence, at) != "there" { return empty_it.is_plain_word(sentence, at) }
  verb = key_at(sentence, at + 1)
  verbs.is_be(verb) or verb is "lived" | "lives"
}
