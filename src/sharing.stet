// Nouns that share an owner or an article. The "dad" of "my mum and dad" has none in front of it,
// but it's a noun, and not a name.
import ./links
import ./nouns
import ./objects
import ./phrases { Found }
import ./questions
import ./tokens { Token, key_at }
import ./verbs
import ./words { class }

// Whether this word is joined to a noun that has one. The sentence's usages have been marked.
pub fn has_partner(sentence: [Token], at: Int) -> Bool {
  start = start_of(sentence, at)
  follows_partner(sentence, start, at) or precedes_partner(sentence, start, at)
}

// The place of the first quality in front of this word, or its own.
fn start_of(sentence: [Token], at: Int) -> Int {
  var start = at
  while phrases.may_describe(key_at(sentence, start - 1))
      and sentence[start - 1].usage is not :noun {
    start -= 1
  }

  start
}

fn is_joiner(key: Str) -> Bool { key is "and" | "or" | "," }

fn has_article(member: Found) -> Bool {
  first = member.mentions[0]
  first.joint is :owns
    or first.form is :a | :another | :some_of | :the
    or first.words.first()?.text is some("every" | "each")
}

// A name or a pronoun shares nothing, so "my mum, Tom and dad" has two names.
fn is_plain_noun(member: Found) -> Bool {
  member.mentions[0].name is none and not member.mentions[0].words.is_empty()
}

fn is_thing(member: Found) -> Bool { member.traits.kind is :thing | :time }

// The noun that's joined to the one that starts here, and its own start.
fn member_before(sentence: [Token], start: Int) -> (Found, Int)? {
  if not is_joiner(key_at(sentence, start - 1)) { return none }
  end = if key_at(sentence, start - 2) == "," { start - 2 } else { start - 1 }
  var first = end
  while key_at(sentence, first - 1) != "" and is_in_noun(sentence[first - 1]) { first -= 1 }
  for at in first..end {
    if phrases.member_at(sentence, at, :object) is some(found) and found.end == end {
      return (found, at)
    }
  }

  none
}

fn is_in_noun(token: Token) -> Bool {
  token.usage is :noun | :name
    or class(token.key) is :determiner | :number
    or phrases.may_describe(token.key)
}

fn follows_partner(sentence: [Token], start: Int, at: Int) -> Bool {
  (previous, previous_start) = member_before(sentence, start) else return false
  next = key_at(sentence, at + 1)

  // Dad is spoken to in "look at the dog, dad", and is given to in "gave Tom a hat and dad a kite".
  is_spoken_to = key_at(sentence, start - 1) == ","
    and is_person(sentence[at])
    and previous.traits.kind is not :person
    and not list_goes_on(sentence, at + 1)
  is_given_to = is_thing(previous)
    and sentence.get(previous_start - 1)?.usage is some(:noun | :name)
    and class(next) is :determiner
    and objects.starts_at(sentence, at + 1)
  if is_spoken_to or is_given_to { return false }

  var member = previous, first = previous_start
  while not has_article(member) {
    if not is_plain_noun(member) { return false }
    (earlier, earlier_start) = member_before(sentence, first) else return false
    member = earlier
    first = earlier_start
  }

  // Tom is the only doer in "I hugged my mum and dad and Tom hid".
  is_pair = key_at(sentence, start - 1) == "and"
    and nouns.is_first_name(key_at(sentence, start - 2))
    and is_joiner(next)
  is_pair or is_doers_place(sentence, first) or not begins_event(sentence, start, at)
}

fn list_goes_on(sentence: [Token], at: Int) -> Bool {
  next = if key_at(sentence, at) == "," { at + 1 } else { at }
  key_at(sentence, next) is "and" | "or"
    or (next > at
      and phrases.member_at(sentence, next, :object) is not none
      and not links.starts_clause(sentence, next))
}

fn is_person(token: Token) -> Bool { nouns.traits_of_noun(token.key).kind is :person }

// As in "dad and my mum", but not "a hat to dad and a kite to Tom".
fn precedes_partner(sentence: [Token], start: Int, at: Int) -> Bool {
  var end = at + 1
  while is_joiner(key_at(sentence, end)) {
    next = if key_at(sentence, end + 1) is "and" | "or" { end + 2 } else { end + 1 }
    member = phrases.member_at(sentence, next, :object) else return false
    if has_article(member) {
      is_listed = key_at(sentence, next - 1) != "," or list_goes_on(sentence, member.end)
      return is_listed
        and not (is_thing(member) and is_person(sentence[at]))
        and (is_doers_place(sentence, start) or not links.starts_clause(sentence, next))
    }

    if not is_plain_noun(member) { return false }
    end = member.end
  }

  false
}

// Whether it has a verb of its own, as in "and dad laughed", even one that we don't know.
fn begins_event(sentence: [Token], start: Int, at: Int) -> Bool {
  next = key_at(sentence, at + 1)
  if phrases.is_open(sentence, at + 1) and nouns.is_plural(next) and not nouns.is_known(next) {
    if nouns.owner_in(sentence[at].key) is none { return true }
  }

  doer = phrases.doer_at(sentence, start, is_eager: false) else return false
  verb = key_at(sentence, phrases.skip_adverbs(sentence, doer.end))
  doer.traits.is_plural or verbs.is_for_many(verb) != true
}

// Whether a phrase that starts here is a doer, and not the object of a verb or a preposition.
fn is_doers_place(sentence: [Token], start: Int) -> Bool {
  before = key_at(sentence, start - 1)
  if class(before) is :preposition and not links.is_conjunction(before) { return false }

  // The party is no doer in "after the party, dad hid".
  if start == 1 and class(before) is :preposition {
    end = phrases.member_at(sentence, start, :object)?.end else start
    return key_at(sentence, end) != ","
  }

  if objects.is_awaited_doer(sentence, start) { return true }
  for at in reverse 0..start {
    key = key_at(sentence, at)
    if key is "" | "," | "that" or class(key) is :small_word or links.is_conjunction(key) { break }
    if sentence[at].usage is :helper {
      // As in "have my mum and dad left?" and "was glad my mum and dad came".
      return questions.is_asking_helper(sentence, at) or sentence[start - 1].usage is :quality
    }

    if sentence[at].usage is :verb(_) { return at == start - 1 and only_reports(key) }
  }

  true
}

// "I saw my mum" is a whole event, and "I think my mum" isn't.
fn only_reports(verb: Str) -> Bool {
  verbs.is_reporting(verb)
    and not verbs.takes_doing(verb)
    and verbs.base_of(verb) is not some("remember" | "forget")
}
