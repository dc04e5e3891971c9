// Verbs that move a thing or a victory between two people, and the "to" or "from" that has to turn
// with them.
import ./links
import ./nouns
import ./objects
import ./phrases { Found, Mention }
import ./story { Twin }
import ./taking
import ./tokens { Token, key_at }
import ./verbs
import ./words { class, set }

table opposite(base: Str, preposition: Str) -> Str? {
  "throw" or "give" or "sell" | "to"   => "from"
  "throw"                     | "at"   => "from"
  "catch" or "take" or "buy"  | "from" => "to"
  _                           | _      => none
}

// The place and the twin of each preposition that says where this verb's thing goes or comes from.
pub fn prepositions_of(sentence: [Token], verb_at: Int) -> List<(Int, Twin)> {
  base = verbs.base_of(key_at(sentence, verb_at)) else return []
  is_sending = opposite(base, "to") is not none
  if not is_sending and opposite(base, "from") is none { return [] }
  if is_sending and has_two_objects(sentence, verb_at) { return [] }

  // "A cake to Tom and a lolly to Zoe" has one on each side of its "and".
  var found = List<(Int, Twin)>(), part_start = verb_at
  start = phrases.phrase_at(sentence, verb_at + 1, :object)?.end else (verb_at + 1)
  for at in start..sentence.size {
    if ends_event(sentence, at, verb_at) { break }
    key = key_at(sentence, at)
    if key is "and" | "or" | "," { part_start = at }
    text = opposite(base, key) else continue
    if not points_the_way(sentence, at) { continue }
    if found.last() is some((earlier, _)) {
      if earlier > part_start {
        // In "the key to the shed to Tom", it's the one before Tom.
        if is_before_creature(sentence, earlier) or not is_before_creature(sentence, at) {
          continue
        }

        _ = found.pop()
      } else if key_at(sentence, earlier) != key
          and not links.is_conjunction(key_at(sentence, at - 1)) {
        continue
      }
    }

    found.push((at, Twin { text, way: :opposites }))
  }

  found
}

// The place and the twin of each "to" that says who won, after a "lose" that turns into "win".
pub fn prepositions_of_defeat(sentence: [Token], verb_at: Int) -> List<(Int, Twin)> {
  var found = List<(Int, Twin)>(), at = verb_at + 1
  while at < sentence.size {
    // "Lost at skipping" goes on.
    if ends_event(sentence, at, verb_at) and key_at(sentence, at - 1) != "at" { break }
    is_awaited = found.is_empty() or key_at(sentence, at - 1) is "and" | "or" | ","
    if is_awaited and key_at(sentence, at) == "to" and is_before_winner(sentence, at) {
      found.push((at, Twin { text: "against", way: :opposites }))
    }

    at = phrases.phrase_at(sentence, at, :object)?.end else (at + 1)
  }

  found
}

// It isn't in "the race to the gate" or "two goals to one", but is in "the team she lost to hid".
fn is_before_winner(sentence: [Token], at: Int) -> Bool {
  if objects.is_stranded(sentence, at) { return true }
  found = phrases.phrase_at(sentence, at + 1, :object) else {
    is_score = class(key_at(sentence, at + 1)) is :number and key_at(sentence, at + 2) != "of"
    return not is_score and points_the_way(sentence, at)
  }

  noun = key_at(sentence, found.end - 1)
  is_finish = key_at(sentence, at - 1) is "race" | "races"
    and found.traits.kind is :thing | :time
    and (nouns.is_known(noun) or nouns.is_place(noun) or noun is "finish" | "line" | "corner")
  not is_finish and is_before_noun(sentence, at)
}

// Whether this is a verb whose opposite can't be used the same way. Nobody "takes Tom a hug" or
// "gives me to school", though they may buy or sell Tom a lolly.
pub fn cannot_turn(sentence: [Token], at: Int) -> Bool {
  match verbs.base_of(key_at(sentence, at)) {
    some("give") => has_two_objects(sentence, at) or may_be_gift(sentence, at)
    some("throw") => has_two_objects(sentence, at)
    some("take") => taking.says_where_to(sentence, at)
    else => false
  }
}

// Whether this "to" points the way, or leads to a noun that's harder to be sure of.
pub fn is_before_noun(sentence: [Token], at: Int) -> Bool {
  if points_the_way(sentence, at) { return true }
  if is_in_set_phrase(sentence, at) { return false }
  next = key_at(sentence, at + 1)

  // "To work", "to swimming" and "to dance class" are places.
  if sentence.get(at + 1)?.usage is some(:verb(form)) {
    return form is :ing
      or (next == "work" and key_at(sentence, at + 2) != "on")
      or key_at(sentence, at + 2) is "class" | "club" | "lessons" | "practice"
  }

  // So are "to hospital" and "to the end", but "to annoy him" has a verb.
  found = phrases.phrase_at(sentence, at + 1, :object) else return false
  if found.traits.kind is :time {
    next == "the"
  } else {
    not objects.starts_at(sentence, found.end)
  }
}

// "Gave Tom a ticket to the zoo" has said already where the ticket goes, and so has "was given".
fn has_two_objects(sentence: [Token], verb_at: Int) -> Bool {
  is_gift = verbs.base_of(key_at(sentence, verb_at)) == "give"
  if objects.is_passive(sentence, verb_at) {
    return is_handed_over(sentence, verb_at + 1, is_gift)
      or objects.in_front(sentence, verb_at) is not none
  }

  first = phrases.phrase_at(sentence, verb_at + 1, :object) else return false
  if first.traits.kind is :time or may_be_one_noun(sentence, first) { return false }

  if first.mentions.any(is_two_people) { return true }

  // "Gave the swing a push" has two, but "threw the ball Tom made" has one.
  if first.traits.kind is :thing {
    return not links.starts_clause(sentence, first.end)
      and is_handed_over(sentence, first.end, is_gift)
  }

  // "Threw the teddy Tom made" has one too.
  is_described = phrases.is_name(sentence, first.end) and links.starts_clause(sentence, first.end)
  if not is_described and is_handed_over(sentence, first.end, is_gift) { return true }

  // The first object may go on, as "the girl in the red hat" does.
  end = phrases.phrase_at(sentence, verb_at + 1, :subject)?.end else first.end
  (end > first.end and is_handed_over(sentence, end, is_gift))
    or objects.in_front(sentence, verb_at) is not none
}

// "Threw Tom Zoe's kite" is read as if Tom Zoe were one owner.
fn is_two_people(mention: Mention) -> Bool {
  mention.joint is :owns
    and mention.words.size == 2
    and mention.words.all(word => nouns.is_first_name(word.text.lower_ascii()))
}

// "The baby doll" and "her skipping rope" may be one thing or two.
fn may_be_one_noun(sentence: [Token], first: Found) -> Bool {
  phrases.is_open(sentence, first.end)
    and (phrases.is_open(sentence, first.end - 1) or key_at(sentence, first.end - 1) == "her")
    and not first.traits.is_plural
}

// These need no "a", as the hat of "gave her a hat" does.
const uncounted = set("cake food water juice milk tea ice cream lunch dinner breakfast sand mud")

// "Gave the dog food" and "gave her cake" have two objects, unless they go on to say where it goes.
fn may_be_gift(sentence: [Token], verb_at: Int) -> Bool {
  first = phrases.phrase_at(sentence, verb_at + 1, :object) else return false
  is_divisible = key_at(sentence, verb_at + 1) == "her" and first.mentions[0].joint is :owns
    or (first.traits.kind is :person | :animal and may_be_one_noun(sentence, first))
  end = if may_be_one_noun(sentence, first) { first.end + 1 } else { first.end }
  noun = key_at(sentence, end - 1)
  is_divisible
    and (nouns.is_plural(noun) or not nouns.is_known(noun) or uncounted.has(noun))
    and key_at(sentence, end) is not "away" | "back" | "up" | "out"
    and prepositions_of(sentence, verb_at).is_empty()
}

// These say how a thing is thrown, or how far, as "the highest" and "a little" do.
const throws = set("""
  overarm underarm overboard distance furthest farthest hardest mile miles metre metres meter
  meters yard yards foot feet inch inches
  """)

// Whether the thing that's handed over starts here, or after a word such as "back".
pub fn is_handed_over(sentence: [Token], from: Int, is_gift: Bool) -> Bool {
  var at = from
  if (key_at(sentence, at), key_at(sentence, at + 1)) == ("next", "door") { at += 2 }
  while key_at(sentence, at) is "back" | "all" | "both" { at += 1 }
  found = phrases.phrase_at(sentence, at, :object) else return objects.starts_at(sentence, at)
  form = found.mentions[0].form
  noun = key_at(sentence, found.end - 1)
  is_manner = not is_gift and (throws.has(noun) or class(noun) is :quality)
  if form is :reflexive or is_manner { return false }

  // Tom can be given five minutes, but not three times or every day.
  is_while = found.traits.kind is :time and form.is_indefinite() and noun is not "times" | "day"
  objects.starts_at(sentence, at) or (is_gift and is_while)
}

pub fn ends_event(sentence: [Token], at: Int, verb_at: Int) -> Bool {
  key = key_at(sentence, at)
  match sentence[at].usage {
    :verb(:ing) => at > verb_at + 1  // "Sold skipping ropes" goes on.
    :verb(_) | :helper => true
    else => key is "" | "." | "!" | "?" | ";" | ":"
      or ((key == "," or links.is_conjunction(key)) and links.starts_clause(sentence, at + 1))
  }
}

// As in "next to Tom" and "on the way to school".
pub fn is_in_set_phrase(sentence: [Token], at: Int) -> Bool {
  before = key_at(sentence, at - 1)
  before is "next" | "close" | "near" | "far" | "apart" | "thanks" | "due"
    or (before == "way" and key_at(sentence, at - 3) == "on")
}

// It doesn't in "next to Tom", "to hit the wall" or "at playtime".
fn points_the_way(sentence: [Token], at: Int) -> Bool {
  key = key_at(sentence, at)
  next = key_at(sentence, at + 1)
  if is_in_set_phrase(sentence, at) or next == "and" or class(next) is :preposition { return false }
  if sentence.get(at + 1)?.usage is some(:verb(_) | :helper) { return false }
  found = phrases.phrase_at(sentence, at + 1, :object)
    else return key != "at" or key_at(sentence, at + 2) == "of"

  noun = key_at(sentence, found.end - 1)
  is_bare = phrases.is_open(sentence, at + 1) and not nouns.is_plural(noun)
  if found.traits.kind is :time { return key != "at" and key_at(sentence, found.end) == "of" }
  match key {
    "at" => not nouns.venues.has(noun)
      and noun != "o'clock"
      and (not is_bare or found.traits.kind is not :thing)

    // A word that we don't know may be a verb, as in "to distract the dog".
    "to" => not is_bare or nouns.is_known(next) or found.mentions[0].name is not none
    else => true
  }
}

fn is_before_creature(sentence: [Token], at: Int) -> Bool {
  phrases.phrase_at(sentence, at + 1, :object)?.traits.kind is some(:person | :animal | :anyone)
}
