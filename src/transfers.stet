// Verbs that move a thing between two people, and the "to" or "from" that has to turn with them.
import ./links
import ./nouns
import ./phrases
import ./story { Twin }
import ./tokens { Token, key_at }
import ./verbs
import ./words { class, set }

table opposite(base: Str, preposition: Str) -> Str? {
  "throw" or "give" or "sell" | "to"   => "from"
  "throw"                     | "at"   => "from"
  "catch" or "take" or "buy"  | "from" => "to"
  _                           | _      => none
}

// The place and the twin of each preposition that says where this verb's thing goes or comes from.
pub fn prepositions_of(sentence: [Token], verb_at: Int) -> List<(Int, Twin)> {
  base = verbs.base_of(key_at(sentence, verb_at)) else return []
  is_sending = opposite(base, "to") is not none
  if not is_sending and opposite(base, "from") is none { return [] }
  if is_sending and has_two_objects(sentence, verb_at) { return [] }

  // "A cake to Tom and a lolly to Zoe" has one on each side of its "and".
  var found = List<(Int, Twin)>(), part_start = verb_at
  start = phrases.phrase_at(sentence, verb_at + 1, :object)?.end else (verb_at + 1)
  for at in start..sentence.size {
    if ends_event(sentence, at, verb_at) { break }
    key = key_at(sentence, at)
    if key is "and" | "or" | "," { part_start = at }
    text = opposite(base, key) else continue
    if not points_the_way(sentence, at) { continue }
    if found.last() is some((earlier, _)) {
      if earlier > part_start {
        // In "the key to the shed to Tom", it's the one before Tom.
        if is_before_creature(sentence, earlier) or not is_before_creature(sentence, at) {
          continue
        }

        _ = found.pop()
      } else if key_at(sentence, earlier) != key
          and not links.is_conjunction(key_at(sentence, at - 1)) {
        continue
      }
    }

    found.push((at, Twin { text, way: :opposites }))
  }

  found
}

// "Gave Tom a ticket to the zoo" has said already where the ticket goes, and so has "was given".
fn has_two_objects(sentence: [Token], verb_at: Int) -> Bool {
  first = phrases.phrase_at(sentence, verb_at + 1, :object) else return false
  if first.traits.kind is :time { return false }
  is_passive =
    sentence[verb_at].usage is :verb(:participle) and verbs.is_be(key_at(sentence, verb_at - 1))
  if is_passive { return true }
  second = phrases.phrase_at(sentence, first.end, :object) else return false

  // "The baby doll" is more likely one thing than two.
  is_one_thing = phrases.is_open(sentence, first.end) and phrases.is_open(sentence, first.end - 1)
  first.traits.kind is not :thing and second.traits.kind is not :time and not is_one_thing
}

fn ends_event(sentence: [Token], at: Int, verb_at: Int) -> Bool {
  key = key_at(sentence, at)
  match sentence[at].usage {
    :verb(:ing) => at > verb_at + 1  // "Sold skipping ropes" goes on.
    :verb(_) | :helper => true
    else => key is "" | "." | "!" | "?" | ";" | ":"
      or ((key == "," or links.is_conjunction(key)) and links.starts_clause(sentence, at + 1))
  }
}

// Whoever throws a ball at one of these is more likely there than aiming at it.
const places = set("""
  park playground school nursery home house garden beach seaside pool farm zoo fair party picnic shop
  """)

// It doesn't in "next to Tom", "to hit the wall" or "at playtime".
fn points_the_way(sentence: [Token], at: Int) -> Bool {
  key = key_at(sentence, at)
  before = key_at(sentence, at - 1)
  next = key_at(sentence, at + 1)
  is_idiom = before is "next" | "close" | "near" | "far" | "apart" | "thanks"
    or (before == "way" and key_at(sentence, at - 3) == "on")
  if is_idiom or next == "and" or class(next) is :preposition { return false }
  if sentence.get(at + 1)?.usage is some(:verb(_) | :helper) { return false }
  found = phrases.phrase_at(sentence, at + 1, :object)
    else return key != "at" or key_at(sentence, at + 2) == "of"

  noun = key_at(sentence, found.end - 1)
  is_bare = phrases.is_open(sentence, at + 1) and not nouns.is_plural(noun)
  if found.traits.kind is :time { return key != "at" and key_at(sentence, found.end) == "of" }
  match key {
    "at" => not places.has(noun)
      and noun != "o'clock"
      and (not is_bare or found.traits.kind is not :thing)

    // A word that we don't know may be a verb, as in "to distract the dog".
    "to" => not is_bare or nouns.is_known(next) or found.mentions[0].name is not none
    else => true
  }
}

fn is_before_creature(sentence: [Token], at: Int) -> Bool {
  phrases.phrase_at(sentence, at + 1, :object)?.traits.kind is some(:person | :animal | :anyone)
}
