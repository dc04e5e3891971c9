// Verbs in two parts, such as "woke up" and "picked the ball up".
import ./objects
import ./phrases
import ./story { Twin }
import ./tokens { Token, key_at }
import ./usage
import ./verbs
import ./words { set }

pub data Particle {
  at: Int,
  twin: Twin?,
  verb_twin: Twin?,
  is_movable: Bool,  // "picked up Mia" has to become "picked her up"
}

const separable = set("""
  pick put take turn switch knock eat gobble tidy mess blow lift wake throw pull push cheer tie lock
  """)

// With these, "up" isn't a direction.
const completed_by_up = set("eat gobble blow dress hurry end tie lock clean make fill")

// "Woke up" has "fell asleep", but "woke Tom up" has nothing, and nor has a plane's "took off".
table has_opposite(base: Str, particle: Str, has_object: Bool) -> Bool {
  "wake" or "give"  | "up"           | true  => false
  "fall"            | "over"         | true  => false
  "pick" or "throw" | "up"           | false => false
  "put"             | "on" or "down" | false => false
  "take"            | "off"          | false => false
  _                 | _              | _     => true
}

// The particle of the verb at this place, which is in this form.
pub fn of_verb(sentence: [Token], verb_at: Int, form: verbs.Form) -> Particle? {
  base = try verbs.base_of(key_at(sentence, verb_at))
  var at = verb_at + 1
  if separable.has(base) and phrases.phrase_at(sentence, at, :object) is some(object) {
    at = object.end

    // In "put the hat on the table", it's a preposition.
    if phrases.phrase_at(sentence, at + 1, :object) is not none { return none }
  }

  key = key_at(sentence, at)
  if key_at(sentence, at + 1) == "of" { return none }
  is_movable = separable.has(base) and at == verb_at + 1
  has_object = at > verb_at + 1
    or is_object_at(sentence, at + 1)
    or (form is :participle and objects.follows_form_of_be(sentence, verb_at))
  if not has_opposite(base, key, has_object) {
    return Particle { at, twin: none, verb_twin: none, is_movable }
  }

  // If the verb can't turn, as in "took me off to bed", the two don't turn as a whole.
  if not sentence[verb_at].is_in_idiom
      and verbs.phrasal_twins(base, key, form) is some((verb_twin, twin)) {
    // "Went in the house" becomes "came out of the house".
    text = if has_object and twin.text == "out" { "out of" } else { twin.text }
    return Particle { at, twin: Twin { ..twin, text }, verb_twin, is_movable }
  }

  is_completing = (key == "up" and completed_by_up.has(base)) or (base, key) == ("knock", "over")
  if not is_completing and key is not "up" | "down" | "away" { return none }
  twin = if is_completing { none } else { usage.twin(sentence[at]) }
  Particle { at, twin, verb_twin: verbs.as_taught(base, form, verbs.twin(base, form)), is_movable }
}

// "The box" is one, and so is "those" by itself, but "this week" isn't.
fn is_object_at(sentence: [Token], at: Int) -> Bool {
  if phrases.phrase_at(sentence, at, :object) is some(found) {
    return found.traits.kind is not :time
  }

  words.class(key_at(sentence, at)) is :determiner | :number
}
