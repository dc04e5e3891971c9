// Verbs in two parts, such as "woke up" and "picked the ball up".
import ./phrases
import ./story { Twin }
import ./tokens { Token, key_at }
import ./usage
import ./verbs
import ./words { set }

pub data Particle {
  at: Int,
  twin: Twin?,
  verb_twin: Twin?,
  is_movable: Bool,  // "picked up Mia" has to become "picked her up"
}

const separable = set("""
  pick put take turn switch knock eat gobble tidy mess blow lift wake throw pull push cheer tie lock
  """)

// With these, "up" isn't a direction.
const completed_by_up = set("eat gobble blow dress hurry end grow cheer tie lock clean make fill")

// The particle of the verb at this place, which is in this form.
pub fn of_verb(sentence: [Token], verb_at: Int, form: verbs.Form) -> Particle? {
  base = try verbs.base_of(key_at(sentence, verb_at))
  var at = verb_at + 1
  if separable.has(base) and phrases.phrase_at(sentence, at, :object) is some(object) {
    at = object.end

    // In "put the hat on the table", it's a preposition.
    if phrases.phrase_at(sentence, at + 1, :object) is not none { return none }
  }

  key = key_at(sentence, at)
  if key_at(sentence, at + 1) == "of" { return none }
  is_movable = separable.has(base) and at == verb_at + 1
  if verbs.phrasal_twins(base, key, form) is some((verb_twin, twin)) {
    return Particle { at, twin, verb_twin, is_movable }
  }

  is_completing = (key == "up" and completed_by_up.has(base)) or (base, key) == ("knock", "over")
  if not is_completing and key is not "up" | "down" | "away" { return none }
  twin = if is_completing { none } else { usage.twin(sentence[at]) }
  Particle { at, twin, verb_twin: verbs.twin(base, form), is_movable }
}
