// What someone who is hearing the story knows so far, and so which pronouns they'd understand.
import unicode
import ./scene
import ./story { Case, Character, Noun, Pronoun, Who }

pub type Listener {
  told: Map<Who, Set<Text>> = Map(),  // everyone they've met, with the words used of each
  last_sentence: Set<Who> = Set(),
  this_sentence: Set<Who> = Set(),
  pub readonly last_doer: Who? = none,
  pub readonly doer: Who? = none,  // of this clause, once it has been said
}

pub fn Listener.new() -> Listener { Listener {} }

pub fn Listener.begin_sentence(edit self) { @last_sentence = replace(edit @this_sentence, Set()) }

pub fn Listener.end_clause(edit self) { @last_doer = @doer.take() }

pub fn Listener.hear_doer(edit self, who: Who) { @doer = who }

pub fn Listener.hear(edit self, who: Who, words: [Text] = []) {
  @this_sentence.add(who)
  @told.get_or_insert(who, Set()).extend(words.map(word => unicode.lower(word)))
}

pub fn Listener.has_met(self, who: Who) -> Bool { @told.has(who) }

// Whether a pronoun could replace this noun without a word of the story being lost.
pub fn Listener.knows_all_of(self, noun: Noun) -> Bool {
  told = @told.get(noun.who) else return false
  noun.words.all(word => told.has(unicode.lower(word.text)))
}

// Whether the pronoun, here, could only be taken for this character.
pub fn Listener.would_understand(
  self,
  cast: [Character],
  who: Who,
  pronoun: Pronoun,
  case: Case,
) -> Bool {
  if not @last_sentence.has(who) and not @this_sentence.has(who) { return false }
  not @has_rival(who, case, other => could_be_taken_for(cast[other], pronoun))
}

// Whether it could be taken for someone that it couldn't before the swing of opposites, as when the
// "he" of "Mia hugged a boy. He laughed" has become "she".
pub fn Listener.would_now_mistake(
  self,
  cast: [Character],
  who: Who,
  pronoun: Pronoun,
  case: Case,
) -> Bool {
  before = as_twin(cast[who]).pronoun() else return false
  @has_rival(who, case, other => {
    (cast[who].twin is not none or cast[other].twin is not none)
      and could_be_taken_for(cast[other], pronoun)
      and not could_be_taken_for(as_twin(cast[other]), before)
  })
}

fn as_twin(character: Character) -> Character {
  Character { traits: character.twin else character.traits }
}

// Whether anyone else who was mentioned lately could stand here, and fits.
fn Listener.has_rival(self, who: Who, case: Case, fits: fn(Who) -> Bool) -> Bool {
  // A doer is taken to carry on, and to own what they act on.
  if who == if case is :subject { @last_doer } else { @doer } { return false }
  (@last_sentence.keys() + @this_sentence.keys()).any(other => {
    is_ruled_out = other == who or (case is :object and other == @doer)
    not is_ruled_out and fits(other)
  })
}

// An animal that the writer hasn't called "he" or "she" is only an "it" to the listener.
fn could_be_taken_for(character: Character, pronoun: Pronoun) -> Bool {
  scene.is_called(character, pronoun)
    or (character.traits.kind is :person
      and pronoun is :he | :she
      and character.traits.pronoun is none)
}
