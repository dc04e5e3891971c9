// Finds the pronouns that an erase has parted from their characters. It goes through the story as
// the reader would, knowing only what has been said so far.
import ./empty_it
import ./exclusions
import ./listener { Listener }
import ./scene { Role, Scene }
import ./story { Case, Character, Clause, Noun, Phrase, Piece, Sentence, Spot, Story, Who }
import ./teller
import ./vocabulary { Vocabulary }

// A pronoun of the sentence at this place, and the nouns that take its place.
pub data Stray { sentence: Int, pronoun: Noun, nouns: List<Noun> }

// It only looks at the sentences that were written in this world. The teller chooses the pronouns
// of the others.
pub fn find_strays(story: Story, taught: Vocabulary) -> List<Stray> {
  var hearer = Hearer { cast: story.cast, taught }, heard = List<Sentence>()
  for at, sentence in story.sentences {
    hearer.sentence = if sentence.turns.is_upright() { at } else { none }
    hearer.scene = Scene.after(heard, hearer.met)
    heard.push(hearer.hear_sentence(sentence))
  }

  take hearer.strays
}

// The scene, and each phrase that has been heard, go by places in `met`. The rest go by `cast`.
type Hearer {
  cast: [Character],
  taught: read Vocabulary,
  met: List<Character> = [],
  places: Map<Who, Who> = Map(),
  scene: Scene = Scene.after([], []),
  listener: Listener = Listener.new(),
  sentence: Int? = none,      // the one that's being heard, if it was written in this world
  receivers: List<Who> = [],  // those who are named, for the doer that's being heard
  strays: List<Stray> = [],
}

fn Hearer.hear_sentence(edit self, sentence: Sentence) -> Sentence {
  @listener.begin_sentence()
  @scene.begin_event()
  setting = @hear_clause(sentence.setting, is_doer_omitted: false)
  var clauses = List<Clause>()
  for at, clause in sentence.clauses {
    if at > 0 { @scene.begin_event() }
    @receivers = exclusions.named_receivers(sentence, at, @cast)
    clauses.push(@hear_clause(clause, at > 0 and sentence.links[at - 1].omits_doer))
    @listener.end_clause()
  }

  Sentence { typed: "", setting, clauses, links: sentence.links, turns: sentence.turns }
}

fn Hearer.hear_clause(edit self, clause: Clause, is_doer_omitted: Bool) -> Clause {
  var heard = Clause { pieces: [] }
  for piece in clause.pieces {
    if piece is :doer and clause.doer is some(doer) {
      phrase = @hear_phrase(doer, :doer, :subject)
      @scene.add_doer(phrase, @met, is_doer_omitted)
      @listener.hear_doer(doer.who)
      heard.doer = phrase
    } else if piece is :receiver and clause.receiver is some(receiver) {
      phrase = @hear_phrase(receiver, :receiver, :object)
      @scene.add(phrase)
      heard.receiver = phrase
    } else if piece is :bystander(bystander, case) {
      phrase = @hear_phrase(bystander, :bystander, case)
      @scene.add(phrase)
      heard.pieces.push(:bystander(phrase, case))
    } else if clause.repeated_by(piece) is some(who) {
      @learn_pronoun(who)
      @scene.add(Phrase.pronoun_for(@meet(who), :pronoun, is_shouted: false))
    }
  }

  heard
}

fn Hearer.hear_phrase(edit self, phrase: Phrase, role: Role, case: Case) -> Phrase {
  var heard = List<Noun>()
  for typed in phrase.nouns {
    if @sentence is some(sentence) and @is_stray(typed, heard, role) {
      nouns = teller.nouns_for(typed, case, @cast, @listener, @taught)
      for noun in nouns { heard.push(@hear_noun(noun)) }
      @strays.push(Stray { sentence, pronoun: typed, nouns })
    } else {
      heard.push(@hear_noun(typed))
    }
  }

  Phrase { who: @meet(phrase.who), nouns: heard }
}

fn Hearer.hear_noun(edit self, noun: Noun) -> Noun {
  who = @meet(noun.who)
  if noun.is_typed_pronoun() { @learn_pronoun(noun.who) }
  Noun { who, form: noun.form, words: noun.words.last_items(1), joint: noun.joint }
}

// Returns the character's place among those who have been met.
fn Hearer.meet(edit self, who: Who) -> Who {
  @listener.hear(who)
  if @places.get(who) is some(place) { return place }
  character = @cast[who]
  var known = empty_it.new_character(character.traits, @scene, @met)
    else Character { traits: character.traits, twin: character.twin }
  known.forget_pronoun()
  if character.owner is some(owner) { known.owner = @places.get(owner) }
  @places[who] = @met.size
  @met.push(known)
  @met.size - 1
}

fn Hearer.learn_pronoun(edit self, who: Who) {
  place = @meet(who)
  if @cast[who].pronoun() is some(pronoun) { @met[place].settle_pronoun(pronoun) }
}

// Whether it's a pronoun that would be taken for somebody else, or for nobody.
fn Hearer.is_stray(self, noun: Noun, before: [Noun], role: Role) -> Bool {
  spot = noun.spot else return false
  character = @cast[noun.who]
  pronoun = character.pronoun() else return false
  if not noun.is_typed_pronoun() or noun.form is :reflexive or not @can_spell(noun) { return false }
  meant = if noun.joint is :owns {
    @scene.owner_meaning(@met, pronoun, before, role)
  } else {
    receivers = if role is :doer { @receivers[..] } else { [] }
    ruled_out = exclusions.after_erase(spot, pronoun, noun.who, receivers)
    @scene.meaning(@met, pronoun, role, ruled_out.filter_map(who => @places.get(who)))
  }

  are_meant = [[noun.who], character.members].any(those => {
    not meant.is_empty()
      and those.size == meant.size
      and those.all(who => @places.get(who) is some(place) and meant.has(place))
  })

  not are_meant
}

// Nobody who is only ever "I" or "she" can be. And "our dog" isn't "Tom and my dog".
fn Hearer.can_spell(self, noun: Noun) -> Bool {
  character = @cast[noun.who]
  ([noun.who] + character.members).any(
    who => @cast[who].members.is_empty() and not @cast[who].is_nameless()
  ) and not (noun.joint is :owns and character.pronoun() is some(:we))
}
