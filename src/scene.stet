// Works out who a writer's pronoun stands for, from who has been mentioned lately.
import ./empty_it
import ./story { Character, Noun, Phrase, Pronoun, Sentence, Who }

// The recent events, with the latest last.
pub type Scene {
  events: List<Event> = [],
  pub readonly doer: Who? = none,  // of this event
  last_owner: Who? = none,         // of the latest doer, in this event or an earlier one
}

data Event { doers: List<Part> = [], others: List<Part> = [] }
data Part { who: Who, is_owner: Bool }

// Everyone in the phrase, with the one that it's about first.
fn parts_in(phrase: Phrase) -> List<Part> {
  [Part { who: phrase.who, is_owner: false }] + phrase.nouns.map(part_of)
}

fn part_of(noun: Noun) -> Part { Part { who: noun.who, is_owner: noun.joint is :owns } }

// The part that a pronoun plays in its event.
pub type Role = doer | receiver | bystander | owner

// A pronoun looks back over this many sentences before it tries the rest of the cast.
const sentences_remembered = 2

pub fn Scene.after(sentences: [Sentence], cast: [Character]) -> Scene {
  var scene = Scene {}, last_doer: Who? = none
  for sentence in sentences.last_items(sentences_remembered) {
    scene.begin_event()
    for phrase in sentence.setting.objects() { scene.add(phrase) }
    for at, clause in sentence.clauses {
      if at > 0 { scene.begin_event() }
      if clause.doer is some(doer) {
        is_again = doer.who == last_doer and doer.is_pronoun()
        scene.add_doer(
          doer,
          cast,
          is_omitted: is_again and sentence.links.get(at - 1)?.omits_doer == true,
        )

        // A swing may have spelled it out, with its owner.
        may_be_named = doer.is_pronoun() and not is_again and not sentence.is_in_place()
        if may_be_named { scene.note_owner(cast[doer.who], cast[doer.who].owner) }

        last_doer = doer.who
      }

      for phrase in clause.objects() { scene.add(phrase) }
    }
  }

  scene
}

pub fn Scene.begin_event(edit self) {
  @events.push(Event {})
  @doer = none
}

pub fn Scene.add(edit self, phrase: Phrase) {
  edit event = @events.last() else panic("an event has begun")
  event.others += parts_in(phrase)
}

// The "it" of "At the park Mia lost it" isn't the park, so what came before the doer counts least.
pub fn Scene.add_doer(edit self, phrase: Phrase, cast: [Character], is_omitted: Bool) {
  setting = @events.pop() else panic("an event has begun")
  if not setting.others.is_empty() { @events.insert(0, setting) }
  @events.push(Event { doers: parts_in(phrase) })
  @doer = phrase.who
  if not is_omitted { @note_owner(cast[phrase.who], phrase.owner()) }
}

fn Scene.note_owner(edit self, doer: Character, owner: Who?) {
  if empty_it.counts_as_doer(doer.traits) { @last_owner = owner }
}

// Those who have been mentioned in this event, apart from its doer.
fn Scene.others(self) -> [Part] { (@events.last() else panic("an event has begun")).others }

// Those whom a pronoun could mean, with the likeliest first. Characters tend to keep their parts,
// so after "Mia pushed Zoe", "she" is Mia and "her" is Zoe. And "Mia pushed her" doesn't mean Mia.
fn Scene.candidates(self, cast: [Character], pronoun: Pronoun, role: Role) -> List<Part> {
  events = if role is :doer { @events[..@events.size - 1] } else { @events[..] }
  var parts = List<Part>(), last_resorts = List<Part>()
  for event in reverse events {
    if role is :doer | :owner {
      passed = add_run(edit parts, event.doers + event.others, cast, pronoun)
      parts += passed
    } else {
      last_resorts += add_run(edit parts, event.others, cast, pronoun)
      last_resorts += add_run(edit parts, event.doers, cast, pronoun)
    }
  }

  (parts + last_resorts).filter(part => role is :owner or part.who != @doer)
}

// Adds the run, as far as any empty "it" that the pronoun passes over. Returns whom it goes on to.
fn add_run(edit parts: List<Part>, run: [Part], cast: [Character], pronoun: Pronoun) -> List<Part> {
  for part in run {
    if empty_it.is_passed_over(cast[part.who].traits, pronoun) {
      who = cast[part.who].passes_to else return []
      return [Part { who, is_owner: false }]
    }

    parts.push(part)
  }

  []
}

// Like `meaning`, for the "her" of "her dog". These are the nouns of its phrase that come before
// it.
pub fn Scene.owner_meaning(
  self,
  cast: [Character],
  pronoun: Pronoun,
  before: [Noun],
  role: Role,
) -> List<Who> {
  // The "her" of "Mia and her dog" looks inside its own phrase first.
  var near = before.map(part_of)
  if role is not :doer {
    return @likeliest(cast, pronoun, near, :owner, [], is_owner: true)
  }

  // The hat is taken for the doer of "The boy who lost his hat cried", but "his" has to turn.
  near += @others().filter(other => cast[other.who].twin is not none)

  // After "Mia's mum ran", "her dad" is Mia's.
  if before.is_empty()
      and pronoun is :he | :she
      and not near.any(part => is_called(cast[part.who], pronoun))
      and @last_owner is some(owner)
      and fits(cast[owner], pronoun) {
    return [owner]
  }

  @likeliest(cast, pronoun, near, role, [], is_owner: true)
}

// One character, or the two who make up "they". It's empty if nobody fits.
pub fn Scene.meaning(
  self,
  cast: [Character],
  pronoun: Pronoun,
  role: Role,
  ruled_out: [Who] = [],
) -> List<Who> {
  claim every who in result { not ruled_out.has(who) }

  @likeliest(cast, pronoun, [], role, ruled_out, is_owner: false)
}

fn Scene.likeliest(
  self,
  cast: [Character],
  pronoun: Pronoun,
  near: [Part],
  role: Role,
  ruled_out: [Who],
  is_owner: Bool,
) -> List<Who> {
  claim every who in result { not ruled_out.has(who) }

  parts = (near + @candidates(cast, pronoun, role)).filter(part => not ruled_out.has(part.who))

  // Somebody who was only an owner isn't one of "they".
  candidates = parts.filter(part => pronoun is not :they or not part.is_owner).map(part => part.who)
  called = parts.filter(part => is_called(cast[part.who], pronoun))
  player = called.first_where(part => is_owner or pronoun is not :they or not part.is_owner)?.who

  // In "Mia gave Tom some sweets. They ran", it's the children who run.
  is_unlikely = role is :doer
    and player is some(who)
    and cast[who].traits.kind is :thing
    and not @events.any(event => event.doers.any(part => part.who == who))
  if pronoun is :they and (player is none or is_unlikely) {
    living = Set.of(candidates.filter(who => cast[who].is_one_creature())).keys()
    if living.size >= 2 { return living[..2] }
  }

  // With nobody else to be "they", the boys are in "The boys' ball popped. They cried".
  likeliest = player else called.first()?.who
  if likeliest is some(who) { return [who] }
  if pronoun is :he | :she | :they {
    person = candidates.first_where(
      who => could_be_called(cast[who], pronoun) and cast[who].traits.kind is :person
    )
    if person is some(who) { return [who] }
  }

  // With nobody else about, "Mia took Tom with her" does mean Mia.
  if role is :bystander
      and @doer is some(doer)
      and is_called(cast[doer], pronoun)
      and not ruled_out.has(doer) {
    return [doer]
  }

  // Someone from earlier in the story comes before an animal that may only be an "it".
  if pronoun is not :it {
    for who, character in reverse cast {
      if is_called(character, pronoun)
          and not ruled_out.has(who)
          and (role is not :receiver or who != @doer or pronoun is :i | :you | :we) {
        return [who]
      }
    }
  }

  if candidates.first_where(who => could_be_called(cast[who], pronoun)) is some(who) {
    [who]
  } else {
    []
  }
}

// "Himself" is the doer, unless it only fits someone after the verb: "Mia told Tom to wash
// himself".
pub fn Scene.reflexive_meaning(self, cast: [Character], pronoun: Pronoun) -> Who? {
  doer = try @doer
  event = @events.last() else panic("an event has begun")
  fitting =
    ([doer] + event.others.map(part => part.who)).first_where(who => fits(cast[who], pronoun))
  if empty_it.counts_as_doer(cast[doer].traits) { fitting else doer } else { fitting }
}

pub fn fits(character: Character, pronoun: Pronoun) -> Bool {
  is_called(character, pronoun) or could_be_called(character, pronoun)
}

// Whether this is known to be the character's pronoun.
pub fn is_called(character: Character, pronoun: Pronoun) -> Bool {
  character.pronoun() == pronoun
    and character.traits.kind is not :time
    and empty_it.can_be_meant(character.traits)
}

// Whether the writer could be about to tell us that this is a character's pronoun.
fn could_be_called(character: Character, pronoun: Pronoun) -> Bool {
  character.traits.pronoun is none and match character.traits.kind {
    :person => pronoun is :he | :she | :they
    :animal => pronoun is :he | :she
    :thing | :anyone | :time | :empty => false
  }
}
