// Whoever reads the story after an erase takes each pronoun for the character that it meant before.
import ./game { Game }
import ./helpers { every_world, shown }
import ./story { Phrase, Story }
import ./trip { Trip }

// Two or more of each pronoun, so that there's always someone to be mistaken for.
table Actor | name: Str  | as_doer: Str | as_receiver: Str {
  mia       | "Mia"      | "she"        | "her"
  zoe       | "Zoe"      | "she"        | "her"
  tom       | "Tom"      | "he"         | "him"
  ben       | "Ben"      | "he"         | "him"
  dad       | "my dad"   | "he"         | "him"
  dog       | "the dog"  | "it"         | "it"
  ball      | "my ball"  | "it"         | "it"
  hens      | "the hens" | "they"       | "them"
  ducks     | "my ducks" | "they"       | "them"
}

data Event { doer: Actor, receiver: Actor }
type Swing = forwards | sideways | backwards
type Step = write(Actor, Actor) | follow(is_doer: Bool, Actor) | swing(Swing) | erase(u8) | relearn
type ShortGame = List<Step> where it.size <= 24

fn name_of(story: Story, phrase: Phrase?) -> Text {
  character = story.cast[phrase?.who else panic("each event has a doer and a receiver")]
  noun = character.description.last() else return character.name else "nobody"
  "{if character.owner is none { "the" } else { "my" }} {noun.text}"
}

// Who did it to whom, for someone who has only these lines to go on.
fn read_afresh(lines: [Text]) -> List<(Text, Text)> {
  var trip = Trip.new()
  for line in lines { trip.write_line(line, move: 0) }
  trip.story.sentences
    .flat_map(sentence => sentence.clauses)
    .map(clause => (name_of(trip.story, clause.doer), name_of(trip.story, clause.receiver)))
}

fn names_in(events: [Event]) -> List<(Text, Text)> {
  events.map(event => (copy event.doer.name, copy event.receiver.name))
}

// The next event has the last one's doer or receiver in the same part, as a pronoun.
fn follow(last: Event, is_doer: Bool, other: Actor) -> (Event, Text) {
  if is_doer {
    (Event { doer: last.doer, receiver: other }, "{last.doer.as_doer} met {other.name}.")
  } else {
    (
      Event { doer: other, receiver: last.receiver },
      "{other.name} met {last.receiver.as_receiver}.",
    )
  }
}

test "erasing a sentence never changes who did what in the others" (steps: ShortGame) {
  var session = Game.new(), events = List<Event>()
  for step in [Step.write(:tom, :mia), :write(:ben, :dog), :follow(true, :zoe)] + steps {
    match step {
      :write(doer, receiver) => if doer != receiver {
        events.push(Event { doer, receiver })
        _ = session.reply("{doer.name} met {receiver.name}.")
      }
      :follow(is_doer, other) => if events.last() is some(last) {
        (event, line) = follow(last, is_doer, other)
        if event.doer == event.receiver { continue }
        events.push(event)
        _ = session.reply(line)
      }
      :swing(swing) => {
        if swing is :backwards { events.reverse() }
        if swing is :forwards {
          for edit event in events { swap(edit event.doer, edit event.receiver) }
        }

        _ = session.reply(swing.name)
      }
      :erase(pick) => if not events.is_empty() {
        at = Int(pick) % events.size
        events.remove(at)
        _ = session.reply("erase {at + 1}")
      }
      // A lesson plays the whole game again, erasures and all.
      :relearn => {
        before = shown(edit session)
        expect session.reply("keep verb zorble")[0] == "Learned." and shown(edit session) == before
      }
    }

    expect read_afresh(shown(edit session)) == names_in(events)
  }

  var worlds =
    every_world(session).map(lines => read_afresh(lines).map(((a, b)) => [a, b].sorted()))
  for world in worlds { expect world.sorted() == worlds[0].sorted() }
}

test "every pronoun stays if the story still says the same without the erased sentence" (
  more: List<(Bool, Bool, Actor, Actor)>,
  pick: u8,
) {
  var events: List<Event> = [Event { doer: :tom, receiver: :mia }]
  var lines: List<Text> = ["Tom met Mia."]
  for (is_pronoun, is_doer, one, other) in more.first_items(8) {
    (event, line) = if is_pronoun {
      follow(events[events.size - 1], is_doer, other)
    } else {
      (Event { doer: one, receiver: other }, "{one.name} met {other.name}.")
    }

    if event.doer == event.receiver { continue }
    events.push(event)
    lines.push(line)
  }

  var session = Game.new()
  at = Int(pick) % lines.size
  for line in lines + ["erase {at + 1}"] { _ = session.reply(line) }
  events.remove(at)
  lines.remove(at)
  expect (shown(edit session) == lines) == (read_afresh(lines) == names_in(events))
}
