import ./story { Phrase, Story, Way }
import ./teller
import ./trip { Trip }

// Two of each pronoun, so that there's always someone to be mistaken for.
table Actor | name: Str  | as_doer: Str | as_receiver: Str {
  mia       | "Mia"      | "she"        | "her"
  zoe       | "Zoe"      | "she"        | "her"
  tom       | "Tom"      | "he"         | "him"
  ben       | "Ben"      | "he"         | "him"
  dog       | "the dog"  | "it"         | "it"
  ball      | "the ball" | "it"         | "it"
}

data Event { doer: Actor, receiver: Actor, is_doer_pronoun: Bool, is_receiver_pronoun: Bool }

fn trip_of(lines: [Text]) -> Trip {
  var trip = Trip.new()
  trip.write_line(lines.join(" "), move: 0)
  trip
}

fn name_of(story: Story, phrase: Phrase?) -> Text {
  character = story.cast[phrase?.who else panic("each event has a doer and a receiver")]
  character.name else character.description.map(word => word.text).join(" ")
}

fn who_pushed_whom(story: Story) -> List<Text> {
  story.sentences
    .flat_map(sentence => sentence.clauses)
    .map(clause => "{name_of(story, clause.doer)} > {name_of(story, clause.receiver)}")
}

test "someone who reads the turned story afresh takes each pronoun for the right character" (
  events: List<Event>,
  ways: List<Way>,
) {
  var lines = List<Text>(), previous = List<Actor>()
  for event in events.filter(each => each.doer != each.receiver) {
    // A pronoun with nobody before it would be a character with no name.
    doer = if event.is_doer_pronoun and previous.has(event.doer) {
      event.doer.as_doer
    } else {
      event.doer.name
    }

    is_short =
      event.is_receiver_pronoun and previous.has(event.receiver) and doer == event.doer.name
    lines.push(
      "{doer} pushed {if is_short { event.receiver.as_receiver } else { event.receiver.name }}."
    )
    previous = if doer == event.doer.name and not is_short {
      [event.doer, event.receiver]
    } else {
      []
    }
  }

  var trip = trip_of(lines)
  for way in ways { trip.swing(way) }
  expect who_pushed_whom(trip_of(teller.tell(trip.story, trip.taught)).story)
    == who_pushed_whom(trip.story)
}
