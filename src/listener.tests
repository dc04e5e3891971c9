import ./fresh_reading { read_afresh, trip_of, who_did_what }
import ./story { Way }
import ./teller

// Just two of each pronoun, so that they often meet.
type Actor = fresh_reading.Actor where it is :mia | :zoe | :tom | :ben | :dog | :the_ball

data Event { doer: Actor, receiver: Actor, is_doer_pronoun: Bool, is_receiver_pronoun: Bool }

test "someone who reads the turned story afresh takes each pronoun for the right character" (
  events: List<Event>,
  ways: List<Way>,
) {
  var lines = List<Text>(), previous = List<Actor>()
  for event in events.filter(each => each.doer != each.receiver) {
    // A pronoun with nobody before it would be a character with no name.
    doer = if event.is_doer_pronoun and previous.has(event.doer) {
      event.doer.as_doer
    } else {
      event.doer.name
    }

    is_short =
      event.is_receiver_pronoun and previous.has(event.receiver) and doer == event.doer.name
    lines.push(
      "{doer} pushed {if is_short { event.receiver.as_receiver } else { event.receiver.name }}."
    )
    previous = if doer == event.doer.name and not is_short {
      [event.doer, event.receiver]
    } else {
      []
    }
  }

  var trip = trip_of(lines)
  for way in ways { trip.swing(way) }
  expect read_afresh(teller.tell(trip.story, trip.taught)) == who_did_what(trip.story)
}
