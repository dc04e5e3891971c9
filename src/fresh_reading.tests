// For tests that read a story's lines afresh, to see whom each pronoun is taken for.
import ./story { Phrase, Story }
import ./trip { Trip }

// Two or more of each pronoun, so that there's always someone to be mistaken for. A story can only
// have one of the balls, since "the ball" may be mine.
pub table Actor | name: Str  | as_doer: Str | as_receiver: Str {
  mia           | "Mia"      | "she"        | "her"
  zoe           | "Zoe"      | "she"        | "her"
  tom           | "Tom"      | "he"         | "him"
  ben           | "Ben"      | "he"         | "him"
  dad           | "my dad"   | "he"         | "him"
  dog           | "the dog"  | "it"         | "it"
  the_ball      | "the ball" | "it"         | "it"
  my_ball       | "my ball"  | "it"         | "it"
  hens          | "the hens" | "they"       | "them"
  ducks         | "my ducks" | "they"       | "them"
}

pub fn trip_of(lines: [Text]) -> Trip {
  var trip = Trip.new()
  trip.write_line(lines.join(" "), move: 0)
  trip
}

// The doer and the receiver of each event, each named as an actor is.
pub fn who_did_what(story: Story) -> List<(Text, Text)> {
  story.sentences
    .flat_map(sentence => sentence.clauses)
    .map(clause => (name_of(story, clause.doer), name_of(story, clause.receiver)))
}

// The same, for someone who has only these lines to go on.
pub fn read_afresh(lines: [Text]) -> List<(Text, Text)> { who_did_what(trip_of(lines).story) }

fn name_of(story: Story, phrase: Phrase?) -> Text {
  character = story.cast[phrase?.who else panic("each event has a doer and a receiver")]
  if character.description.is_empty() { return character.name else "nobody" }
  article = if character.owner is none { "the" } else { "my" }
  "{article} {character.description.map(word => word.text).join(" ")}"
}
