fn Trip.jot(edit self, typed: Str) { add(edit @story, Sentence { typed, clauses: [] }) }

test "the way home turns back the latest swing first, and skips those already turned back" {
  var trip = Trip.new()
  for way in [Way.roles, Way.time, Way.opposites, Way.time] { trip.swing(way) }
  expect trip.swing_back() == :opposites
  expect trip.swing_back() == :roles
  expect trip.swing_back() is none
  expect trip.story.world.is_upright()
}

test "sentences added while time is reversed come home first, newest first" {
  var trip = Trip.new()
  trip.jot("a")
  trip.swing(:time)
  trip.jot("b")
  trip.jot("c")
  trip.swing(:roles)
  trip.swing(:time)
  trip.jot("d")
  _ = trip.swing_back()
  expect trip.story.sentences.map(sentence => sentence.typed) == ["c", "b", "a", "d"]
}
