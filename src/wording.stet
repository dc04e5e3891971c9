// What the game says to the writer: its help, its pages and its short replies.
import ./commands
import ./lessons { Lesson }
import ./story { Story, Turns, Way }
import ./teller
import ./trip { Trip }
import ./vocabulary { Vocabulary }

pub fn welcome() -> List<Text> {
  [
    "OVER THE TOP BAR",
    "They say that if you swing right over the bar, the world turns inside out.",
    "",
  ] + help()
}

pub fn help() -> List<Text> {
  [
    "Type a few simple sentences, like: A big dog chased Mia. She climbed up the slide.",
    "Then swing. You can add to the story wherever you are.",
    "  forwards    doers and receivers change places",
    "  sideways    things turn into their opposites",
    "  backwards   time runs the other way",
    "  home        swing all the way back, with everything you added",
    "Teach me your own opposites, for a noun, verb, adjective or adverb.",
    "  teach noun cat dog   each turns into the other",
    "  keep verb take       it stays as it is",
    "  forget noun cat      back to what I knew before",
    "Type erase 2 to rub out the second sentence.",
    "You can also type story, lessons, undo, new, help or quit.",
    "",
  ]
}

pub const unreadable = "That line has a character that I can't read. Please type it again."
pub const which_way = "Which way? You can swing forwards, sideways or backwards."

pub const unknown_command =
  "I don't know that command. Type help, or end it with . or ! to add it to the story."

pub const cannot_learn = "I can't learn that. Try plain words, like run, cat or big."
pub const learned = "Learned."
pub const no_lesson = "I have no lesson for that word."
pub const forgotten = "Forgotten."
pub const no_sentence = "There's no sentence with that number."
pub const new_afternoon = "A new afternoon begins. (Type undo if you want the old one back.)"
pub const nothing_to_undo = "There's nothing to undo."
pub const undone = "Undone."
pub const goodbye = "You jump off the swing. Goodbye!"

pub fn erased(sentence: Str) -> Text { "Erased: {sentence}" }

pub fn sentence_count(trip: Trip) -> Text {
  count = trip.story.sentences.size.with_noun("sentence", "sentences")
  if trip.is_home() {
    "(The story has {count}.)"
  } else {
    "(The story has {count}. Type home to see what you did to the real afternoon.)"
  }
}

pub fn announce(trip: Trip, way: Way) -> Text {
  is_turned = trip.story.world.has(way)
  "{if is_turned { "Over" } else { "Back over" }} the bar, {commands.direction(way)}! "
    + effect(way, is_turned)
}

table effect(way: Way, is_turned: Bool) -> Str {
  :roles     | true  => "Doers and receivers change places."
  :roles     | false => "Doers and receivers change back."
  :opposites | true  => "Things turn into their opposites."
  :opposites | false => "The opposites turn back."
  :time      | true  => "Time runs the other way."
  :time      | false => "Time runs the right way again."
}

pub fn lesson_list(taught: [Lesson]) -> List<Text> {
  if taught.is_empty() { return ["There are no lessons yet."] }
  ["Your lessons:"] + taught.map(lesson => "    " + lesson.command()) + [""]
}

pub fn page(trip: Trip) -> List<Text> {
  claim result.size > 0 and result[1..] == listing(trip.story, trip.taught)

  [heading(trip)] + listing(trip.story, trip.taught)
}

fn heading(trip: Trip) -> Text {
  if trip.story.sentences.is_empty() {
    return "There's no story yet. Type a sentence to begin one."
  }

  if trip.is_home() { return "The real afternoon:" }
  "Inside out ({trip.path.map(way => commands.direction(way)).join(", ")}):"
}

// The story, a sentence to a line. At home, a star marks what came from elsewhere.
fn listing(story: Story, taught: Vocabulary) -> List<Text> {
  // Each sentence has its line, and after them there's only the star's note and a blank line.
  claim result.size >= story.sentences.size
  claim every at, line in teller.tell(story, taught) {
    result[at]
      == (if story.world == Turns {} and story.sentences[at].turns != Turns {} {
        "  * "
      } else {
        "    "
      }) + line
  }

  claim every line in result[story.sentences.size..] { line == star_note or line == "" }

  claim every at, sentence in story.sentences {
    if teller.is_undisturbed(story, at) { result[at] == "    " + sentence.typed }
  }

  is_home = story.world.is_upright()
  var lines = List<Text>()
  for at, line in teller.tell(story, taught) {
    margin = if is_home and not story.sentences[at].turns.is_upright() { "  * " } else { "    " }
    lines.push(margin + line)
  }

  if is_home and story.sentences.any(sentence => not sentence.turns.is_upright()) {
    lines.push(star_note)
  }

  lines + [""]
}

const star_note = "(* came back with you from over the bar)"
