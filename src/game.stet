// The conversation with the writer: a line comes in, and whole lines go out.
import ./commands { Command, Move }
import ./story { Way }
import ./teller
import ./tokens
import ./trip { Trip, afternoon }

pub type Game { trip: Trip, moves: List<Move> = [], pub readonly is_over: Bool = false }

pub fn Game.new() -> Game { Game { trip: Trip.new() } }

pub fn welcome() -> List<Text> {
  [
    "OVER THE TOP BAR",
    "They say that if you swing right over the bar, the world turns inside out.",
    "",
  ] + help()
}

fn help() -> List<Text> {
  [
    "Type a few simple sentences, like: A big dog chased Mia. She climbed up the slide.",
    "Then swing. You can add to the story wherever you are.",
    "  forwards    doers and receivers change places",
    "  sideways    things turn into their opposites",
    "  backwards   time runs the other way",
    "  home        swing all the way back, with everything you added",
    "You can also type story, undo, new, help or quit.",
    "",
  ]
}

pub fn Game.reply(edit self, bytes: [u8]) -> List<Text> {
  // Going home and leaving both end at the real afternoon, and going home ends by showing it.
  claim if command_in(bytes) is some(:move(:go_home) | :quit) {
    @trip.is_home() and @trip.story == afternoon(old @trip.story)
  }

  claim if command_in(bytes) is some(:move(:go_home)) { result.ends_with(page(@trip)) }

  command = command_in(bytes) else return [unreadable]
  match command {
    :move(move) => @make(move)
    :show => page(@trip)
    :undo => @undo()
    :help => help()
    :quit => @leave()
    :blank => []
    :which_way => ["Which way? You can swing forwards, sideways or backwards."]
    :unknown => [
      "I don't know that command. Type help, or end it with . or ! to add it to the story.",
    ]
  }
}

fn command_in(bytes: [u8]) -> Command? {
  line = try bytes.utf8()
  if line.char_list().any(c => c != '\t' and c.is_unsafe_to_print()) { return none }
  commands.parse(line)
}

const unreadable = "That line has a character that I can't read. Please type it again."

// The writer comes home first, so as not to miss what became of the story.
pub fn Game.leave(edit self) -> List<Text> {
  claim @is_over and @trip.is_home() and @trip.story == afternoon(old @trip.story)

  @is_over = true
  (if @trip.is_home() { [] } else { go_home(edit @trip) }) + ["You jump off the swing. Goodbye!"]
}

fn Game.make(edit self, move: Move) -> List<Text> {
  if move is :go_home and @trip.is_home() { return page(@trip) }
  @moves.push(move)
  match move {
    :write(line) => {
      write(edit @trip, line)
      count = @trip.story.sentences.size.with_noun("sentence", "sentences")
      if @trip.is_home() {
        ["(The story has {count}.)"]
      } else {
        ["(The story has {count}. Type home to see what you did to the real afternoon.)"]
      }
    }
    :swing(way) => {
      @trip.swing(way)
      [announce(@trip, way)] + page(@trip)
    }
    :go_home => go_home(edit @trip)
    :start_again => {
      @trip = Trip.new()
      ["A new afternoon begins. (Type undo if you want the old one back.)"]
    }
  }
}

fn write(edit trip: Trip, line: Str) {
  for typed in tokens.sentences(line) { trip.write(typed) }
}

// Swings back one way at a time, and shows each world on the way.
fn go_home(edit trip: Trip) -> List<Text> {
  claim trip.is_home() and trip.story == afternoon(old trip.story)
  claim if not (old trip).is_home() { result.ends_with(page(trip)) }

  var lines = List<Text>()
  while trip.swing_back() is some(way) {
    invariant afternoon(trip.story) == afternoon(old trip.story)
    invariant trip == old trip or lines.ends_with(page(trip))
    decreases trip.path.size

    lines += [announce(trip, way)] + page(trip)
  }

  lines
}

// Playing the earlier moves again also takes back whatever the last one said about the characters.
fn Game.undo(edit self) -> List<Text> {
  if @moves.pop() is none { return ["There's nothing to undo."] }
  @trip = Trip.new()
  for move in @moves {
    match move {
      :write(line) => write(edit @trip, line)
      :swing(way) => @trip.swing(way)
      :go_home => while @trip.swing_back() is not none {}
      :start_again => @trip = Trip.new()
    }
  }

  ["Undone."] + page(@trip)
}

fn announce(trip: Trip, way: Way) -> Text {
  is_turned = trip.story.world.has(way)
  "{if is_turned { "Over" } else { "Back over" }} the bar, {commands.direction(way)}! "
    + effect(way, is_turned)
}

table effect(way: Way, is_turned: Bool) -> Str {
  :roles     | true  => "Doers and receivers change places."
  :roles     | false => "Doers and receivers change back."
  :opposites | true  => "Things turn into their opposites."
  :opposites | false => "The opposites turn back."
  :time      | true  => "Time runs the other way."
  :time      | false => "Time runs the right way again."
}

// The story as it is now, a sentence to a line. At home, a star marks what came from elsewhere.
fn page(trip: Trip) -> List<Text> {
  sentences = trip.story.sentences
  if sentences.is_empty() {
    return ["There's no story yet. Type a sentence to begin one.", ""]
  }

  is_home = trip.is_home()
  ways = trip.path.map(way => commands.direction(way)).join(", ")
  var lines: List<Text> = [if is_home { "The real afternoon:" } else { "Inside out ({ways}):" }]
  for at, line in teller.tell(trip.story) {
    margin = if is_home and not sentences[at].turns.is_upright() { "  * " } else { "    " }
    lines.push(margin + line)
  }

  if is_home and sentences.any(sentence => not sentence.turns.is_upright()) {
    lines.push("(* came back with you from over the bar)")
  }

  lines + [""]
}
