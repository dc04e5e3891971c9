import ./game { Game }

// Each is named for its command. The model has its own.
pub type Swing = forwards | sideways | backwards

// Types the lines into a new game, and returns the story that it then shows, on one line.
pub fn story_after(lines: [Str]) -> Text {
  var session = Game.new()
  for line in lines { _ = session.reply(line) }
  shown(edit session).join(" ")
}

pub fn shown(edit session: Game) -> List<Text> {
  session.reply("story").filter(line => line.starts_with("  ")).map(line => copy line[4..])
}

// The lines that are shown after taking each of these swings once, from where the game was.
pub data World { swings: List<Swing>, lines: List<Text> }

pub fn World.is_reversed(self) -> Bool { @swings.has(:backwards) }

// The world that the game is in, and each of the other seven.
pub fn every_world(take session: Game) -> List<World> {
  var worlds: List<World> = [World { swings: [], lines: shown(edit session) }]
  var swings = List<Swing>()
  for swing in [Swing.forwards, :sideways, :forwards, :backwards, :forwards, :sideways, :forwards] {
    _ = session.reply(swing.name)
    if swings.has(swing) { swings.retain(each => each != swing) } else { swings.push(swing) }
    worlds.push(World { swings, lines: shown(edit session) })
  }

  worlds
}

pub fn replies_to(lines: [Text]) -> Text {
  var session = Game.new(), replies = List<Text>()
  for line in lines { replies += session.reply(line) }
  replies.join("\n")
}

pub fn forwards(story: Str) -> Text { story_after([story, "forwards"]) }
pub fn sideways(story: Str) -> Text { story_after([story, "sideways"]) }
pub fn backwards(story: Str) -> Text { story_after([story, "backwards"]) }

// It turns sideways like this whether it's swung, or written upside down and brought home.
pub fn expect_turn(typed: Str, turned: Str) {
  expect sideways(typed) == turned
  expect story_after(["sideways", typed, "home"]) == turned
}

// It makes no difference whether the lessons come first or last, or which world the story is
// written in.
pub fn expect_taught(lessons: [Str], typed: Str, turned: Str) {
  expect story_after(lessons + [typed, "sideways"]) == turned
  expect story_after([typed, "sideways"] + lessons) == turned
  expect story_after(["sideways", typed] + lessons + ["home"]) == turned
}

// Said aloud, it has to turn in the same way.
pub fn expect_lesson(lesson: Str, typed: Str, turned: Str) {
  expect_taught([lesson], typed, turned)
  expect_taught([lesson], "Mia said, \"{typed}\"", "Mia said, \"{turned}\"")
}
