import ./game { Game }

// Types the lines into a new game, and returns the story that it then shows, on one line.
pub fn story_after(lines: [Str]) -> Text {
  var session = Game.new()
  for line in lines { _ = session.reply(line) }
  shown(edit session).join(" ")
}

pub fn shown(edit session: Game) -> List<Text> {
  session.reply("story").filter(line => line.starts_with("  ")).map(line => copy line[4..])
}

// What's shown here, and then in each of the other seven worlds.
pub fn every_world(take session: Game) -> List<List<Text>> {
  var worlds = [shown(edit session)].map(lines => copy lines)
  for swing in "forwards sideways forwards backwards forwards sideways forwards".words() {
    _ = session.reply(swing)
    worlds.push(shown(edit session))
  }

  worlds
}

pub fn replies_to(lines: [Text]) -> Text {
  var session = Game.new(), replies = List<Text>()
  for line in lines { replies += session.reply(line) }
  replies.join("\n")
}

pub fn forwards(story: Str) -> Text { story_after([story, "forwards"]) }
pub fn sideways(story: Str) -> Text { story_after([story, "sideways"]) }
pub fn backwards(story: Str) -> Text { story_after([story, "backwards"]) }

// It makes no difference whether the lessons come first or last, or which world the story is
// written in.
pub fn expect_taught(lessons: [Str], typed: Str, turned: Str) {
  expect story_after(lessons + [typed, "sideways"]) == turned
  expect story_after([typed, "sideways"] + lessons) == turned
  expect story_after(["sideways", typed] + lessons + ["home"]) == turned
}

// Said aloud, it has to turn in the same way.
pub fn expect_lesson(lesson: Str, typed: Str, turned: Str) {
  expect_taught([lesson], typed, turned)
  expect_taught([lesson], "Mia said, \"{typed}\"", "Mia said, \"{turned}\"")
}
