test "each name of a swing works in any capitals, with swing or go, and with a final stop" {
  (name, way) = each(
    ("forwards", Way.roles),
    ("forward", Way.roles),
    ("roles", Way.roles),
    ("sideways", Way.opposites),
    ("opposites", Way.opposites),
    ("opposite", Way.opposites),
    ("backwards", Way.time),
    ("backward", Way.time),
    ("time", Way.time),
  )

  line = "{each("", "swing ", "go ")}{name}{each("", ".", "!")}"
  expect parse(line) == :move(:swing(way)) and parse(line.upper_ascii()) == :move(:swing(way))
}

test "so does every other command" {
  (name, command) = each(
    ("home", Command.move(:go_home)),
    ("go home", Command.move(:go_home)),
    ("swing home", Command.move(:go_home)),
    ("new", Command.move(:start_again)),
    ("erase 2", Command.move(:erase(2))),
    ("erase  010", Command.move(:erase(10))),
    ("erase 99999999999999999999999", Command.move(:erase(none))),
    ("story", Command.show),
    ("lessons", Command.list_lessons),
    (
      "teach verb sing hum",
      Command.move(:teach(:learn(Lesson { kind: :verb, word: "sing", opposite: "hum" }))),
    ),
    ("keep adverb well", Command.move(:teach(:learn(Lesson { kind: :adverb, word: "well" })))),
    ("forget noun cat", Command.move(:teach(:forget(:noun, "cat")))),
    ("undo", Command.undo),
    ("help", Command.help),
    ("?", Command.help),
    ("quit", Command.quit),
    ("exit", Command.quit),
  )

  line = "{name}{each("", ".", "!")}"
  expect parse(line) == command and parse(line.upper_ascii()) == command
}

test "a sentence that only has a command's word in it goes in the story" {
  line =
    each("Time flies", "We go home.", "New shoes!", "Swing high!", "Go away", "Home?", "Help me!")
  expect parse(line) == :move(:write(line))
}

test "any other line that begins as a lesson or an erase does is mistyped, unless it ends in a stop" {
  line = each(
    "teach cat dog",
    `teach "cat" "dog"`,
    "teach verb tickle",
    "keep verb take give",
    "forget like",
    "Keep off the grass",
    "keep",
    "erase two",
    "erase 1 2",
    "erase -1",
    "erase +1",
    "erase 2nd",
    "erase 1.5",
    "Erase the board",
    "erase",
  )
  expect parse(line) == :unknown
  sentence = line + each(".", "!", "?", `!"`)
  expect parse(sentence) == :move(:write(sentence))
}
