test "each name of a swing works in any capitals, with swing or go, and with a final stop" {
  (name, way) = each(
    ("forwards", Way.roles),
    ("forward", Way.roles),
    ("roles", Way.roles),
    ("sideways", Way.opposites),
    ("opposites", Way.opposites),
    ("opposite", Way.opposites),
    ("backwards", Way.time),
    ("backward", Way.time),
    ("time", Way.time),
  )

  line = "{each("", "swing ", "go ")}{name}{each("", ".", "!")}"
  expect parse(line) == :move(:swing(way)) and parse(line.upper_ascii()) == :move(:swing(way))
}

test "so does every other command" {
  (name, command) = each(
    ("home", Command.move(:go_home)),
    ("go home", Command.move(:go_home)),
    ("swing home", Command.move(:go_home)),
    ("new", Command.move(:start_again)),
    ("story", Command.show),
    ("undo", Command.undo),
    ("help", Command.help),
    ("?", Command.help),
    ("quit", Command.quit),
    ("exit", Command.quit),
  )

  line = "{name}{each("", ".", "!")}"
  expect parse(line) == command and parse(line.upper_ascii()) == command
}

test "a sentence that only has a command's word in it goes in the story" {
  line =
    each("Time flies", "We go home.", "New shoes!", "Swing high!", "Go away", "Home?", "Help me!")
  expect parse(line) == :move(:write(line))
}
