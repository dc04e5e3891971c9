// Reads the writer's lines, and prints the game's replies.
import cli
import io
import ./game { Game }
import ./wording

// Tell a playground story, then swing over the bar and turn it inside out. Type help while it runs.
data Options {}

Options is cli.Cli

fn play() {
  var session = Game.new(), input = io.stdin()
  print(wording.welcome())
  while input.read_line() is some(line) {
    print(session.reply(line))
    if session.is_over { return }
  }

  print(session.leave())
}

fn print(lines: [Text]) {
  for line in lines { Console.print(line) }
}

fn main() -> u8 {
  _ = cli.read<Options>("over-the-top-bar") catch e { return cli.report(e) }
  play() catch e { return io.report(2, "over-the-top-bar: {e}") }
  0
}
