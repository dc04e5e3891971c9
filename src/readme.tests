// The games in README.md have to run just as they're shown.
import ./helpers { replies_to }

const readme: [u8] = embed "../README.md"

// The indented blocks, without their indents.
fn games_in(page: Str) -> List<List<Text>> {
  page.lines()
    .chunks_by(line => line == "" or line.starts_with("    "))
    .map(block => block.map(line => copy line.trim_prefix("    ")))
    .filter(block => block.any(line => line.starts_with("> ")))
}

test "each game in the README gets the replies that it shows" {
  games = games_in(readme.utf8() else panic("the README is text"))
  expect games.size == 3
  for lines in games {
    typed = lines.filter_map(line => line.strip_prefix("> ")).map(line => copy line)
    replies = lines.filter(line => not line.starts_with("> "))
    expect replies_to(typed).trim() == replies.join("\n").trim()
  }
}
