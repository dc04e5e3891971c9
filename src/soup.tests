// Feeds the game jumbles of the words that its grammar cares about, as a young writer might.
import ./game { Game }
import ./helpers { Swing, every_world, shown }

const vocabulary = """
  Mia mia Tom Zork Mr. Will I me my you he him his she her herself it its we us they them their
  a an the some another that all three one lots lot of dog dogs dog's dogs' Mia's ball swing swings
  friend day morning lunch everyone big little very red light first pushed pushes push gave threw
  picked put woke said thought called named running was is are has do don't didn't will can't she's
  there rained not quickly back up on in to with by after and and but so then because when if why
  like left fun scared shut catch took from at or more hide seek Miss
  which how who where unless so neither each other both any sheep few last lost over off A X-ray
  Sam B. J. B.'s LOVES ME IS line down upside lose given leave park
  Monday On St. p.m. 'em 'til 6" Tom'll dog's been ; : -
  bus ride walks fair Christmas police cuddly wildly mum dad home outside
  Then Finally , , . ! ? " ' ( ) … — zorble zorble glomped glomps 8 é 😀
  """.words()
  .map(word => copy word)

type Step = write(List<u8>) | swing(Swing)

// The full stop keeps it from being a command.
fn jumble(picks: [u8]) -> Text {
  "{picks.map(pick => vocabulary[Int(pick) % vocabulary.size]).join(" ")} zibbet ."
}

fn line_of(step: Step) -> Text {
  match step {
    :write(picks) => jumble(picks)
    :swing(swing) => swing.name
  }
}

fn play(steps: [Step]) -> Game {
  var session = Game.new()
  for step in steps { _ = session.reply(line_of(step)) }
  session
}

test "the same way twice gives the same lines, whatever the story" (
  steps: List<Step>,
  way: Swing,
  between: Swing,
) {
  var session = play(steps)
  before = shown(edit session)
  for _ in 0..2 { _ = session.reply(way.name) }
  expect shown(edit session) == before
  for swing in [way, between, way, between] { _ = session.reply(swing.name) }
  expect shown(edit session) == before
}

test "with nothing added elsewhere, home shows just what was typed" (
  lines: List<List<u8>>,
  swings: List<Swing>,
) {
  var session = play(lines.map(picks => Step.write(picks)) + swings.map(swing => Step.swing(swing)))
  _ = session.reply("home")
  expect shown(edit session).join("").replace(" ", "")
    == lines.map(picks => jumble(picks)).join("").replace(" ", "")
}

// Once anything has landed in front, the teller may repair a sentence. This one calls for no
// repair.
test "a sentence that lands in front, and mentions nobody, leaves the rest as typed" (
  lines: List<List<u8>>,
) {
  var session = play(lines.map(picks => Step.write(picks)))
  before = shown(edit session)
  for line in ["backwards", "Oh no!", "home"] { _ = session.reply(line) }
  expect shown(edit session) == ["Oh no!"] + before
  expect before.join(" ") == lines.map(picks => copy jumble(picks).trim()).join(" ")
}

const non_letters = ascii_set_where(c => c is not 'a'..='z')

// The "red" inside "scared" isn't a word.
fn count_starting(text: Str, start: Str) -> Int {
  text.split_in(non_letters).list().count(word => word.starts_with(start))
}

test "the swing of opposites leaves every unknown word alone" (lines: List<List<u8>>) {
  var session = play(lines.map(picks => Step.write(picks)))
  before = shown(edit session).join(" ").lower_ascii()
  _ = session.reply("sideways")
  after = shown(edit session).join(" ").lower_ascii()
  for word in ["zorble", "zibbet", "zork", "glomp", "ball", "dog", "mia", "red"] {
    expect count_starting(after, word) == count_starting(before, word)
  }
}

test "any bytes at all can be typed and swung" (line: List<u8>, text: Text) {
  var session = Game.new()
  _ = session.reply(line)
  _ = session.reply("{text} .")
  size = shown(edit session).size
  for swing in Swing.all {
    _ = session.reply(swing.name)
    expect shown(edit session).size == size
  }
}

// The teller may mend "Tom hurt herself", but "her" would be someone else.
test "the swing of opposites keeps every reflexive" (picks: List<u8>, place: u8) {
  at = Int(place) % (picks.size + 1)
  line = "{jumble(picks[..at]).trim_suffix(" zibbet .")} herself {jumble(picks[at..])}"
  var session = Game.new()
  for typed in [line, "sideways"] { _ = session.reply(typed) }
  told = shown(edit session).join(" ").lower_ascii()
  expect told.count("self") + told.count("selves") == line.count("herself")
}

// A pronoun may stand in for a word that has been heard, so this asks only that each is told once.
test "no swing loses a word that it doesn't know, or makes one up" (
  lines: List<List<u8>>,
  swings: List<Swing>,
) {
  var session = play(lines.map(picks => Step.write(picks)))
  before = shown(edit session).join(" ").lower_ascii()
  for swing in swings.first_items(4) { _ = session.reply(swing.name) }
  after = shown(edit session).join(" ").lower_ascii()
  for word in ["zorble", "zibbet", "zork", "glomp", "ball", "dog", "mia", "tom", "red", "lunch"] {
    expect (count_starting(after, word) > 0) == (count_starting(before, word) > 0)
  }
}

// The jumbles have "LOVES" only in capitals.
test "no swing takes a shouted verb's capitals away, wherever it stands" (
  picks: List<u8>,
  place: u8,
  swings: List<Swing>,
) {
  at = Int(place) % (picks.size + 1)
  var session = Game.new()
  _ = session.reply("{jumble(picks[..at]).trim_suffix(" zibbet .")} LOVES {jumble(picks[at..])}")
  for swing in swings.first_items(4) { _ = session.reply(swing.name) }
  told = shown(edit session).join(" ")
  shouts = told.count("LOVE") + told.count("HATE")
  expect shouts > 0
  expect told.lower_ascii().count("love") + told.lower_ascii().count("hate") == shouts
}

type Kind = noun | verb | adjective | adverb
type Lesson = teach(Kind, u8, u8) | keep(Kind, u8) | forget(Kind, u8)

// Most of them are in the jumbles.
const teachable = """
  dog ball swing friend day lunch boy girl queen sheep big little red light very quickly back up in
  push give throw take pick say run like lose leave fun scared hide zorble zibbet glomp zork mia
  mum dad ride
  """.words()
  .map(word => copy word)

fn command(lesson: Lesson) -> Text {
  match lesson {
    :teach(kind, one, other) => "teach {kind.name} {taught_word(one)} {taught_word(other)}"
    :keep(kind, word) => "keep {kind.name} {taught_word(word)}"
    :forget(kind, word) => "forget {kind.name} {taught_word(word)}"
  }
}

fn taught_word(pick: u8) -> Str { teachable[Int(pick) % teachable.size] }

// Each lesson reads the whole story again, so a long game is slow.
type ShortGame = List<(Step, Lesson)> where it.size <= 40

test "it makes no difference when I teach" (steps: ShortGame) {
  var late = Game.new(), early = Game.new()
  for (step, lesson) in steps {
    for line in [line_of(step), command(lesson)] { _ = late.reply(line) }
  }

  for line in late.reply("lessons").filter(each => each.starts_with("  ")) {
    expect early.reply(line)[0] == "Learned."
  }

  for (step, _) in steps { _ = early.reply(line_of(step)) }
  for line in ["story", "sideways", "forwards", "backwards", "home"] {
    expect late.reply(line) == early.reply(line)
  }
}

const pronouns = Set.of("he him his she her it its we us they them their 'em she's".words().list())

fn has_pronoun(sentence: Str) -> Bool { sentence.words().any(word => pronouns.has(word)) }

// With only sentences from home, each is shown there as it was typed, unless it has a pronoun.
test "an erase takes out just its own words, whatever is taught before and after" (
  steps: ShortGame,
  pick: u8,
  has_pronouns: Bool,
) {
  var session = Game.new()
  for (_, lesson) in steps { _ = session.reply(command(lesson)) }
  for (step, _) in steps {
    :write(picks) = step else continue
    _ = session.reply(jumble(picks.filter(each => has_pronouns or not has_pronoun(jumble([each])))))
  }

  var left = shown(edit session)
  if left.is_empty() { return }
  at = Int(pick) % left.size
  expect session.reply("erase {at + 1}")[0] == "Erased: {left.remove(at)}"
  now = shown(edit session)
  expect now.size == left.size
  for index, line in left {
    expect now[index] == line or has_pronoun(line)
    for word in ["zorble", "zibbet", "zork", "glomp", "ball", "dog", "mia", "tom", "red", "lunch"] {
      expect count_starting(now[index].lower_ascii(), word)
        >= count_starting(line.lower_ascii(), word)
    }
  }

  if has_pronouns { return }
  for (_, lesson) in steps.first_items(5) { _ = session.reply(command(lesson)) }
  expect shown(edit session).join("").replace(" ", "") == left.join("").replace(" ", "")
}

test "erasing the last sentence leaves every pronoun before it as it was" (lines: List<List<u8>>) {
  var session = play(lines.map(picks => Step.write(picks)))
  before = shown(edit session)
  if before.is_empty() { return }
  _ = session.reply("erase {before.size}")
  expect shown(edit session) == before[..before.size - 1]
}

test "a jumble can be erased in any world, and undoing that gives back the same lines" (
  steps: List<Step>,
  picks: List<u8>,
) {
  var session = play(steps.first_items(20)), seen = List<List<Text>>()
  for pick in picks.first_items(6) {
    before = shown(edit session)
    if before.is_empty() { break }
    _ = session.reply("erase {Int(pick) % before.size + 1}")
    expect every_world(session).all(world => world.lines.size == before.size - 1)
    seen.push(before)
  }

  while seen.pop() is some(before) {
    _ = session.reply("undo")
    expect shown(edit session) == before
  }
}

test "whatever I've taught, the same way twice gives the same lines" (
  steps: List<Step>,
  lessons: List<Lesson>,
  way: Swing,
) {
  var session = Game.new()
  for line in lessons.map(command) + steps.map(line_of) { _ = session.reply(line) }
  before = shown(edit session)
  for _ in 0..2 { _ = session.reply(way.name) }
  expect shown(edit session) == before
}
