// Erasing one sentence, in whole games.
import ./game { Game }
import ./helpers { Swing, every_world, replies_to, shown, story_after }

test "the mistake in the middle of a line is erased" {
  lines: List<Text> = [
    "Mia pushed Tom. The dgo barked. The big duck chased Ben.",
    "erase 2",
    "Zoe laughed.",
    "forwards",
    "home",
    "quit",
  ]
  expect replies_to(lines) == """
    (The story has 3 sentences.)
    Erased: The dgo barked.
    The real afternoon:
        Mia pushed Tom.
        The big duck chased Ben.

    (The story has 3 sentences.)
    Over the bar, forwards! Doers and receivers change places.
    Inside out (forwards):
        Tom pushed Mia.
        Ben chased the big duck.
        Zoe laughed.

    Back over the bar, forwards! Doers and receivers change back.
    The real afternoon:
        Mia pushed Tom.
        The big duck chased Ben.
        Zoe laughed.

    You jump off the swing. Goodbye!
    """
}

test "erase counts from the top of the story as it's shown" {
  lines: List<Text> = [
    "Mia pushed Tom. The big duck chased Ben. Zoe laughed.",
    "backwards",
    "sideways",
    "erase 1",
    "home",
    "quit",
  ]
  expect replies_to(lines) == """
    (The story has 3 sentences.)
    Over the bar, backwards! Time runs the other way.
    Inside out (backwards):
        Zoe laughed.
        The big duck chased Ben.
        Mia pushed Tom.

    Over the bar, sideways! Things turn into their opposites.
    Inside out (backwards, sideways):
        Zoe cried.
        The small duck chased Ben.
        Mia pulled Tom.

    Erased: Zoe cried.
    Inside out (backwards, sideways):
        The small duck chased Ben.
        Mia pulled Tom.

    Back over the bar, sideways! The opposites turn back.
    Inside out (backwards):
        The big duck chased Ben.
        Mia pushed Tom.

    Back over the bar, backwards! Time runs the right way again.
    The real afternoon:
        Mia pushed Tom.
        The big duck chased Ben.

    You jump off the swing. Goodbye!
    """
}

test "the other sentences keep their stars" {
  lines: List<Text> = [
    "Mia pushed Tom. Zoe laughed.",
    "forwards",
    "The old owl tickled Ben. The cat licked Sam.",
    "home",
    "erase 2",
    "erase 2",
    "forwards",
    "erase 2",
    "home",
    "quit",
  ]
  expect replies_to(lines) == """
    (The story has 2 sentences.)
    Over the bar, forwards! Doers and receivers change places.
    Inside out (forwards):
        Tom pushed Mia.
        Zoe laughed.

    (The story has 4 sentences. Type home to see what you did to the real afternoon.)
    Back over the bar, forwards! Doers and receivers change back.
    The real afternoon:
        Mia pushed Tom.
        Zoe laughed.
      * Ben tickled the old owl.
      * Sam licked the cat.
    (* came back with you from over the bar)

    Erased: Zoe laughed.
    The real afternoon:
        Mia pushed Tom.
      * Ben tickled the old owl.
      * Sam licked the cat.
    (* came back with you from over the bar)

    Erased: Ben tickled the old owl.
    The real afternoon:
        Mia pushed Tom.
      * Sam licked the cat.
    (* came back with you from over the bar)

    Over the bar, forwards! Doers and receivers change places.
    Inside out (forwards):
        Tom pushed Mia.
        The cat licked Sam.

    Erased: The cat licked Sam.
    Inside out (forwards):
        Tom pushed Mia.

    Back over the bar, forwards! Doers and receivers change back.
    The real afternoon:
        Mia pushed Tom.

    You jump off the swing. Goodbye!
    """
}

test "a number that no sentence has, and lines that only begin with erase" {
  lines: List<Text> = [
    "erase 1",
    "Mia pushed Tom. Zoe laughed.",
    "erase 0",
    "erase 3",
    "erase 99999999999999999999999",
    "erase",
    "erase two",
    "erase 1 2",
    "erase -1",
    "Erase the board.",
    "erase 4",
    "undo",
    "undo",
    "quit",
  ]
  expect replies_to(lines) == """
    There's no sentence with that number.
    (The story has 2 sentences.)
    There's no sentence with that number.
    There's no sentence with that number.
    There's no sentence with that number.
    I don't know that command. Type help, or end it with . or ! to add it to the story.
    I don't know that command. Type help, or end it with . or ! to add it to the story.
    I don't know that command. Type help, or end it with . or ! to add it to the story.
    I don't know that command. Type help, or end it with . or ! to add it to the story.
    (The story has 3 sentences.)
    There's no sentence with that number.
    Undone.
    The real afternoon:
        Mia pushed Tom.
        Zoe laughed.

    Undone.
    There's no story yet. Type a sentence to begin one.

    You jump off the swing. Goodbye!
    """
}

test "erasing the whole story, and undoing it, in another world" {
  lines: List<Text> = [
    "Mia pushed Tom. Zoe laughed.",
    "sideways",
    "ERASE 1!",
    "Erase 1.",
    "undo",
    "undo",
    "home",
    "quit",
  ]
  expect replies_to(lines) == """
    (The story has 2 sentences.)
    Over the bar, sideways! Things turn into their opposites.
    Inside out (sideways):
        Mia pulled Tom.
        Zoe cried.

    Erased: Mia pulled Tom.
    Inside out (sideways):
        Zoe cried.

    Erased: Zoe cried.
    There's no story yet. Type a sentence to begin one.

    Undone.
    Inside out (sideways):
        Zoe cried.

    Undone.
    Inside out (sideways):
        Mia pulled Tom.
        Zoe cried.

    Back over the bar, sideways! The opposites turn back.
    The real afternoon:
        Mia pushed Tom.
        Zoe laughed.

    You jump off the swing. Goodbye!
    """
}

test "only one of two sentences that are alike is erased" {
  lines: List<Text> = [
    "Zoe laughed. The cat licked Sam. Zoe laughed. Mia pushed Tom.",
    "erase 3",
    "sideways",
    "teach noun cat mouse",
    "undo",
    "home",
    "quit",
  ]
  expect replies_to(lines) == """
    (The story has 4 sentences.)
    Erased: Zoe laughed.
    The real afternoon:
        Zoe laughed.
        The cat licked Sam.
        Mia pushed Tom.

    Over the bar, sideways! Things turn into their opposites.
    Inside out (sideways):
        Zoe cried.
        The cat licked Sam.
        Mia pulled Tom.

    Learned.
    Inside out (sideways):
        Zoe cried.
        The mouse licked Sam.
        Mia pulled Tom.

    Undone.
    Inside out (sideways):
        Zoe cried.
        The cat licked Sam.
        Mia pulled Tom.

    Back over the bar, sideways! The opposites turn back.
    The real afternoon:
        Zoe laughed.
        The cat licked Sam.
        Mia pushed Tom.

    You jump off the swing. Goodbye!
    """
}

test "an erased sentence stays gone when a lesson gives it another number" {
  lines: List<Str> = ["Mia zorbles at 3 p.m. Tom hid. Zoe sang.", "erase 2", "keep verb zorble"]
  expect story_after(lines + ["backwards"]) == "Tom hid. Mia zorbles at 3 p.m."
  expect story_after(lines + ["undo", "undo"]) == lines[0]
}

test "forgetting a lesson doesn't join an erased sentence to its neighbor" {
  lines: List<Str> = ["keep verb zorble", "Mia zorbles at 3 p.m. Tom hid. Zoe sang."]
  expect story_after(lines + ["erase 1", "forget verb zorble"]) == "Tom hid. Zoe sang."
  expect story_after(lines + ["erase 2", "forget verb zorble"]) == "Mia zorbles at 3 p.m. Zoe sang."
}

test "an erase doesn't touch what's typed afterward, in this afternoon or the next" {
  expect story_after([
    "Mia ran.",
    "erase 1",
    each("story", "new", "undo"),
    "Tom hid.",
    "keep verb run",
  ]).ends_with("Tom hid.")
  expect story_after(["Mia ran. Tom hid.", "erase 1", "new", "undo"]) == "Tom hid."
}

test "a pronoun keeps its character in a turned world, and a new one can't take the erased" {
  expect story_after(["The dgo barked. It bit Ben.", "erase 1", "forwards"]) == "Ben bit the dgo."
  expect story_after(["Zoe laughed.", "erase 1", "She pushed Tom.", "forwards"])
    == "Tom pushed her."
}

test "a noun keeps its character too, and a word keeps its opposite" {
  lines: List<Str> = ["A big dog hid. A small dog ran. The dog bit Tom. It fell.", "erase 2"]
  expect story_after(lines + ["backwards"]) == "The dog fell. It bit Tom. A big dog hid."
  expect story_after([
    "teach noun pip seed",
    "Mia hugged Pip.",
    "sideways",
    "Pip ran.",
    "home",
    "erase 1",
  ]) == "Pip walked."
}

test "a pronoun that never had a name isn't given somebody else's" {
  expect story_after(["Ben ran. He pushed Ben. He laughed.", "erase 2", "backwards"])
    == "He laughed. Ben ran."
}

test "he is still Tom once the sentence that named him is erased" {
  lines: List<Str> = ["Ben ran. Tom pushed Mia. He said sorry.", "backwards", "erase 2"]
  expect story_after(lines) == "Tom said sorry. Ben ran."
  expect story_after(lines + ["home"]) == "Ben ran. Tom said sorry."
  expect story_after(lines + ["home", "undo", "undo"]) == "Tom said sorry. He pushed Mia. Ben ran."
  expect story_after(lines + ["undo", "home"]) == lines[0]
}

test "so he is in a sentence that came home from over the bar" {
  lines: List<Str> = ["Ben ran.", "sideways", "Tom pushed Mia. He laughed.", "home", "erase 2"]
  expect story_after(lines) == "Ben ran. Tom cried."
  expect story_after(lines + ["sideways"]) == "Ben walked. Tom laughed."
}

test "only the pronouns that have lost their character give way" {
  story = "Noah found a worm. He showed it to Emma. She ran away. She hid."
  expect story_after([story, "erase 1"]) == "Noah showed a worm to Emma. She ran away. She hid."
  expect story_after([story, "erase 2"]) == "Noah found a worm. Emma ran away. She hid."
  expect story_after([story, "erase 2", "backwards"])
    == "Emma hid. She ran away. Noah found a worm."
  expect story_after(["I ran. Ben hid. Tom fell. His dog barked. It bit me.", "erase 3", "erase 1"])
    == "Ben hid. Tom's dog barked. It bit me."
}

test "a pronoun that's typed afterward can't mean somebody who has gone" {
  lines: List<Str> = [
    "Mia ran. She fell. She cried. Zoe hid.",
    "erase 2",
    "erase 3",
    "She hugged Ben.",
  ]
  expect story_after(lines) == "Mia ran. She cried. She hugged Ben."
  expect story_after(lines + ["backwards"]) == "Mia hugged Ben. She cried. She ran."
}

test "a wrong pronoun is erased along with its sentence" {
  lines: List<Str> = ["Zork ran. She hid.", "erase 2", "He tickled himself.", "Mia chased Zork."]
  expect story_after(lines + ["backwards"]) == "Mia chased Zork. He tickled himself. He ran."
}

// Each of these leans on another, for an article, an opener, an owner, a name or a way of telling.
// Their pronouns stay inside them, and src/erasing_pronouns.tests has those that don't.
const linked: List<Str> = [
  "Once upon a time a purple dog called Rex chased MIA.",
  "The dog bit Mia and it hid.",
  "Then Mia tickled the purple dog.",
  "Zoe hugged a boy and a cat.",
  "The boy pushed another cat and he fell.",
  "Ben lost his bag of sweets.",
  "The bag hit Ben and it burst.",
]

type Step = write | skip | swing(Swing)
type ShortGame = List<Step> where it.size <= 20

test "apart from pronouns, the rest are told as if the erased sentence had never been typed" (
  steps: ShortGame,
  pick: u8,
  is_taught: Bool,
) {
  var lines = List<Text>(), order = List<Int>()  // the line of each sentence, as they're shown
  var waiting = linked.reversed()
  if is_taught { lines.push("teach noun boy girl") }
  for step in steps + List.filled(linked.size, Step.write) {
    if step is :swing(swing) {
      if swing is :backwards { order.reverse() }
      lines.push(swing.name)
    } else if waiting.pop() is some(line) and step is :write {
      order.push(lines.size)
      lines.push(line)
    }
  }

  if order.is_empty() { return }
  at = Int(pick) % order.size
  var erased = Game.new(), retyped = Game.new()
  for index, line in lines {
    _ = erased.reply(line)
    if index != order[at] { _ = retyped.reply(line) }
  }

  var before = copy erased
  expect erased.reply("erase {at + 1}")
    == ["Erased: {shown(edit before)[at]}"] + retyped.reply("story")
  expect every_world(erased) == every_world(retyped)
  _ = erased.reply("undo")
  expect every_world(erased) == every_world(before)
}

// Whether "zorbles" has a lesson decides where most of these end. Each has a number of its own.
type Part = zorbles_at_a_time | zorbles_sam | hid

fn Part.numbered(self, number: Int) -> Text {
  match self {
    :zorbles_at_a_time => "Zoë zorbles at {number} p.m."
    :zorbles_sam => "Ben zorbles {number} with Sam B."
    :hid => "Tom hid {number} times."
  }
}

fn numbers_in(line: Str) -> List<Int> { line.words().filter_map(word => word.parse_digits(10)) }

type Edit = write(Part, Part, Part) | erase(u8) | swing(Swing) | change_lesson | undo
type Edits = List<Edit> where it.size <= 30

test "through any lessons, swings and undoing, just what was erased is gone" (edits: Edits) {
  var session = Game.new(), count = 0, kept = List<Int>(), saved = List<List<Int>>()
  for step in [Edit.write(:zorbles_sam, :zorbles_at_a_time, :hid)] + edits {
    before = shown(edit session).map(line => numbers_in(line))
    if step is :erase(_) and before.is_empty() { continue }
    if step is not :undo { saved.push(kept) }
    match step {
      :write(a, b, c) => {
        _ = session.reply("{a.numbered(count)} {b.numbered(count + 1)} {c.numbered(count + 2)}")
        kept += [count, count + 1, count + 2]
        count += 3
      }
      :erase(pick) => {
        at = Int(pick) % before.size
        worlds = every_world(session)
        expect numbers_in(session.reply("erase {at + 1}")[0]) == before[at]
        kept.retain(number => not before[at].has(number))
        for index, world in every_world(session) {
          expect world.lines.map(line => numbers_in(line))
            == worlds[index].lines
              .map(line => numbers_in(line))
              .filter(each => not each.has(before[at][0]))
        }
      }
      :swing(swing) => _ = session.reply(swing.name)
      :change_lesson => if session.reply("forget verb zorble")[0] != "Forgotten." {
        _ = session.reply("teach verb zorble glomp")
      }
      :undo => {
        _ = session.reply("undo")
        if saved.pop() is some(earlier) { kept = earlier }
      }
    }

    expect numbers_in(shown(edit session).join(" ")).sorted() == kept
  }
}
