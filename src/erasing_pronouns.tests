// Whoever reads the story after an erase takes each pronoun for the character that it meant before.
import ./fresh_reading { read_afresh }
import ./game { Game }
import ./helpers { Swing, every_world, shown, story_after }

type Actor = fresh_reading.Actor where it is not :the_ball

data Event { doer: Actor, receiver: Actor }
type Step = write(Actor, Actor) | follow(is_doer: Bool, Actor) | swing(Swing) | erase(u8) | relearn
type ShortGame = List<Step> where it.size <= 24

fn names_in(events: [Event]) -> List<(Text, Text)> {
  events.map(event => (copy event.doer.name, copy event.receiver.name))
}

// The next event has the last one's doer or receiver in the same part, as a pronoun.
fn follow(last: Event, is_doer: Bool, other: Actor) -> (Event, Text) {
  if is_doer {
    (Event { doer: last.doer, receiver: other }, "{last.doer.as_doer} met {other.name}.")
  } else {
    (
      Event { doer: other, receiver: last.receiver },
      "{other.name} met {last.receiver.as_receiver}.",
    )
  }
}

fn expect_in_every_world(session: Game, events: [Event]) {
  for world in every_world(session) {
    var turned = copy events
    for swing in world.swings { turn(edit turned, swing) }
    expect read_afresh(world.lines) == names_in(turned)
  }
}

fn turn(edit events: List<Event>, swing: Swing) {
  match swing {
    :forwards => for edit event in events { swap(edit event.doer, edit event.receiver) }
    :sideways => {}
    :backwards => events.reverse()
  }
}

test "erasing a sentence never changes who did what in the others" (
  steps: ShortGame,
  last_pick: u8,
) {
  var session = Game.new(), events = List<Event>()
  for step in [Step.write(:tom, :mia), :write(:ben, :dog), :follow(true, :zoe)]
      + steps
      + [Step.erase(last_pick)] {
    match step {
      :write(doer, receiver) => if doer != receiver {
        events.push(Event { doer, receiver })
        _ = session.reply("{doer.name} met {receiver.name}.")
      }
      :follow(is_doer, other) => if events.last() is some(last) {
        (event, line) = follow(last, is_doer, other)
        if event.doer == event.receiver { continue }
        events.push(event)
        _ = session.reply(line)
      }
      :swing(swing) => {
        turn(edit events, swing)
        _ = session.reply(swing.name)
      }
      :erase(pick) => if not events.is_empty() {
        at = Int(pick) % events.size
        events.remove(at)
        _ = session.reply("erase {at + 1}")
        expect_in_every_world(session, events)
      }
      // A lesson plays the whole game again, erasures and all.
      :relearn => {
        before = shown(edit session)
        expect session.reply("keep verb zorble")[0] == "Learned." and shown(edit session) == before
      }
    }
  }
}

test "every pronoun stays if the story still says the same without the erased sentence" (
  more: List<(Bool, Bool, Actor, Actor)>,
  pick: u8,
) {
  var events: List<Event> = [Event { doer: :tom, receiver: :mia }]
  var lines: List<Text> = ["Tom met Mia."]
  for (is_pronoun, is_doer, one, other) in more.first_items(8) {
    (event, line) = if is_pronoun {
      follow(events[events.size - 1], is_doer, other)
    } else {
      (Event { doer: one, receiver: other }, "{one.name} met {other.name}.")
    }

    if event.doer == event.receiver { continue }
    events.push(event)
    lines.push(line)
  }

  var session = Game.new()
  at = Int(pick) % lines.size
  for line in lines + ["erase {at + 1}"] { _ = session.reply(line) }
  events.remove(at)
  lines.remove(at)
  expect (shown(edit session) == lines) == (read_afresh(lines) == names_in(events))
}

test "a noun comes with its article or its owner, as a swing would give it" {
  (typed, number, left) = each(
    ("Mia saw an old owl. It flew. The owl hid.", 1, "An old owl flew. The owl hid."),
    (
      "A big dog ran. A cat hid. The dog sang. It fell.",
      3,
      "A big dog ran. A cat hid. The dog fell.",
    ),
    ("Three ducks swam. Mia fed them.", 1, "Mia fed three ducks."),
    ("Mia had a cup of tea. Tom drank it.", 1, "Tom drank a cup of tea."),
    ("Mia lost her hat. It blew away.", 1, "Mia's hat blew away."),
    ("Tom ran. His dog barked. It bit Ben.", 2, "Tom ran. His dog bit Ben."),
    ("Tom's dog barked. It hid. He ran.", 1, "Tom's dog hid. He ran."),
    ("My mum's dog barked. It hid.", 1, "My mum's dog hid."),
    ("The dogs ran. Their ball popped.", 1, "The dogs' ball popped."),
    ("Mia's mum met Tom. They ran. They hid.", 1, "Mia's mum and Tom ran. They hid."),
    ("Mia and Tom ran. They and Ben hid.", 1, "Mia, Tom and Ben hid."),
    (
      "Tom and I ran. Me and Mia hid. We fell. We sang.",
      2,
      "Tom and I ran. Mia and I fell. We sang.",
    ),
    ("Sam ran. She hid. Sam met Mia. She fell.", 2, "Sam ran. Sam met Mia. Sam fell."),
  )
  expect story_after([typed, "erase {number}"]) == left
}

test "the rest of the sentence stays as it was typed, unless its verb has to change" {
  (typed, left) = each(
    ("The dgo barked. It  bit mia", "The dgo  bit mia"),
    ("A dog barked. it don't like ME!", "a dog don't like ME!"),
    ("Zoë had a dog. (She lost it.)", "(Zoë lost a dog.)"),
    ("TOM ran. Then he hid.", "Then TOM hid."),
    ("Tom had a dog. HE LOST IT.", "Tom LOST A DOG."),
    ("Sam B. ran. Mia hugged him.", "Mia hugged Sam B."),
    ("The dogs ran. Mia fed 'em.", "Mia fed the dogs."),
    ("Tom ran. He's happy.", "Tom is happy."),
    ("Mia and Tom ran. They're happy.", "Mia and Tom are happy."),
    ("Sam runs. They fall and cry.", "Sam falls and cries."),
  )
  expect story_after([typed, "erase 1"]) == left
}

test "a pronoun with nothing better to say stays" {
  left = each(
    "I hurt myself.",
    "We hid.",
    "Mia took Tom with her, didn't she?",
    "Our dog barked.",
    `"He fell," said Mia.`,
  )
  first = if left == "We hid." { "You and I ran." } else { "Tom and I met Mia." }
  expect story_after([first, left, "erase 1"]) == left
}

test "a name that has taken a pronoun's place stays, and an owner's pronoun can give way in turn" {
  expect story_after(["Tom ran. Ben hid. Tom fell. He cried.", "erase 3", "erase 2"])
    == "Tom ran. Tom cried."
  expect story_after(["Tom ran. His dog barked. It bit Ben.", "erase 2", "erase 1"])
    == "Tom's dog bit Ben."
}

test "the noun turns as if it had been typed, wherever it was written and erased" {
  written_in = each("story", "forwards", "sideways", "backwards")
  erased_in = each("story", "forwards", "sideways", "backwards")
  var erased = Game.new(), retyped = Game.new()
  number = if erased_in == "backwards" { 3 } else { 1 }
  for line in [
    written_in,
    "A big boy ran. He lost his hat. Mia saw him.",
    erased_in,
    "erase {number}",
  ] {
    _ = erased.reply(line)
  }

  for line in [written_in, "A big boy lost his hat. Mia saw him.", erased_in] {
    _ = retyped.reply(line)
  }

  for line in ["teach noun boy girl", "He sang.", "forget noun boy"] {
    expect every_world(erased) == every_world(retyped)
    expect erased.reply(line) == retyped.reply(line)
  }
}

test "a lesson decides who an erased pronoun meant, whenever it's given" {
  lines: List<Str> = ["Tom ran. The policeman came. He sang.", "erase 2"]
  lesson = "keep noun policeman"
  expect story_after(lines) == "Tom ran. He sang."
  expect story_after(each([lesson] + lines, lines + [lesson])) == "Tom ran. The policeman sang."
}

test "a pronoun keeps its character when a lesson joins its sentence to the erased one" {
  lines: List<Str> = ["keep verb zorble", "Mia zorbles at 3 p.m. She hid.", "erase 1"]
  expect story_after(lines + [each("story", "forget verb zorble")]) == "Mia hid."
}

test "a doer's pronoun stays if the only one nearer is its receiver" {
  deed = each("met Ben", "ran and met Ben")
  expect story_after(["Tom ran. Ben hid. Tom fell. He {deed}.", "erase 3"])
    == "Tom ran. Ben hid. He {deed}."
}

test "a pronoun stays if it follows on from a reflexive, as the reader found" {
  jumble = `6" lunch Mia dogs zorble herself lunch she's they zibbet .`
  expect story_after([jumble, "Tom hid.", "erase 2"]) == jumble
}
