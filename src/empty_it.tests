// An "it" that stands for nothing, in whole games.
import ./game { Game }
import ./helpers {
  Swing, backwards, every_world, expect_taught, forwards, shown, sideways, story_after,
}
import ./lessons { Kind }

test "the bike isn't my birthday" {
  story = "I got a bike. It was my birthday."
  expect story_after([story, "erase 1"]) == "It was my birthday."
  expect story_after([story, "erase 1", "undo"]) == story
  expect story_after([story, "erase 1", "undo", "backwards"]) == "It was my birthday. I got a bike."
  expect story_after([story, "erase 1", "undo", "backwards", "home"]) == story
}

test "the swing isn't my turn, though the fault is Sam's" {
  story = "We waited by the swing. It's my turn. Sam threw a stick. It wasn't his fault."
  expect story_after([story, "erase 3"])
    == "We waited by the swing. It's my turn. It wasn't Sam's fault."
  expect story_after([story, "erase 3", "erase 1"]) == "It's my turn. It wasn't Sam's fault."
}

test "the ball doesn't rain, and the den doesn't get dark" {
  story = "Ben kicked the ball. It started to rain. Tom built a den. It was getting dark."
  expect backwards(story)
    == "It was getting dark. Tom built a den. It started to rain. Ben kicked the ball."
  expect story_after([story, "backwards", "home", "erase 3", "erase 1"])
    == "It started to rain. It was getting dark."
}

test "it isn't my pencil that's not fair" {
  story = "Leo took my pencil. It was not fair."
  expect backwards(story) == "It was not fair. Leo took my pencil."
  expect story_after([story, "backwards", "erase 2", each("story", "home")]) == "It was not fair."
}

test "Mia isn't tag" {
  story = "We played tag. Mia was it. She chased Tom."
  expect backwards(story) == "Mia chased Tom. She was it. We played tag."
  expect story_after([story, "backwards", "home", "erase 1"]) == "Mia was it. She chased Tom."
}

test "the cup doesn't come home as an accident" {
  expect story_after(["Mia ran.", "backwards", "Tom broke a cup. It was an accident.", "home"])
    == "It was an accident. Tom broke a cup. Mia ran."
}

test "the bike still has a bell, and the ball is still red" {
  story = "I got a bike. It was my birthday. It had a bell. Mia has a ball. It is red."
  expect story_after([story, "erase 1"])
    == "It was my birthday. A bike had a bell. Mia has a ball. It is red."
  expect story_after([story, "erase 1", "erase 3"])
    == "It was my birthday. A bike had a bell. A ball is red."
}

fn words_in(line: Str) -> List<Text> {
  line.lower_ascii().split_in(ascii_set_where(c => c is not 'a'..='z')).map(word => copy word)
}

// The sentence keeps each "it" in every world, and the bike is neither in it nor mentioned by it.
fn expect_empty(typed: Str) {
  var session = Game.new()
  _ = session.reply("I got a bike. {typed}")
  count = words_in(typed).count(word => word == "it")
  for world in every_world(copy session) {
    lines = world.lines
    (first, second) = if world.is_reversed() { (lines[1], lines[0]) } else { (lines[0], lines[1]) }
    expect words_in(second).count(word => word == "it") == count and not second.contains("bike")
    expect first == "I got a bike." or first == "A bike got me."
  }

  _ = session.reply("erase 1")
  expect shown(edit session) == [typed]
}

test "be joins it to somebody or something, whatever helps it and wherever it stands" {
  frame = each(
    "It was _.",
    "It's nearly _.",
    "It wasn't really _.",
    "It is no longer _.",
    "It must have been _.",
    "It'll soon be _.",
    "It was going to be _.",
    "It turned out to be _.",
    "Was it _?",
    "why isn't it _",
    "Could it not be _?",
    "It was _, wasn't it?",
    "Then at last it was _.",
    "Mia said it was _.",
    "Mia told Leo it was _.",
    "Mia realised it was _.",
    "Mia wanted it to be _.",
    "When we woke up it was _.",
    "We sang because it was _.",
    "We met Leo and it was _.",
  )
  what = each(
    "my turn on the swing",
    "Tom's fault",
    "an accident",
    "a secret",
    "one of the boys",
    "Ben",
    "Emily",
    "me",
    "nothing",
    "lunchtime",
    "hide and seek",
    "Monday",
  )
  expect_empty(frame.replace("_", what))
}

test "so it does from the other side" {
  expect_empty(
    each(
      "Mia was it.",
      "Emily wasn't it.",
      "Mia's it.",
      "You're it!",
      "The big boy is always it.",
      "Mia was it first.",
      "Mia was it outside.",
      "Mia was it then fell.",
      "Mia was it in the garden.",
      "Mia will be it.",
      "Mia didn't want to be it.",
      "Mia fell and was it.",
      "The girl who was it chased Tom.",
      "Was Mia it?",
      "Who's it?",
      "That was it.",
      "Whose turn is it?",
      "What time is it?",
      "I know who it was.",
      "I forgot whose turn it was.",
    )
  )
}

test "it rains, snows or gets dark" {
  frame = each(
    "It will _.",
    "It didn't _.",
    "It suddenly began to _.",
    "It's going to _.",
    "It was just about to _.",
    "Did it _?",
    "Outside it started to _.",
    "We waited for it to _.",
    "Mia said it might _.",
  )
  expect_empty(frame.replace("_", each("rain", "snow", "get dark", "rain on Tom")))
}

test "so it does in any tense" {
  expect_empty(
    each(
      "It never rains.",
      "It's snowed.",
      "It has been raining.",
      "It wouldn't stop snowing.",
      "It was pouring with rain.",
      "Is it still raining?",
      "It slowly grew darker.",
      "It's got dark.",
      "It has gotten pretty dark.",
    )
  )
}

test "it's fair or unfair" {
  frame = each(
    "It was _.",
    "It's so _!",
    "It just isn't very _ on Tom.",
    "It wouldn't be _.",
    "It didn't seem _.",
    "Is it _?",
    "Mia thought it was _.",
    "Mia thought it _.",
    "IT WAS _!",
  )
  expect_empty(frame.replace("_", each("fair", "unfair")))
}

test "any other it is still the bike" {
  typed = each(
    "It was red.",
    "It was fun.",
    "It was great fun.",
    "It was fizzy.",
    "It was giant.",
    "It was Tom's.",
    "It was ours.",
    "It was cold outside.",
    "It was ice cold.",
    "It was a little wet.",
    "It was two metres long.",
    "It was in the shed.",
    "It was chasing a cat.",
    "It was building a nest.",
    "It was rained on.",
    "It has snow on top.",
    "It has fair hair.",
    "It will be dark blue.",
    "It will be here next week.",
    "It wanted to be a car.",
    "Was it red?",
    "Was it a bit wet?",
    "Whose is it?",
    "What colour is it?",
    "Guess what size it was.",
    "Where was it last night?",
    "What is it for?",
    "What was it doing?",
    "Under it was a worm.",
    "The best part of it was the bell.",
    "The girl who found it was Mia.",
    "The day I rode it was my birthday.",
    "What I liked about it was the bell.",
    "I won it fair and square.",
    "Riding it was a treat.",
    "Tom rode it then was the winner.",
    "Tom used it to be a knight.",
    "Tom and it were friends.",
    "The trouble was it broke.",
  )
  expect story_after(["I got a bike.", typed, "erase 1"]).contains(" bike")
}

const listed: List<Str> = [
  "It was my birthday.",
  "It's nearly lunchtime.",
  "Was it an accident?",
  "Zoe was it.",
  "Zoe said it was her turn.",
  "Zoe was glad it was her birthday.",
  "It suddenly started to rain.",
  "It was getting dark.",
  "It was not fair.",
]

test "a later it goes past any number of them, to the bike or to nothing" (picks: List<u8>) {
  between = picks.first_items(8).map(pick => "{listed[Int(pick) % listed.size]} ").join("")
  last = "{between}It had a bell."
  expect story_after(["I got a bike. {last}", "erase 1"]) == "{between}A bike had a bell."
  expect story_after(["Tom ran. I got a bike. {last}", "erase 1"]) == "I got a bike. {last}"
  expect backwards(last).starts_with("It had a bell.")

  // The bike has left the story by the time that this one is typed.
  expect story_after(["I got a bike. {between}", "erase 1", "It had a bell.", "backwards"])
    .starts_with("It had a bell.")
}

test "the next pronoun is read as it is after a sunny day" {
  (before, after) = each(
    ("The dog found a ball.", "Mia took it."),
    ("The dog found a ball.", "It barked."),
    ("A dog ran.", "He barked."),
    ("Mia's mum ran.", "Her dad hid."),
  )
  between = each("It was not fair.", "It was getting dark.", "It started to rain.")
  command = each("erase 1", "backwards", "forwards")
  sunny = story_after([before, "It was a sunny day.", after, command])
  expect story_after([before, between, after, command])
    == sunny.replace("It was a sunny day.", between)
}

test "the simplest weather has no doer to share or to agree with, though it's on the list too" {
  expect backwards("It rained and got dark.") == "It rained and got dark."
  expect forwards("It were dark. It were not fair.") == "It were dark. It was not fair."
}

test "after a verb, it may still be what the empty one was said to be" {
  expect story_after(["I heard a noise. It was a dog. Mia stroked it.", "erase 2"])
    == "I heard a noise. Mia stroked a dog."
}

type Step = write_listed(u8) | write_other(u8) | swing(Swing) | erase(u8) | teach(Kind, u8)
type ShortGame = List<Step> where it.size <= 20

const others: List<Str> = ["Tom got a bike.", "A cat met Mia.", "It had a bell.", "Ben hid it."]

test "an it on the list is still it in every world, whatever I erase or teach" (steps: ShortGame) {
  var session = Game.new(), are_listed = List<Bool>()
  _ = session.reply("teach noun cat king")
  lexicon = listed.flat_map(line => words_in(line))
  for step in [Step.write_other(0), :write_listed(0)] + steps {
    match step {
      :write_listed(pick) => {
        are_listed.push(true)
        _ = session.reply(listed[Int(pick) % listed.size])
      }
      :write_other(pick) => {
        are_listed.push(false)
        _ = session.reply(others[Int(pick) % others.size])
      }
      :swing(swing) => {
        if swing is :backwards { are_listed.reverse() }
        _ = session.reply(swing.name)
      }
      :erase(pick) => if not are_listed.is_empty() {
        at = Int(pick) % are_listed.size
        are_listed.remove(at)
        _ = session.reply("erase {at + 1}")
      }
      :teach(kind, pick) =>
        _ = session.reply("teach {kind.name} {lexicon[Int(pick) % lexicon.size]} zorble")
    }
  }

  for world in every_world(session) {
    lines = if world.is_reversed() { world.lines.reversed() } else { world.lines }
    expect lines.size == are_listed.size
    for at, line in lines { expect not are_listed[at] or words_in(line).has("it") }
  }
}

test "no lesson for one of its own words takes it off the list" {
  typed = each(listed)
  lesson = "keep {each(Kind.all).name} {each(words_in(typed))}"
  expect story_after(["I got a bike.", typed, "erase 1", lesson]) == typed
}

test "a word that's taught as a noun is something" {
  lines: List<Str> = ["I got a jar. It was slime.", "erase 1"]
  expect story_after(lines) == "A jar was slime."
  expect story_after(lines + ["teach noun slime mud"]) == "It was slime."
}

test "it doesn't follow a noun that turns into a he, even in speech" {
  said = each(
    "It was my birthday",
    "It's my birthday, isn't it",
    "It's raining",
    "You're it",
    "Was it Ben",
  )
  frame = each("_.", `"_," said Mia.`, `"I fed the cat. _," said Mia.`)
  typed = "A cat hid. {frame.replace("_", said)}"
  turned = story_after(["teach noun cat king", typed, "sideways"])
  expect words_in(turned).count(word => word == "it") == words_in(said).count(word => word == "it")
}

test "the sentence's other words turn as usual, but nobody changes places with it" {
  expect sideways("It was a big accident. It's not fair. It was getting dark.")
    == "It was a small accident. It is not unfair. It was getting light."
  expect_taught(["teach noun turn go"], "It was Tom's turn.", "It was Tom's go.")
  expect backwards("When it was my turn, I ran. It started to rain and got dark.")
    == "It got dark and started to rain. When I ran, it was my turn."
  expect forwards("It was my turn and I pushed Tom.") == "It was my turn and Tom pushed me."
  typed = each(
    "It was my turn on the swing.",
    "It started to rain on Tom.",
    "It was fair to help yourself.",
    "Mia wanted it to rain.",
    "Mia realised it was her turn.",
    "When I woke up it was my birthday.",
  )
  expect forwards(typed) == typed
}
