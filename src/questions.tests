import ./helpers { backwards, forwards, sideways }

test "the verb of a question keeps its form" {
  expect sideways("Who did Tom push?") == "Who did Tom pull?"
  expect backwards("Why did Mia run and Tom hide") == "Why did Mia run and Tom hide."
  expect forwards("Have you seen Tom") == "Has Tom seen you."
}

test "the words that ask stay in front" {
  story = each("Which dog did Mia chase?", "How many dogs chased Mia?", "What has four legs?")
  expect forwards(story) == story
}

expect forwards("Isn't Tom chasing me?") == "Aren't I chasing Tom?"
expect sideways("Sam ran. Do they like Tom?") == "Sam walked. Do they dislike Tom?"

table Asked | one: Str  | many: Str | me: Str | verb: Str | opposite: Str {
  did       | "did"     | "did"     | "did"   | "push"    | "pull"
  does      | "does"    | "do"      | "do"    | "like"    | "dislike"
  doesnt    | "doesn't" | "don't"   | "don't" | "help"    | "hinder"
  can       | "can"     | "can"     | "can"   | "find"    | "lose"
  has       | "has"     | "have"    | "have"  | "found"   | "lost"
  unknown   | "did"     | "did"     | "did"   | "glomp"   | "glomp"
}

table Someone | as_doer: Str | as_receiver: Str {
  mia         | "Mia"        | "Mia"
  dogs        | "the dogs"   | "the dogs"
  me          | "I"          | "me"
  you         | "you"        | "you"
}

fn question(front: Str, asked: Asked, doer: Someone, verb: Str, receiver: Someone) -> Text {
  helper = match doer {
    :mia => asked.one
    :dogs | :you => asked.many
    :me => asked.me
  }

  text = "{front}{helper} {doer.as_doer} {verb} {receiver.as_receiver}"
  "{text[..1].upper_ascii()}{text[1..]}"
}

const fronts = [
  "",
  "Why ",
  "So ",
  "Then ",
  "But where ",
  "Zoe, ",
  "How much further ",
  "In which game ",
  "Zoe hid, but ",
  "Zoe hid and why ",
]

test "a question turns as a statement does, whatever is in front and with or without its mark" {
  front = each(fronts)
  asked = each(Asked.all)
  (typed_end, end) = each(("?", "?"), ("", "."))
  for doer in Someone.all {
    for receiver in Someone.all.filter(other => other != doer) {
      typed = question(front, asked, doer, asked.verb, receiver)
      expect forwards(typed + typed_end) == question(front, asked, receiver, asked.verb, doer) + end
      expect sideways(typed + typed_end)
        == question(front, asked, doer, asked.opposite, receiver) + end
      expect backwards(typed + typed_end) == typed + end
    }
  }
}

test "a helper isn't asking just because a noun follows it" {
  story = each(
    "Do your homework.",
    "Have a cake.",
    "Who has the balls?",
    "Mia, my sister, has two dogs.",
    "The girl who had the dogs washed is Mia.",
  )
  expect each(forwards(story), backwards(story)) == story
  expect backwards("Mia sang and did a hand stand.") == "Mia did a hand stand and sang."
}

test "a question at the end follows the doer" {
  expect sideways("Tom pushed Mia, didn't he?") == "Tom pulled Mia, didn't he?"
  expect forwards("You like Tom, don't you?") == "Tom likes you, doesn't he?"
}

test "so did I stays as it is" {
  expect sideways("Mia likes Tom and so do I.") == "Mia dislikes Tom and so do I."
  expect each(forwards("Mia ran and so did Tom."), backwards("Mia ran and so did Tom."))
    == "Mia ran and so did Tom."
}

table Tagged | as_doer: Str | as_receiver: Str | likes: Str | tag: Str {
  mia        | "Mia"        | "Mia"            | "loves"    | "doesn't she"
  tom        | "Tom"        | "Tom"            | "loves"    | "doesn't he"
  ball       | "The ball"   | "the ball"       | "loves"    | "doesn't it"
  dogs       | "The dogs"   | "the dogs"       | "love"     | "don't they"
  someone    | "Someone"    | "someone"        | "loves"    | "don't they"
  me         | "I"          | "me"             | "love"     | "don't I"
  you        | "You"        | "you"            | "love"     | "don't you"
  us         | "Zoe and I"  | "Zoe and me"     | "love"     | "don't we"
}

test "a tag is about whoever is the doer now" {
  doer = each(Tagged.all)
  for receiver in Tagged.all.filter(other => other != doer) {
    typed = "{doer.as_doer} {doer.likes} {receiver.as_receiver}, {doer.tag}?"
    expect forwards(typed)
      == "{receiver.as_doer} {receiver.likes} {doer.as_receiver}, {receiver.tag}?"
    expect sideways(typed) == typed.replace("love", "hate")
    expect backwards(typed) == typed
  }
}

test "an ending with a helper and no verb has no receiver, and stays at the end" {
  first = each("Mia hid", "Mia is hiding", "It rained", "We can't hide")
  ending = each(
    ", didn't she?",
    ", did you?",
    ", wasn't it?",
    ", is she not?",
    ", did Tom?",
    " and so did Tom.",
    " and so do the dogs.",
    " and so was the ball.",
    ", and so am I.",
    " and neither can you.",
    ", nor did a cat.",
  )

  story = "Zoe had a hat. {first}{ending}"
  expect sideways(story) == story
  expect forwards(story) == "A hat had Zoe. {first}{ending}"
  expect backwards(story) == "{first}{ending} Zoe had a hat."
}

expect backwards("Mia hid. So did Tom.") == "So did Tom. Mia hid."
expect forwards("Mia was hot so had a drink.") == "Mia was hot so a drink had her."
expect forwards("Zork chased me, didn't he?") == "I chased Zork, didn't I?"
expect forwards("I am chasing Zork, aren't I?") == "Zork is chasing me, aren't they?"
