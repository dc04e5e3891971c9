// Things with two-word names, whose second word could be something other than a noun.
import ./helpers { expect_taught, forwards, sideways, story_after }
import ./nouns

test "the second word of a thing's name gets no verb's ending or opposite" {
  expect sideways("The school trip was fun. The bus ride was long. The dog walk is long.")
    == "The school trip was boring. The bus ride was short. The dog walk is short."
}

test "a thing with a two-word name moves whole" {
  expect forwards("We had a water fight.") == "A water fight had us."
  expect forwards("The bus ride frightened Mia.") == "Mia frightened the bus ride."
  story = "Mia loved the bike ride. The snowball fight frightened the dog."
  expect forwards(story) == "The bike ride loved Mia. The dog frightened the snowball fight."
  expect story_after([story, "forwards", "A school play tickled Tom.", "home"])
    == "{story} Tom tickled a school play."
}

test "its second word takes a noun's lesson, and no verb's" {
  lessons: List<Str> = ["teach verb ride drive", "teach noun ride race"]
  story = "Mia loved the bus ride. Tom rode a bike."
  expect_taught(lessons, story, "Mia hated the bus race. Tom drove a bike.")
  expect story_after(lessons + [story, "sideways", "forwards"])
    == "The bus race hated Mia. A bike drove Tom."
}

test "after see or make, the second word is still a verb" {
  story = "Mia saw the dog run. Tom made the baby laugh."
  expect forwards(story) == "The dog saw Mia run. The baby made Tom laugh."
  expect story_after([story, "forwards", "sideways"])
    == "The dog saw Mia walk. The baby made Tom cry."
}

const names = [
  "school trip",
  "school play",
  "bus ride",
  "water fight",
  "pillow fight",
  "dog walk",
  "dog show",
  "class play",
  "sheep race",
  "dance show",
  "playtime walk",
  "bee sting",
  "car wash",
  "rain drop",
  "paint brush",
  "school bus ride",
  "school trip bus",
  "school fair",
  "traffic light",
  "Christmas play",
  "Lego castle",
  "police car",
]

// A # is for more than one.
const frames = [
  "The _ was fun.",
  "The _ frightened Mia.",
  "The _ frightens Mia.",
  "The _ really scared Mia.",
  "The _ hit Mia.",
  "The _ started.",
  "The _ looks fun.",
  "The _'s fun.",
  "Tom's long _ has upset the teacher.",
  "The _ at the park frightened Mia.",
  "The _ that Mia won was fun.",
  "The girl at the _ hugged Mia.",
  "Mia and the _ frightened Tom.",
  "We had a _.",
  "Mia loves the _.",
  "Tom loved her _.",
  "Mia went to a _ with Tom.",
  "Mia loved the cake and the _.",
  "Mia loved the _ and the cake.",
  "Mia gave the _ to Tom.",
  "Mia gave the _ a hug.",
  "Mia remembered the _.",
  "Mia felt sick at the _.",
  "Mia said the _ was fun.",
  "Mia heard that the _ was fun.",
  "Mia hugged Tom and the _ started.",
  "Mia saw Tom but the _ was long.",
  "After the _, Mia hugged Tom.",
  "After the _ Mia hugged Tom.",
  "When Mia loved the _, Tom cried.",
  "When the _ ended Mia cried.",
  "Was the _ fun?",
  "Did Mia like the _?",
  "Did the _ frighten Mia?",
  "What a _!",
  `Mia said, "The _ was fun."`,
  "Mia loved the _. It frightened Tom.",
  "The # were fun.",
  "The # frighten Mia.",
  "The # at the park frightened Mia.",
  "Mia loved the #.",
]

const trips: List<List<Text>> = [
  ["forwards"],
  ["sideways"],
  ["backwards"],
  ["sideways", "forwards", "backwards"],
]

fn filled(frame: Str, name: Str) -> Text {
  frame.replace("_", name).replace("#", nouns.plural(name))
}

// Neither word of "water balloon" can be a verb, so it shows what any name should do.
fn expect_like_balloon(lessons: [Text], frame: Str, name: Str) {
  for trip in trips {
    expect story_after(lessons + [filled(frame, name)] + trip) == filled(
      story_after([filled(frame, "water balloon")] + trip)
        .replace("water balloons", "#")
        .replace("water balloon", "_"),
      name,
    )
  }
}

test "a two-word name is one thing wherever it stands, under every swing" {
  name = each(names)
  for frame in frames { expect_like_balloon([], frame, name) }
}

test "an event may end a list, or be what starts" {
  frame = each("Mia loves cake, jelly and the _.", "Did the _ start?", "The # start soon.")
  expect_like_balloon([], frame, each("dog walk", "bus ride", "class trip"))
}

test "no verb's lesson touches it, even if the verb is new" {
  word = each("trip", "walk", "zap")
  for frame in frames {
    expect_like_balloon(["teach verb {word} hum"], frame, "school {word}")
  }
}

test "a verb after a noun is still a verb" {
  (typed, turned) = each(
    ("The dog _ home.", "The dog #s home."),
    ("The dog _ to the painted gate.", "The dog #s to the painted gate."),
    ("The dog _s to a gate covered in mud.", "The dog #s to a gate covered in mud."),
    ("The dog _s after Mia has eaten.", "The dog #s after Mia has eaten."),
    ("The zorble _ after Mia has eaten.", "The zorble # after Mia has eaten."),
    ("The sheep _ to a dog called Rex.", "The sheep # to a dog called Rex."),
    ("The sheep _.", "The sheep #."),
    ("The zorble _ home.", "The zorble # home."),
    ("Mia and the dog _.", "Mia and the dog #."),
    ("The girls at the park _ home.", "The girls at the park # home."),
    ("The girls who ride the bus _ home.", "The girls who ride the bus # home."),
    ("Mia sings and the dog _s.", "Mia sings and the dog #s."),
    ("Mia sings and Tom and the dog _.", "Mia sings and Tom and the dog #."),
    ("Mia thinks Tom and the dog _.", "Mia thinks Tom and the dog #."),
    ("Can the dog _?", "Can the dog #?"),
    ("Did the robot _ to the park?", "Did the robot # to the park?"),
    ("Mia noticed the dog _.", "Mia noticed the dog #."),
    ("Mia saw the dog on the bus _.", "Mia saw the dog on the bus #."),
    ("Mia made the cat hop and the dog _.", "Mia made the cat hop and the dog #."),
  )
  for (verb, opposite) in [("walk", "run"), ("run", "walk")] {
    expect sideways(typed.replace("_", verb)) == turned.replace("#", opposite)
  }
}

test "after any of the seven verbs, even a common name is read as a noun and a verb" {
  verb = each("saw", "watched", "heard", "felt", "made", "let", "helped")
  expect forwards("Mia {verb} the school play.") == "The school {verb} Mia play."
}

test "a quality, a name or a plural that isn't part of a two-word name is read as itself" {
  expect sideways("Mia made the game fair. Is the game fair? Did the boy light the fire?")
    == "Mia made the game unfair. Is the game unfair? Did the boy light the fire?"
  expect forwards("I made my Mum breakfast. The police chase Mia. The Zork chases Mia.")
    == "My Mum made me breakfast. Mia chases the police. Mia chases the Zork."
}

expect forwards("The Christmas party frightened Mia.") == "Mia frightened the Christmas party."

test "whoever is given a thing isn't part of its name" {
  taker = each("the dog", "the police", "the Gruffalo")
  gift = each("cake", "paint", "rides", "paint that was red")
  expect forwards("Mia gave {taker} {gift}.") == "T{taker[1..]} gave Mia {gift}."
}

test "cut is a noun before another verb" {
  expect forwards("The hair cut frightened Mia. The boy cut the cake.")
    == "Mia frightened the hair cut. The cake cut the boy."
}
