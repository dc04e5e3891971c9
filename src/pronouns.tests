// Who a writer's pronoun means, in whole games.
import ./game { Game }
import ./helpers { Swing, backwards, every_world, expect_lesson, forwards, story_after }

test "he isn't the one that he pushed" {
  expect forwards("Tom met Ben. He pushed Tom.") == "Ben met Tom. Tom pushed him."
  expect backwards("Tom met Ben. He pushed Tom.") == "Ben pushed Tom. Tom met him."
  expect forwards("Tom ran. He pushed Tom.") == "Tom ran. Tom pushed him."
  expect story_after(["forwards", "Mia met Zoe. She hugged Mia.", "home"])
    == "Zoe met Mia. Mia hugged her."
}

// Two characters who have the same pronoun.
const rivals = [
  ("Tom", "Ben", "He"),
  ("Mia", "my sister", "She"),
  ("the dog", "the cat", "It"),
  ("Zork", "Sam B.", "She"),
  ("my dad", "Mia's dad", "He"),
  ("Tom", "the dog", "He"),
]

test "a doer that's he, she or it is the other one, however the receiver is named" {
  (first, second, pronoun) = each(rivals)
  deed = each(
    "pushed _",
    "didn't want to push _",
    "sat on _",
    "threw a party at _",
    "gave _ a hug",
    "pushed _ and Kim",
    "pushed _ or Kim",
    "pushed _, who fell",
  )

  typed = "{pronoun} {deed.replace("_", first)}."
  expect backwards("We saw {first} and {second} today. {typed}")
    .lower_ascii()
    .starts_with("{second} ".lower_ascii())
}

test "so is one who's left out of the next event" {
  expect backwards("Tom met Ben. He ran and pushed Tom.") == "Ben pushed Tom and ran. Tom met him."
}

test "he may still be the owner of the receiver, or the receiver of another event" {
  expect backwards("Tom met Ben. He pushed Tom's dog.").starts_with("Tom pushed his dog.")
  expect backwards("Tom met Ben. He ran and Mia pushed Tom.")
    .starts_with("Mia pushed Tom and he ran.")
  expect backwards("My friend ran. She hugged her friend.").starts_with("My friend hugged her ")
}

type Step = write(doer: u8, receiver: u8) | swing(Swing)
type ShortGame = List<Step> where it.size <= 12

const doers: List<Str> = ["He", "She", "It", "He", "She", "It", "Ben", "Zoe", "A kite"]

const receivers: List<Str> = [
  "Tom", "Mia", "Zork", "a dog", "the dog", "its dog", "his dog", "her friend's dog", "the boy",
  "her mum", "my mum", "the ball",
]

test "nobody does to themselves what I didn't say that they did, in any world" (
  steps: ShortGame,
  is_taught: Bool,
) {
  var session = Game.new()
  if is_taught { _ = session.reply("teach noun boy girl") }
  for step in steps {
    _ = session.reply(match step {
      :write(doer, receiver) =>
        "{doers[Int(doer) % doers.size]} met {receivers[Int(receiver) % receivers.size]}."
      :swing(swing) => swing.name
    })
  }

  for world in every_world(session) { expect not world.lines.join(" ").contains("self") }
}

test "the box doesn't turn into Mia" {
  story = "Mia found a box. She put a frog in it."
  expect forwards(story) == "A box found Mia. A frog put her in it."
  expect backwards(story) == "Mia put a frog in a box. She found the box."
  expect forwards("Mia put a frog in it.") == "A frog put Mia in it."
  expect story_after(["Tom made a sandcastle.", "forwards", "Mia put a flag on it.", "home"])
    == "Tom made a sandcastle. A flag put Mia on it."
}

test "a pronoun after in, on or to is the one from before, whatever comes just ahead of it" {
  (earlier, nearer, pronoun) = each(
    ("the box", "a frog", "it"),
    ("the box", "his hat", "it"),
    ("the box", "a cup of tea", "it"),
    ("the box", "a frog and a worm", "it"),
    ("the boxes", "some frogs", "them"),
    ("Zoe", "my sister", "her"),
  )
  link = each("in", "on", "to", "with", "under", "next to", "on top of", "back in", "down on")
  frame = each("Tom put _", "Tom gave Ben _", "Tom saw Ben drop _", "There was _")
  typed = "Tom saw {earlier}. {frame.replace("_", nearer)} {link} {pronoun}."
  expect backwards(typed).contains(" {link} {earlier}.")
  expect story_after(["backwards", typed, "home"]).contains(" {link} {earlier}.")
}

test "nor is it a receiver, a doer or a noun of its own phrase that comes just ahead" {
  expect forwards("Mia took Zoe with her.") == "Zoe took Mia with her."
  expect backwards("Zoe met Mia. Is Zoe with her?").starts_with("Is Zoe with Mia?")
  expect backwards("Zoe met Mia. Tom saw the girl. The girl with her ran.")
    .starts_with("The girl with Zoe ran.")
  expect backwards("Tom had a cat. Mia drew a picture. Zoe saw the picture of it.")
    .starts_with("Zoe saw a picture of a cat.")
}

test "it may be a doer, an owner, or whatever is further back" {
  (typed, turned) = each(
    ("Mia took Tom with her.", "Tom took Mia with him."),
    ("Mia found a box with a frog in it.", "A box found Mia with a frog in her."),
    ("A box with a frog in it fell on Mia.", "Mia fell on a box with a frog in it."),
    ("Mia put Tom on his bike.", "Tom put Mia on his bike."),
    ("Mia told Tom about himself.", "Tom told Mia about herself."),
    ("Mia ran to Tom and round him.", "Tom ran to Mia and round her."),
    ("We hid Tom's hat behind him.", "Tom's hat hid us behind him."),
  )
  expect forwards(typed) == turned
}

test "one that has a verb of its own may mean anyone" {
  expect backwards("We had a ball. Mia hugged the dog like it was a toy.")
    == "Mia hugged the dog like it was a toy. We had a ball."
}

test "a lesson for the frog doesn't change the box's pronoun" {
  expect_lesson("teach noun frog prince", "We had a frog in it.", "We had a prince in it.")
}

test "her dad isn't her mum's dad" {
  story = "Mia fell. Her mum hugged her. Her dad tickled her."
  expect backwards(story) == "Mia's dad tickled her. Her mum hugged her. Mia fell."
  expect forwards(story) == "Mia fell. She hugged her mum. She tickled her dad."
  expect backwards("Tom fell. His dad hugged him. His mum laughed.")
    == "Tom's mum laughed. His dad hugged him. Tom fell."
  expect backwards("Tom lost his hat. Ben ran. His dog barked.")
    == "Ben's dog barked. He ran. Tom lost his hat."
}

type Relative = mum | dad | sister | brother | dog | friend
type Visit = laughs | comes_and_laughs | hugs_the_child | laughs_before_rain
type Visits = List<(Relative, Visit)> where it.size <= 8

test "a run of doers that begin with his or her all belong to one child, in every world" (
  visits: Visits,
  is_boy: Bool,
  swings: List<Swing>,
) {
  (child, his, him) = if is_boy { ("Tom", "His", "him") } else { ("Mia", "Her", "her") }
  var session = Game.new()
  for swing in swings.first_items(3) { _ = session.reply(swing.name) }
  _ = session.reply("{child} fell.")
  for (relative, visit) in visits {
    _ = session.reply(
      "{his} {relative.name} " + match visit {
        :laughs => "laughed."
        :comes_and_laughs => "came and laughed."
        :hugs_the_child => "hugged {him}."
        :laughs_before_rain => "laughed. It rained."
      }
    )
  }

  // Only the child owns anyone.
  for world in every_world(session) {
    told = world.lines.join(" ")
    expect told.count("'s") == told.count("{child}'s")
  }
}

test "the doer's owner is passed on inside a sentence, and when a swing has spelled it out" {
  expect backwards("Mia fell. Her mum came and her dad ran.").starts_with("Mia's dad ran")
  expect story_after(["Mia's mum met Ben. Tom hugged her.", "forwards", "Her dad ran.", "time"])
    .starts_with("Mia's dad ran.")
}

test "it's passed on even where the words don't settle it, but only to a next doer that it fits" {
  (typed, first) = each(
    ("Mia's mum ran. Her phone fell.", "Mia's phone fell."),
    ("Tom's mum ran. Her phone fell.", "Tom's mum's phone fell."),
    ("Mia's mum ran. She hid. Her phone fell.", "Mia's mum's phone fell."),
    ("Mia's mum ran. Zoe hid. Her phone fell.", "Zoe's phone fell."),
    ("Mia's mum ran. She hid.", "Mia's mum hid."),
  )
  expect backwards(typed).starts_with(first)
  expect forwards("Mia fell. Her mum lost her phone.")
    == "Mia fell. Her mum's phone lost Mia's mum."
}

test "they are Mia's mum and Tom" {
  story = "Mia's mum met Tom. They laughed."
  expect backwards(story) == "Mia's mum and Tom laughed. Mia's mum met Tom."
  expect forwards(story) == "Tom met Mia's mum. Mia's mum and Tom laughed."
  expect backwards("Mia's dog chased a cat. They fell.")
    == "Mia's dog and a cat fell. Mia's dog chased the cat."
  expect backwards("My mum and my dad ran. They hid.") == "My mum and my dad hid. They ran."
  expect backwards("Tom and his dog ran. They fell.") == "Tom and his dog fell. They ran."
}

// Each as it begins a sentence, and as it comes later.
const owned = [
  ("Tom", "Tom"),
  ("My dad", "my dad"),
  ("Mia's mum", "Mia's mum"),
  ("Sam's cat", "Sam's cat"),
  ("Zoe's Grandma", "Zoe's Grandma"),
  ("Ben's Grandma", "Ben's Grandma"),
  ("Our teacher", "our teacher"),
  ("The twins' dog", "the twins' dog"),
  ("Your friend's uncle's horse", "your friend's uncle's horse"),
]

test "they are the two who were there, each with the owner that I gave them" {
  (one, _) = each(owned)
  (other, later) = each(owned)
  if one == other { return }
  first = each("{one} met {later}.", "{one} and {later} ran.")
  typed = "{first} They hid."
  expect backwards(typed).starts_with("{one} and {later} hid. ")
  expect story_after(["backwards", typed, "home"]).starts_with("{one} and {later} hid. ")
}

test "so they are as a receiver or an owner" {
  expect backwards("Mia's dog chased Tom's cat. Zoe fed them.")
    .starts_with("Zoe fed Tom's cat and Mia's dog.")
  expect backwards("Mia's mum met Tom. Their bus came.")
    .starts_with("Mia's mum and Tom's bus came.")
  expect backwards("My mum and my dad ran. Their dog hid. It barked.")
    .starts_with("My mum and my dad's dog barked.")
}

test "an owner is kept if it's shared, or was given after the first mention" {
  (typed, first) = each(
    ("My mum and dad ran. They hid.", "My mum and dad hid."),
    ("Mia's cat and dog ran. It rained. The dog met Tom. They hid.", "Mia's dog and Tom hid."),
    ("Mia has a dog. Her dog and Tom ran. They hid.", "Mia's dog and Tom hid."),
    (
      "Mia has a cat. Tom has a cat. Mia's cat and Tom's cat fought. They ran.",
      "Mia's cat and Tom's cat ran.",
    ),
  )
  expect backwards(typed).starts_with(first)
  expect forwards("Mia's hat and coat hit Tom. It rained. It snowed. They hit Ava.")
    .ends_with("Ava hit Mia's hat and coat.")
}

test "an owner is one of them if they did something too, and owners may be they by themselves" {
  (typed, first) = each(
    ("Mia fell. Her mum ran. They hid.", "Mia's mum and Mia hid."),
    ("Mia fell. Her mum met Tom. They hid.", "Mia's mum and Tom hid."),
    ("Sam's mum ran. They hid.", "They hid."),
    ("The boys' ball popped. They hid.", "The boys hid."),
  )
  expect backwards(typed).starts_with(first)
}

test "owners who own each other are only spelled out once" {
  expect backwards("A dog and Tom ran. Their dog and Ben hid. They sang.")
    .starts_with("A dog and Tom's dog and Ben sang.")
  story = "A cat and a dog ran. "
    + "Their hen and their pig ran. Their cow and their fox ran. ".repeat(40)
  expect backwards(story + "They hid.").size < 100 * story.size
}
