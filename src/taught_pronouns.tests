import ./helpers { expect_taught, story_after }

// For a doer, a receiver, an owner and oneself.
const he: List<Text> = ["he", "him", "his", "himself"]
const she: List<Text> = ["she", "her", "her", "herself"]
const it: List<Text> = ["it", "it", "its", "itself"]

fn story_of(noun: Str, pronouns: [Text]) -> Text {
  [subject, object, owner, reflexive] = pronouns else panic("there are four")
  "The {noun} had {owner} tea. Then {subject} hurt {reflexive}. We hugged {object}. "
    + "The {noun} hops, doesn't {subject}?"
}

test "pronouns follow a noun that's only for a he or only for a she" {
  (noun, pronouns) = each(
    ("boy", he),
    ("queen", she),
    ("cat", it),
    ("cat", he),
    ("teacher", she),
    ("ball", it),
    ("goblin", it),
    ("goblin", he),
  )
  (other, other_pronouns) = each(("girl", she), ("wizard", he), ("niece", she))
  expect_taught(
    ["teach noun {noun} {other}"],
    story_of(noun, pronouns),
    story_of(other, other_pronouns),
  )
}

test "otherwise pronouns stay" {
  (noun, pronouns) = each(("boy", he), ("queen", she), ("dog", it), ("dog", he))
  other = each("cat", "teacher", "ball", "goblin", "daisy")
  expect_taught(["teach noun {noun} {other}"], story_of(noun, pronouns), story_of(other, pronouns))
}

test "so do those of a plural, and of anyone else" {
  expect_taught(
    ["teach noun boy girl"],
    "The boys had their tea. Tom saw a boy. He hid.",
    "The girls had their tea. Tom saw a girl. He hid.",
  )
}

test "a pronoun that's written upside down comes home for the same character" {
  (lesson, typed, added, home) = each(
    ("boy girl", "A boy lost his hat.", "She hugged a cat.", "He hugged a cat."),
    ("boy cat", "A boy hid.", "It licked its paw.", "He licked his paw."),
    ("boy cat", "A boy had his tea.", "He sang.", "He sang."),
    ("boy cat", "A cat had its tea.", "He sang.", "It sang."),
    ("boy cat", "A cat hid.", "He sang.", "He sang."),
  )
  expect story_after(["teach noun {lesson}", typed, "sideways", added, "home"]) == "{typed} {home}"
}

test "they follow under the other swings too, and keep a shout" {
  lines: List<Str> = ["teach noun boy girl", "A boy hid. HE hugged the dog.", "sideways"]
  expect story_after(lines + ["forwards"]) == "A girl hid. The dog hugged HER."
  expect story_after(lines + ["backwards"]) == "A girl hugged the dog. She hid."
}

test "a pronoun that would now be taken for someone else is spelled out" {
  (typed, turned) = each(
    ("Mia hugged a boy. He sang.", "Mia hugged a girl. The girl sang."),
    ("A boy hugged Mia. She sang.", "A girl hugged Mia. Mia sang."),
    ("Mia showed a boy his hat.", "Mia showed a girl the girl's hat."),
  )
  expect_taught(["teach noun boy girl"], typed, turned)
}

test "one that's as clear as the writer made it isn't" {
  (typed, turned) = each(
    ("A boy hugged Mia. He sang.", "A girl hugged Mia. She sang."),
    ("A boy hugged a girl. She sang.", "A girl hugged a boy. He sang."),
    ("Mia saw a boy. She hugged him.", "Mia saw a girl. She hugged her."),
    ("A boy saw another boy. We hugged him.", "A girl saw another girl. We hugged her."),
    ("Mia saw a boy and his dog.", "Mia saw a girl and her dog."),
    ("The boy who had his hat sang.", "The girl who had her hat sang."),
    ("Mia saw Zoe. We hugged her.", "Mia saw Zoe. We hugged her."),
  )
  expect_taught(["teach noun boy girl"], typed, turned)
}

test "pronouns follow in speech, whether the noun is inside it or came before" {
  (noun, pronouns) = each(("boy", he), ("girl", she), ("cat", it))
  (other, other_pronouns) = each(("queen", she), ("wizard", he))
  frame = each(`Mia said, "#"`, `The _ hid. We said, "@ sang, and we hugged %."`)
  expect_taught(
    ["teach noun {noun} {other}"],
    in_frame(frame, noun, pronouns),
    in_frame(frame, other, other_pronouns),
  )
}

fn in_frame(frame: Str, noun: Str, pronouns: [Text]) -> Text {
  frame
    .replace("#", story_of(noun, pronouns))
    .replace("_", noun)
    .replace("@", pronouns[0])
    .replace("%", pronouns[1])
}

test "so do his and hers by themselves, and a pronoun with its verb" {
  (typed, turned) = each(
    ("A boy said the hat was his.", "A girl said the hat was hers."),
    ("A girl said the hat was hers.", "A boy said the hat was his."),
    (
      `A boy hid. "HE'S here! He'll hop," said Mia.`,
      `A girl hid. "SHE'S here! She'll hop," said Mia.`,
    ),
  )
  expect_taught(["teach noun boy girl"], typed, turned)
}

test "a pronoun in speech stays if it's for someone else" {
  (typed, turned) = each(
    (`A boy said, "Tom had his tea."`, `A girl said, "Tom had his tea."`),
    (`A boy said, "He hid."`, `A girl said, "He hid."`),
    (`A cat hid. "It rained," said Mia.`, `A king hid. "It rained," said Mia.`),
  )
  expect_taught(["teach noun boy girl", "teach noun cat king"], typed, turned)
}
