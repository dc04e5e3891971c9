import ./capitals
import ./helpers { story_after }

fn words_of(line: Str) -> List<Token> {
  usage.mark(capitals.settle(tokens.sentences(line)[0].tokens))
}

fn doer(line: Str) -> Text? {
  sentence = words_of(line)
  sentence[..(try doer_at(sentence, 0, is_eager: true)).end].map(token => token.key).join(" ")
}

// The phrase that follows a one-word doer and its verb.
fn object(line: Str) -> Text? {
  sentence = words_of(line)
  sentence[2..(try phrase_at(sentence, 2, :object)).end].map(token => token.key).join(" ")
}

test "a doer ends where its verb begins" {
  expect doer("The monkey swings.") == "the monkey"
  expect doer("The monkey bars broke.") == "the monkey bars"
  expect doer("The very old climbing frame suddenly fell.") == "the very old climbing frame"
  expect doer("The light fell.") == "the light"
  expect doer("The zorble glomps Mia.") == "the zorble"
  expect doer("Mia, Mr. Fox and I run.") == "mia , mr. fox and i"
  expect doer("Tom's dog's ball bounced.") == "tom's dog's ball"
  expect doer("The girl with the red hat ran.") == "the girl with the red hat"
  expect doer("A dog called Rex barked.") == "a dog called rex"
  expect doer("The teacher called Mia.") == "the teacher"
  expect doer("A big red ball!") is none
}

test "an object ends before the next object or event" {
  expect object("Mia chased the dog and a cat.") == "the dog and a cat"
  expect object("Mia chased the dog and a cat hid.") == "the dog"
  expect object("Mia kicks the ball and slides.") == "the ball"
  expect object("Mia likes swings and slides.") == "swings and slides"
  expect object("Mia gave the dog food.") == "the dog"
  expect object("Mia gave Tom Zoe's hat.") == "tom"
  expect object("Mia saw the top of the slide.") == "the top of the slide"
  expect object("Mia saw a dog running.") == "a dog"
  expect object("Mia likes swimming.") is none
}

test "her is an owner only when something is owned" {
  expect object("Tom found her red ball.") == "her red ball"
  expect object(each("Tom made her cry.", "Tom made her happy.", "Tom gave her sweets.")) == "her"
}

test "a noun that's spelled like a verb stays in its phrase" {
  expect object("Tom broke her watch.") == "her watch"
  expect object("Tom found a box of paints.") == "a box of paints"
  expect object("We played follow the leader.") == "follow the leader"
  expect doer("Hide and seek is fun.") == "hide and seek"
  expect doer("We hide and seek.") == "we"
}

test "a long list with no and in it is read in good time" {
  list = "{"ii, ".repeat(520)}ii."
  expect story_after([list]) == list
}

expect story_after(["Of A hannah does.", "backwards"]) == "Of a Hannah does."

const noun_scraps = [
  "A", "The", "the", "Big", "big", "Aunt", "Miss", "mia", "Zork", "Zork's", "dog", "",
]

test "any three words of a noun can be read, and the phrase ends inside the sentence" {
  front = each("", "On", "Tom saw")
  first = each(noun_scraps)
  for second in noun_scraps {
    for third in noun_scraps {
      sentence = words_of("{front} {first} {second} {third} ran")
      for at in 0..sentence.size {
        if phrase_at(sentence, at, :object) is some(found) {
          expect at < found.end <= sentence.size
        }
      }
    }
  }
}
