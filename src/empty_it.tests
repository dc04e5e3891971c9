// An "it" that stands for nothing, in whole games.
import ./helpers { backwards, story_after }

test "the bike isn't my birthday" {
  story = "I got a bike. It was my birthday."
  expect story_after([story, "erase 1"]) == "It was my birthday."
  expect story_after([story, "erase 1", "undo"]) == story
  expect story_after([story, "erase 1", "undo", "backwards"]) == "It was my birthday. I got a bike."
  expect story_after([story, "erase 1", "undo", "backwards", "home"]) == story
}

test "the swing isn't my turn, though the fault is Sam's" {
  story = "We waited by the swing. It's my turn. Sam threw a stick. It wasn't his fault."
  expect story_after([story, "erase 3"])
    == "We waited by the swing. It's my turn. It wasn't Sam's fault."
  expect story_after([story, "erase 3", "erase 1"]) == "It's my turn. It wasn't Sam's fault."
}

test "the ball doesn't rain, and the den doesn't get dark" {
  story = "Ben kicked the ball. It started to rain. Tom built a den. It was getting dark."
  expect backwards(story)
    == "It was getting dark. Tom built a den. It started to rain. Ben kicked the ball."
  expect story_after([story, "backwards", "home", "erase 3", "erase 1"])
    == "It started to rain. It was getting dark."
}

test "it isn't my pencil that's not fair" {
  story = "Leo took my pencil. It was not fair."
  expect backwards(story) == "It was not fair. Leo took my pencil."
  expect story_after([story, "backwards", "erase 2", each("story", "home")]) == "It was not fair."
}

test "Mia isn't tag" {
  story = "We played tag. Mia was it. She chased Tom."
  expect backwards(story) == "Mia chased Tom. She was it. We played tag."
  expect story_after([story, "backwards", "home", "erase 1"]) == "Mia was it. She chased Tom."
}

test "the cup doesn't come home as an accident" {
  expect story_after(["Mia ran.", "backwards", "Tom broke a cup. It was an accident.", "home"])
    == "It was an accident. Tom broke a cup. Mia ran."
}

test "the bike still has a bell, and the ball is still red" {
  story = "I got a bike. It was my birthday. It had a bell. Mia has a ball. It is red."
  expect story_after([story, "erase 1"])
    == "It was my birthday. A bike had a bell. Mia has a ball. It is red."
  expect story_after([story, "erase 1", "erase 3"])
    == "It was my birthday. A bike had a bell. A ball is red."
}
