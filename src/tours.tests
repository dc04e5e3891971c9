// Whole games, reply for reply, that go through each part of the program.
import ./helpers { replies_to }

test "each command's reply, from an empty story to the way home" {
  lines: List<Text> = [
    "undo",
    "story",
    "help",
    "",
    "...",
    "swing",
    "swing sidewys",
    "forwrds",
    "Tom\u{7} hid.",
    "Mia pushed Tom. Zoe laughed.",
    "home",
    "roles",
    "Swing OPPOSITES!",
    "go time",
    "story",
    "home",
    "quit",
  ]
  expect replies_to(lines) == """
    There's nothing to undo.
    There's no story yet. Type a sentence to begin one.

    Type a few simple sentences, like: A big dog chased Mia. She climbed up the slide.
    Then swing. You can add to the story wherever you are.
      forwards    doers and receivers change places
      sideways    things turn into their opposites
      backwards   time runs the other way
      home        swing all the way back, with everything you added
    Teach me your own opposites, for a noun, verb, adjective or adverb.
      teach noun cat dog   each turns into the other
      keep verb take       it stays as it is
      forget noun cat      back to what I knew before
    Type erase 2 to rub out the second sentence.
    You can also type story, lessons, undo, new, help or quit.

    Which way? You can swing forwards, sideways or backwards.
    Which way? You can swing forwards, sideways or backwards.
    I don't know that command. Type help, or end it with . or ! to add it to the story.
    That line has a character that I can't read. Please type it again.
    (The story has 2 sentences.)
    The real afternoon:
        Mia pushed Tom.
        Zoe laughed.

    Over the bar, forwards! Doers and receivers change places.
    Inside out (forwards):
        Tom pushed Mia.
        Zoe laughed.

    Over the bar, sideways! Things turn into their opposites.
    Inside out (forwards, sideways):
        Tom pulled Mia.
        Zoe cried.

    Over the bar, backwards! Time runs the other way.
    Inside out (forwards, sideways, backwards):
        Zoe cried.
        Tom pulled Mia.

    Inside out (forwards, sideways, backwards):
        Zoe cried.
        Tom pulled Mia.

    Back over the bar, backwards! Time runs the right way again.
    Inside out (forwards, sideways):
        Tom pulled Mia.
        Zoe cried.

    Back over the bar, sideways! The opposites turn back.
    Inside out (forwards):
        Tom pushed Mia.
        Zoe laughed.

    Back over the bar, forwards! Doers and receivers change back.
    The real afternoon:
        Mia pushed Tom.
        Zoe laughed.

    You jump off the swing. Goodbye!
    """
}

test "leaving brings home what was written with time reversed, and moves the a" {
  lines: List<Text> = ["A dog barked. Mia ran.", "backwards", "The dog yawned. Zoe sang.", "quit"]
  expect replies_to(lines) == """
    (The story has 2 sentences.)
    Over the bar, backwards! Time runs the other way.
    Inside out (backwards):
        Mia ran.
        A dog barked.

    (The story has 4 sentences. Type home to see what you did to the real afternoon.)
    Back over the bar, backwards! Time runs the right way again.
    The real afternoon:
      * Zoe sang.
      * A dog yawned.
        The dog barked.
        Mia ran.
    (* came back with you from over the bar)

    You jump off the swing. Goodbye!
    """
}

test "backwards reverses events, apart from those that lean on another" {
  lines: List<Text> = [
    "First Mia sang before lunch. Tom fell and Zoe laughed. Then Ben hid. "
      + "If Ava runs, Max hides. Lily said that Sam hid.",
    "backwards",
    "home",
    "quit",
  ]
  expect replies_to(lines) == """
    (The story has 5 sentences.)
    Over the bar, backwards! Time runs the other way.
    Inside out (backwards):
        Lily said that Sam hid.
        If Ava runs, Max hides.
        Ben hid.
        Then Zoe laughed and Tom fell.
        Finally Mia sang after lunch.

    Back over the bar, backwards! Time runs the right way again.
    The real afternoon:
        First Mia sang before lunch.
        Tom fell and Zoe laughed.
        Then Ben hid.
        If Ava runs, Max hides.
        Lily said that Sam hid.

    You jump off the swing. Goodbye!
    """
}

test "questions, tags, speech and contractions go forwards and sideways" {
  lines: List<Text> = [
    "Does the dog like cats? Mia pushed Tom, didn't she? \"I love you,\" said Ben to Zoe. "
      + "I'm chasing the ducks. Ava picked up the ball.",
    "forwards",
    "sideways",
    "home",
    "quit",
  ]
  expect replies_to(lines) == """
    (The story has 5 sentences.)
    Over the bar, forwards! Doers and receivers change places.
    Inside out (forwards):
        Do cats like the dog?
        Tom pushed Mia, didn't he?
        "I love you," said Zoe to Ben.
        The ducks are chasing me.
        The ball picked up Ava.

    Over the bar, sideways! Things turn into their opposites.
    Inside out (forwards, sideways):
        Do cats dislike the dog?
        Tom pulled Mia, didn't he?
        "I hate you," said Zoe to Ben.
        The ducks are chasing me.
        The ball put down Ava.

    Back over the bar, sideways! The opposites turn back.
    Inside out (forwards):
        Do cats like the dog?
        Tom pushed Mia, didn't he?
        "I love you," said Zoe to Ben.
        The ducks are chasing me.
        The ball picked up Ava.

    Back over the bar, forwards! Doers and receivers change back.
    The real afternoon:
        Does the dog like cats?
        Mia pushed Tom, didn't she?
        "I love you," said Ben to Zoe.
        I'm chasing the ducks.
        Ava picked up the ball.

    You jump off the swing. Goodbye!
    """
}

test "an it that stands for nothing stays, whether it's the weather or my turn" {
  lines: List<Text> = [
    "I got a bike. It was a sunny day. It rained. It was late. There was a puddle. "
      + "Was it my turn?",
    "sideways",
    "home",
    "backwards",
    "home",
    "erase 1",
    "quit",
  ]
  expect replies_to(lines) == """
    (The story has 6 sentences.)
    Over the bar, sideways! Things turn into their opposites.
    Inside out (sideways):
        I got a bike.
        It was a rainy night.
        It rained.
        It was early.
        There was a puddle.
        Was it my turn?

    Back over the bar, sideways! The opposites turn back.
    The real afternoon:
        I got a bike.
        It was a sunny day.
        It rained.
        It was late.
        There was a puddle.
        Was it my turn?

    Over the bar, backwards! Time runs the other way.
    Inside out (backwards):
        Was it my turn?
        There was a puddle.
        It was late.
        It rained.
        It was a sunny day.
        I got a bike.

    Back over the bar, backwards! Time runs the right way again.
    The real afternoon:
        I got a bike.
        It was a sunny day.
        It rained.
        It was late.
        There was a puddle.
        Was it my turn?

    Erased: I got a bike.
    The real afternoon:
        It was a sunny day.
        It rained.
        It was late.
        There was a puddle.
        Was it my turn?

    You jump off the swing. Goodbye!
    """
}

test "take turns for sweets, but for ducks only if it says from whom" {
  lines: List<Text> = [
    "Mia found some sweets. Tom took them. Zoe fed the ducks. Ben took them. "
      + "Ava took them from Max.",
    "sideways",
    "home",
    "quit",
  ]
  expect replies_to(lines) == """
    (The story has 5 sentences.)
    Over the bar, sideways! Things turn into their opposites.
    Inside out (sideways):
        Mia lost some sweets.
        Tom gave them.
        Zoe fed the ducks.
        Ben took them.
        Ava gave them to Max.

    Back over the bar, sideways! The opposites turn back.
    The real afternoon:
        Mia found some sweets.
        Tom took them.
        Zoe fed the ducks.
        Ben took them.
        Ava took them from Max.

    You jump off the swing. Goodbye!
    """
}

test "a pronoun follows a taught noun in speech too, but the it of in it isn't the frog" {
  lines: List<Text> = [
    "teach noun boy girl",
    "teach noun frog prince",
    "A boy said the hat was his. \"He hid,\" said Tom. Zoe found a box. "
      + "Ben said, \"We put a frog in it.\"",
    "sideways",
    "home",
    "quit",
  ]
  expect replies_to(lines) == """
    Learned.
    There's no story yet. Type a sentence to begin one.

    Learned.
    There's no story yet. Type a sentence to begin one.

    (The story has 4 sentences.)
    Over the bar, sideways! Things turn into their opposites.
    Inside out (sideways):
        A girl said the hat was hers.
        "She hid," said Tom.
        Zoe lost a box.
        Ben said, "We put a prince in it."

    Back over the bar, sideways! The opposites turn back.
    The real afternoon:
        A boy said the hat was his.
        "He hid," said Tom.
        Zoe found a box.
        Ben said, "We put a frog in it."

    You jump off the swing. Goodbye!
    """
}

test "an erased sentence stays gone while a lesson splits and joins its line" {
  lines: List<Text> = [
    "Mia zorbles at 3 p.m. Tom hid. Zoe sang. Ben ran. He's happy.",
    "erase 3",
    "keep verb zorble",
    "erase 1",
    "forget verb zorble",
    "undo",
    "undo",
    "quit",
  ]
  expect replies_to(lines) == """
    (The story has 4 sentences.)
    Erased: Ben ran.
    The real afternoon:
        Mia zorbles at 3 p.m. Tom hid.
        Zoe sang.
        Ben is happy.

    Learned.
    The real afternoon:
        Mia zorbles at 3 p.m.
        Tom hid.
        Zoe sang.
        Ben is happy.

    Erased: Mia zorbles at 3 p.m.
    The real afternoon:
        Tom hid.
        Zoe sang.
        Ben is happy.

    Forgotten.
    The real afternoon:
        Tom hid.
        Zoe sang.
        Ben is happy.

    Undone.
    The real afternoon:
        Tom hid.
        Zoe sang.
        Ben is happy.

    Undone.
    The real afternoon:
        Mia zorbles at 3 p.m.
        Tom hid.
        Zoe sang.
        Ben is happy.

    You jump off the swing. Goodbye!
    """
}
