// Erasing one sentence, in whole games.
import ./helpers { replies_to }

test "the mistake in the middle of a line is erased" {
  lines: List<Text> = [
    "Mia pushed Tom. The dgo barked. The big duck chased Ben.",
    "erase 2",
    "Zoe laughed.",
    "forwards",
    "home",
    "quit",
  ]
  expect replies_to(lines) == """
    (The story has 3 sentences.)
    Erased: The dgo barked.
    The real afternoon:
        Mia pushed Tom.
        The big duck chased Ben.

    (The story has 3 sentences.)
    Over the bar, forwards! Doers and receivers change places.
    Inside out (forwards):
        Tom pushed Mia.
        Ben chased the big duck.
        Zoe laughed.

    Back over the bar, forwards! Doers and receivers change back.
    The real afternoon:
        Mia pushed Tom.
        The big duck chased Ben.
        Zoe laughed.

    You jump off the swing. Goodbye!
    """
}

test "erase counts from the top of the story as it's shown" {
  lines: List<Text> = [
    "Mia pushed Tom. The big duck chased Ben. Zoe laughed.",
    "backwards",
    "sideways",
    "erase 1",
    "home",
    "quit",
  ]
  expect replies_to(lines) == """
    (The story has 3 sentences.)
    Over the bar, backwards! Time runs the other way.
    Inside out (backwards):
        Zoe laughed.
        The big duck chased Ben.
        Mia pushed Tom.

    Over the bar, sideways! Things turn into their opposites.
    Inside out (backwards, sideways):
        Zoe cried.
        The small duck chased Ben.
        Mia pulled Tom.

    Erased: Zoe cried.
    Inside out (backwards, sideways):
        The small duck chased Ben.
        Mia pulled Tom.

    Back over the bar, sideways! The opposites turn back.
    Inside out (backwards):
        The big duck chased Ben.
        Mia pushed Tom.

    Back over the bar, backwards! Time runs the right way again.
    The real afternoon:
        Mia pushed Tom.
        The big duck chased Ben.

    You jump off the swing. Goodbye!
    """
}

test "the other sentences keep their stars" {
  lines: List<Text> = [
    "Mia pushed Tom. Zoe laughed.",
    "forwards",
    "The old owl tickled Ben. The cat licked Sam.",
    "home",
    "erase 2",
    "erase 2",
    "forwards",
    "erase 2",
    "home",
    "quit",
  ]
  expect replies_to(lines) == """
    (The story has 2 sentences.)
    Over the bar, forwards! Doers and receivers change places.
    Inside out (forwards):
        Tom pushed Mia.
        Zoe laughed.

    (The story has 4 sentences. Type home to see what you did to the real afternoon.)
    Back over the bar, forwards! Doers and receivers change back.
    The real afternoon:
        Mia pushed Tom.
        Zoe laughed.
      * Ben tickled the old owl.
      * Sam licked the cat.
    (* came back with you from over the bar)

    Erased: Zoe laughed.
    The real afternoon:
        Mia pushed Tom.
      * Ben tickled the old owl.
      * Sam licked the cat.
    (* came back with you from over the bar)

    Erased: Ben tickled the old owl.
    The real afternoon:
        Mia pushed Tom.
      * Sam licked the cat.
    (* came back with you from over the bar)

    Over the bar, forwards! Doers and receivers change places.
    Inside out (forwards):
        Tom pushed Mia.
        The cat licked Sam.

    Erased: The cat licked Sam.
    Inside out (forwards):
        Tom pushed Mia.

    Back over the bar, forwards! Doers and receivers change back.
    The real afternoon:
        Mia pushed Tom.

    You jump off the swing. Goodbye!
    """
}

test "a number that no sentence has, and lines that only begin with erase" {
  lines: List<Text> = [
    "erase 1",
    "Mia pushed Tom. Zoe laughed.",
    "erase 0",
    "erase 3",
    "erase 99999999999999999999999",
    "erase",
    "erase two",
    "erase 1 2",
    "erase -1",
    "Erase the board.",
    "erase 4",
    "undo",
    "undo",
    "quit",
  ]
  expect replies_to(lines) == """
    There's no sentence with that number.
    (The story has 2 sentences.)
    There's no sentence with that number.
    There's no sentence with that number.
    There's no sentence with that number.
    I don't know that command. Type help, or end it with . or ! to add it to the story.
    I don't know that command. Type help, or end it with . or ! to add it to the story.
    I don't know that command. Type help, or end it with . or ! to add it to the story.
    I don't know that command. Type help, or end it with . or ! to add it to the story.
    (The story has 3 sentences.)
    There's no sentence with that number.
    Undone.
    The real afternoon:
        Mia pushed Tom.
        Zoe laughed.

    Undone.
    There's no story yet. Type a sentence to begin one.

    You jump off the swing. Goodbye!
    """
}

test "erasing the whole story, and undoing it, in another world" {
  lines: List<Text> = [
    "Mia pushed Tom. Zoe laughed.",
    "sideways",
    "ERASE 1!",
    "Erase 1.",
    "undo",
    "undo",
    "home",
    "quit",
  ]
  expect replies_to(lines) == """
    (The story has 2 sentences.)
    Over the bar, sideways! Things turn into their opposites.
    Inside out (sideways):
        Mia pulled Tom.
        Zoe cried.

    Erased: Mia pulled Tom.
    Inside out (sideways):
        Zoe cried.

    Erased: Zoe cried.
    There's no story yet. Type a sentence to begin one.

    Undone.
    Inside out (sideways):
        Zoe cried.

    Undone.
    Inside out (sideways):
        Mia pulled Tom.
        Zoe cried.

    Back over the bar, sideways! The opposites turn back.
    The real afternoon:
        Mia pushed Tom.
        Zoe laughed.

    You jump off the swing. Goodbye!
    """
}

test "only one of two sentences that are alike is erased" {
  lines: List<Text> = [
    "Zoe laughed. The cat licked Sam. Zoe laughed. Mia pushed Tom.",
    "erase 3",
    "sideways",
    "teach noun cat mouse",
    "undo",
    "home",
    "quit",
  ]
  expect replies_to(lines) == """
    (The story has 4 sentences.)
    Erased: Zoe laughed.
    The real afternoon:
        Zoe laughed.
        The cat licked Sam.
        Mia pushed Tom.

    Over the bar, sideways! Things turn into their opposites.
    Inside out (sideways):
        Zoe cried.
        The cat licked Sam.
        Mia pulled Tom.

    Learned.
    Inside out (sideways):
        Zoe cried.
        The mouse licked Sam.
        Mia pulled Tom.

    Undone.
    Inside out (sideways):
        Zoe cried.
        The cat licked Sam.
        Mia pulled Tom.

    Back over the bar, sideways! The opposites turn back.
    The real afternoon:
        Zoe laughed.
        The cat licked Sam.
        Mia pushed Tom.

    You jump off the swing. Goodbye!
    """
}
