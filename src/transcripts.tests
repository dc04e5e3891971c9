// Whole games with lessons in them, reply for reply.
import ./helpers { replies_to }

test "the help" {
  expect replies_to(["help"]) == """
    Type a few simple sentences, like: A big dog chased Mia. She climbed up the slide.
    Then swing. You can add to the story wherever you are.
      forwards    doers and receivers change places
      sideways    things turn into their opposites
      backwards   time runs the other way
      home        swing all the way back, with everything you added
    Teach me your own opposites, for a noun, verb, adjective or adverb.
      teach noun cat dog   each turns into the other
      keep verb take       it stays as it is
      forget noun cat      back to what I knew before
    Type erase 2 to rub out the second sentence.
    You can also type story, lessons, undo, new, help or quit.

    """
}

test "verbs that are taught upside down" {
  lines: List<Text> = [
    "Mia tickled Tom. Ben scratches the dog. Zoe is tickling Ava. Max had a scratch. "
      + "Lily TICKLED Ben. Ava sang. Tom has hummed.",
    "sideways",
    "teach verb tickle scratch",
    "Teach verb SING hum!",
    "lessons",
    "sideways",
    "quit",
  ]
  expect replies_to(lines) == """
    (The story has 7 sentences.)
    Over the bar, sideways! Things turn into their opposites.
    Inside out (sideways):
        Mia tickled Tom.
        Ben scratches the dog.
        Zoe is tickling Ava.
        Max had a scratch.
        Lily TICKLED Ben.
        Ava sang.
        Tom has hummed.

    Learned.
    Inside out (sideways):
        Mia scratched Tom.
        Ben tickles the dog.
        Zoe is scratching Ava.
        Max had a scratch.
        Lily SCRATCHED Ben.
        Ava sang.
        Tom has hummed.

    Learned.
    Inside out (sideways):
        Mia scratched Tom.
        Ben tickles the dog.
        Zoe is scratching Ava.
        Max had a scratch.
        Lily SCRATCHED Ben.
        Ava hummed.
        Tom has sung.

    Your lessons:
        teach verb tickle scratch
        teach verb sing hum

    Back over the bar, sideways! The opposites turn back.
    The real afternoon:
        Mia tickled Tom.
        Ben scratches the dog.
        Zoe is tickling Ava.
        Max had a scratch.
        Lily TICKLED Ben.
        Ava sang.
        Tom has hummed.

    You jump off the swing. Goodbye!
    """
}

test "new adjectives, adverbs and nouns" {
  lines: List<Text> = [
    "teach adjective old new",
    "teach adjective purple orange",
    "teach adverb wildly calmly",
    "teach noun daisy weed",
    "An old gate creaked. A young duck chased a purple owl. Tom hopped wildly. "
      + "Ben ate an orange. Daisy picked a daisy.",
    "sideways",
    "home",
    "quit",
  ]
  expect replies_to(lines) == """
    Learned.
    There's no story yet. Type a sentence to begin one.

    Learned.
    There's no story yet. Type a sentence to begin one.

    Learned.
    There's no story yet. Type a sentence to begin one.

    Learned.
    There's no story yet. Type a sentence to begin one.

    (The story has 5 sentences.)
    Over the bar, sideways! Things turn into their opposites.
    Inside out (sideways):
        A new gate creaked.
        An old duck chased an orange owl.
        Tom hopped calmly.
        Ben ate an orange.
        Daisy picked a weed.

    Back over the bar, sideways! The opposites turn back.
    The real afternoon:
        An old gate creaked.
        A young duck chased a purple owl.
        Tom hopped wildly.
        Ben ate an orange.
        Daisy picked a daisy.

    You jump off the swing. Goodbye!
    """
}

test "plurals and pronouns" {
  lines: List<Text> = [
    "teach noun boy girl",
    "teach noun cat mouse",
    "The cats chased me. A boy lost his hat. He cried.",
    "sideways",
    "She hugged a cat.",
    "home",
    "quit",
  ]
  expect replies_to(lines) == """
    Learned.
    There's no story yet. Type a sentence to begin one.

    Learned.
    There's no story yet. Type a sentence to begin one.

    (The story has 3 sentences.)
    Over the bar, sideways! Things turn into their opposites.
    Inside out (sideways):
        The mice chased me.
        A girl found her hat.
        She laughed.

    (The story has 4 sentences. Type home to see what you did to the real afternoon.)
    Back over the bar, sideways! The opposites turn back.
    The real afternoon:
        The cats chased me.
        A boy lost his hat.
        He cried.
      * He hugged a mouse.
    (* came back with you from over the bar)

    You jump off the swing. Goodbye!
    """
}

test "keep and forget" {
  lines: List<Text> = [
    "Mia took a photo from the bag. Tom threw the ball to Ben. Zoe took off her hat. "
      + "Max gave the kite to Ava. Dad took me home.",
    "sideways",
    "keep verb take",
    "teach verb throw kick",
    "forget verb kick",
    "lessons",
    "home",
    "quit",
  ]
  expect replies_to(lines) == """
    (The story has 5 sentences.)
    Over the bar, sideways! Things turn into their opposites.
    Inside out (sideways):
        Mia gave a photo to the bag.
        Tom caught the ball from Ben.
        Zoe put on her hat.
        Max took the kite from Ava.
        Dad took me home.

    Learned.
    Inside out (sideways):
        Mia took a photo from the bag.
        Tom caught the ball from Ben.
        Zoe put on her hat.
        Max took the kite from Ava.
        Dad took me home.

    Learned.
    Inside out (sideways):
        Mia took a photo from the bag.
        Tom kicked the ball to Ben.
        Zoe put on her hat.
        Max took the kite from Ava.
        Dad took me home.

    Forgotten.
    Inside out (sideways):
        Mia took a photo from the bag.
        Tom caught the ball from Ben.
        Zoe put on her hat.
        Max took the kite from Ava.
        Dad took me home.

    Your lessons:
        keep verb take

    Back over the bar, sideways! The opposites turn back.
    The real afternoon:
        Mia took a photo from the bag.
        Tom threw the ball to Ben.
        Zoe took off her hat.
        Max gave the kite to Ava.
        Dad took me home.

    You jump off the swing. Goodbye!
    """
}

test "a lesson that's replaced, undone and kept by new" {
  lines: List<Text> = [
    "lessons",
    "A red bus passed a blue car. A green frog hopped.",
    "teach adjective red blue",
    "keep verb walk",
    "sideways",
    "teach adjective green red",
    "lessons",
    "undo",
    "new",
    "lessons",
    "Mia walked to a red gate.",
    "sideways",
    "home",
    "quit",
  ]
  expect replies_to(lines) == """
    There are no lessons yet.
    (The story has 2 sentences.)
    Learned.
    The real afternoon:
        A red bus passed a blue car.
        A green frog hopped.

    Learned.
    The real afternoon:
        A red bus passed a blue car.
        A green frog hopped.

    Over the bar, sideways! Things turn into their opposites.
    Inside out (sideways):
        A blue bus passed a red car.
        A green frog hopped.

    Learned.
    Inside out (sideways):
        A green bus passed a blue car.
        A red frog hopped.

    Your lessons:
        keep verb walk
        teach adjective green red

    Undone.
    Inside out (sideways):
        A blue bus passed a red car.
        A green frog hopped.

    A new afternoon begins. (Type undo if you want the old one back.)
    Your lessons:
        teach adjective red blue
        keep verb walk

    (The story has 1 sentence.)
    Over the bar, sideways! Things turn into their opposites.
    Inside out (sideways):
        Mia walked to a blue gate.

    Back over the bar, sideways! The opposites turn back.
    The real afternoon:
        Mia walked to a red gate.

    You jump off the swing. Goodbye!
    """
}

test "what was written upside down" {
  lines: List<Text> = [
    "Ben sang.",
    "sideways",
    "A purple cat tickled Ben.",
    "home",
    "teach adjective purple orange",
    "teach verb sing hum",
    "sideways",
    "forget adjective orange",
    "home",
    "quit",
  ]
  expect replies_to(lines) == """
    (The story has 1 sentence.)
    Over the bar, sideways! Things turn into their opposites.
    Inside out (sideways):
        Ben sang.

    (The story has 2 sentences. Type home to see what you did to the real afternoon.)
    Back over the bar, sideways! The opposites turn back.
    The real afternoon:
        Ben sang.
      * A purple cat tickled Ben.
    (* came back with you from over the bar)

    Learned.
    The real afternoon:
        Ben sang.
      * An orange cat tickled Ben.
    (* came back with you from over the bar)

    Learned.
    The real afternoon:
        Ben sang.
      * An orange cat tickled Ben.
    (* came back with you from over the bar)

    Over the bar, sideways! Things turn into their opposites.
    Inside out (sideways):
        Ben hummed.
        A purple cat tickled Ben.

    Forgotten.
    Inside out (sideways):
        Ben hummed.
        A purple cat tickled Ben.

    Back over the bar, sideways! The opposites turn back.
    The real afternoon:
        Ben sang.
      * A purple cat tickled Ben.
    (* came back with you from over the bar)

    You jump off the swing. Goodbye!
    """
}

test "new words under every swing" {
  lines: List<Text> = [
    "A sparkly dragon zapped the wizard. The dogs glomp Mia. Tom is zapping me.",
    "teach adjective sparkly dusty",
    "teach verb zap glomp",
    "forwards",
    "sideways",
    "home",
    "quit",
  ]
  expect replies_to(lines) == """
    (The story has 3 sentences.)
    Learned.
    The real afternoon:
        A sparkly dragon zapped the wizard.
        The dogs glomp Mia.
        Tom is zapping me.

    Learned.
    The real afternoon:
        A sparkly dragon zapped the wizard.
        The dogs glomp Mia.
        Tom is zapping me.

    Over the bar, forwards! Doers and receivers change places.
    Inside out (forwards):
        The wizard zapped a sparkly dragon.
        Mia glomps the dogs.
        I am zapping Tom.

    Over the bar, sideways! Things turn into their opposites.
    Inside out (forwards, sideways):
        The wizard glomped a dusty dragon.
        Mia zaps the dogs.
        I am glomping Tom.

    Back over the bar, sideways! The opposites turn back.
    Inside out (forwards):
        The wizard zapped a sparkly dragon.
        Mia glomps the dogs.
        I am zapping Tom.

    Back over the bar, forwards! Doers and receivers change back.
    The real afternoon:
        A sparkly dragon zapped the wizard.
        The dogs glomp Mia.
        Tom is zapping me.

    You jump off the swing. Goodbye!
    """
}

test "refusals and mistyped commands" {
  lines: List<Text> = [
    "teach verb like love",
    "teach noun cat cat",
    "teach noun r2d2 robot",
    "teach noun morning night",
    "keep verb have",
    "teach adjective the big",
    "teach noun she dog",
    "teach verb ran hop",
    "keep noun cats",
    "teach cat dog",
    "teach verb tickle",
    "keep verb take give",
    "forget like",
    "forget noun like",
    "lessons",
    "undo",
    "lessons",
    "Keep off the grass.",
    "Teach me a song!",
    "quit",
  ]
  expect replies_to(lines) == """
    Learned.
    There's no story yet. Type a sentence to begin one.

    I can't learn that. Try plain words, like run, cat or big.
    I can't learn that. Try plain words, like run, cat or big.
    I can't learn that. Try plain words, like run, cat or big.
    I can't learn that. Try plain words, like run, cat or big.
    I can't learn that. Try plain words, like run, cat or big.
    I can't learn that. Try plain words, like run, cat or big.
    I can't learn that. Try plain words, like run, cat or big.
    I can't learn that. Try plain words, like run, cat or big.
    I don't know that command. Type help, or end it with . or ! to add it to the story.
    I don't know that command. Type help, or end it with . or ! to add it to the story.
    I don't know that command. Type help, or end it with . or ! to add it to the story.
    I don't know that command. Type help, or end it with . or ! to add it to the story.
    I have no lesson for that word.
    Your lessons:
        teach verb like love

    Undone.
    There's no story yet. Type a sentence to begin one.

    There are no lessons yet.
    (The story has 1 sentence.)
    (The story has 2 sentences.)
    You jump off the swing. Goodbye!
    """
}
