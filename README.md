# Over the Top Bar

Children say that if you swing right over the bar, the world turns inside out. This is a story game
for a young writer, played in a terminal. You type a few simple sentences, swing, and read what
became of them. Anything that you add while you're upside down is carried back with you.

## How to play
Build the program with `stet build`, and run `tmp/main`. It prints a welcome, and then answers each
line that you type. It saves nothing.

| Type | To |
|-|-|
| any sentences | add them to the story, wherever you are |
| `forwards` or `roles` | exchange doer and receiver |
| `sideways` or `opposites` | turn words into their opposites |
| `backwards` or `time` | reverse the order of events |
| `home` | turn back each swing, latest first |
| `erase 2` | rub out the second sentence that you see, from every world |
| `teach noun cat dog` | make each word turn into the other, sideways |
| `keep verb take` | make a word stay as it is |
| `forget noun cat` | drop the lesson that has that word |
| `lessons` | list the lessons, oldest first |
| `story` | show the story |
| `undo` | take back the last line that changed anything |
| `new` | start another story, with the same lessons |
| `help` | list the commands |
| `quit` | swing home and leave, as the end of the input also does |

Each game below starts just after the welcome, and has `>` in front of what the writer types.

    > A big dog chased Mia. She climbed up the slide.
    (The story has 2 sentences.)
    > forwards
    Over the bar, forwards! Doers and receivers change places.
    Inside out (forwards):
        Mia chased a big dog.
        The slide climbed up her.

    > sideways
    Over the bar, sideways! Things turn into their opposites.
    Inside out (forwards, sideways):
        Mia chased a small dog.
        The slide climbed down her.

    > An old duck tickled her.
    (The story has 3 sentences. Type home to see what you did to the real afternoon.)
    > home
    Back over the bar, sideways! The opposites turn back.
    Inside out (forwards):
        Mia chased a big dog.
        The slide climbed up her.
        A young duck tickled her.

    Back over the bar, forwards! Doers and receivers change back.
    The real afternoon:
        A big dog chased Mia.
        She climbed up the slide.
      * She tickled a young duck.
    (* came back with you from over the bar)

## Erasing a sentence
`erase` counts from the top of the story as it's shown now, and works in any world. `undo` brings
the sentence back.

A pronoun keeps the character that the program took it for. Where it would now be taken for somebody
else, or for nobody, the name or the noun takes its place, as you spelled it.

    > Ben ran. Tom pushed Mia. He said sorry.
    (The story has 3 sentences.)
    > erase 2
    Erased: Tom pushed Mia.
    The real afternoon:
        Ben ran.
        Tom said sorry.

A pronoun in speech is never replaced, and nor is "our" or the "his" of "it was his".

## Teaching it your own opposites
A lesson is for a noun, a verb, an adjective or an adverb. It applies at once to the whole story,
including what you wrote upside down, and lasts until you forget it or leave.

    > A boy tickled his cats.
    (The story has 1 sentence.)
    > sideways
    Over the bar, sideways! Things turn into their opposites.
    Inside out (sideways):
        A boy tickled his cats.

    > teach noun boy girl
    Learned.
    Inside out (sideways):
        A girl tickled her cats.

    > teach noun cat mouse
    Learned.
    Inside out (sideways):
        A girl tickled her mice.

## An "it" that stands for nothing
After "I got a bike", the "it" of "It was red" or "It was Tom's" means the bike, so a swing or an
erase may put the bike in its place. But an "it" on this list stands for nothing, and always stays:
- A form of be joins it to somebody or something, on either side, as in "It was my birthday", "It
  was Ben" and "Mia was it".
- It rains, snows or gets dark, as in "It started to rain".
- It's fair or unfair.

A helper, a "not", an adverb or a contraction makes no difference, and nor does being asked or
reported, as in "Was it my turn?" and "Mia said it was her turn". Plain talk of the weather or the
time stays too, as in "It was sunny" and "It was late".

## The limits of its English
The program knows a playground's worth of English, and guesses at the rest. These are the kinds of
thing that it still gets wrong. Swinging home still restores what you typed there.

- **It leaves alone what it isn't sure of,** and doesn't say so. "Tom has broken toys" doesn't turn
  sideways, and "Mia ate the cake she made" doesn't turn forwards.
- **An opposite may not suit its place.** Sideways, "We took turns" becomes "We gave turns", which
  `keep verb take` avoids. "It started to rain" becomes "It stopped to rain", and "Mia is scared of
  dogs" becomes "Mia is brave of dogs".
- **It may cut a sentence in the wrong place.** Forwards, "Mia found Easter eggs" becomes "Easter
  found Mia eggs", and "Mia saw a dog that had a bone" becomes "A bone saw a dog that had Mia". It
  also jumbles "face painting", "saw the school play", "pushed J. Smith", "as fast as he could",
  "What colour is it?", a speaker who is followed by "and she", and sentences with no full stops.
- **It may mistake a name for a word, or a word for a name.** The name in "Mia gave the ball to
  Drew" loses its capital in any swing, and the noun in "Mia found a ruby" gains one.
- **It may take a pronoun for the wrong character.** The last "it" of "I got a bike. It was my
  birthday. I rode it." is the birthday. A policeman or a grandmother can't be "he" or "she" until
  the word is taught, so the pronoun goes to somebody else.
- **The list for "it" is wrong both ways.** After "I got a bike", the "it" of "It will be sunny" or
  "It was cold outside" is taken for the bike, though that of "It was sunny" isn't. The "it" of "It
  was a present" should be, and isn't.
- **It may choose the wrong pronoun or article.** Backwards, "My cat is called Fluffy. She likes
  fish." ends with "My cat is called her", and "There was a big dog. It barked." ends with "There
  was the big dog". Other stories get "In came her", "Her sort of laughed" or "Was it it?"
- **A lesson doesn't teach it a word's grammar.** It spells new words regularly, so it writes
  "knifes" and doesn't recognize "knives". After `teach noun hat trousers`, "My hat is red" becomes
  "My trousers is red". It may also write "a sand", or still say "they" once the fish are one bird.
- **A shout on a line by itself may be a command.** "Help!" and "Go home!" aren't added to the
  story, and "Quit!" ends the game.

NOTES.md has the finer rules of how it reads and tells a story.

## What's proved
The program reads each sentence into who did what to whom, swings the story in that form, and puts
it back into words. The proofs cover the swings, the commands' effects and the lines of each reply.
They hold for every reply that's given, and don't show that the program can't crash or hang.

**The swings** (src/swing.stet and src/turned.stet). These rules take the program's reading of a
sentence on trust. It's only tested that it finds the right doer, receiver, opposites and pronouns,
and spots the events that must stay in order, as in a question, an "if" or "Mia said that Tom hid".
- A swing turns every word for which an opposite was found, wherever it stands, and leaves every
  other word alone.
- If a pronoun was found for a character's opposite, such as "she" when a boy turns into a girl,
  sideways gives the character that pronoun.
- Forwards exchanges doer and receiver, each of them whole, in every event that has both.
- Backwards reverses the sentences, and the events inside each one unless they must stay in order.
- A swing does nothing else. It loses no sentence and makes none up, and only backwards moves a
  sentence or an event.
- Going over the same way twice restores the story exactly, and the order of two swings makes no
  difference.

**The game** (src/trip.stet, src/game.stet and src/replay.stet):
- A line's sentences are added at the end of the story, in order, and come home turned back through
  each swing. At home they come last. If time was reversed they come first, with the newest in
  front. The other sentences all keep their order.
- Swinging never changes what's waiting at home. `home` and leaving both end at that real afternoon.
- `undo` gives back the story, its characters, the lessons and the way home exactly as they were
  before the last line that wrote, erased, swung, went home, started again or changed the lessons,
  and so on back to the start. `story`, `lessons`, `help`, a mistyped command and a refused line
  change nothing. Which lessons are refused, and when `forget` finds none, are only tested.

**Erasing** (src/game.stet, src/erasing.stet, src/erasing_proofs.stet and src/splitting.stet):
- `erase` removes the sentence with that number, where you are and at home, and leaves you in the
  same world. A number that no sentence has changes nothing.
- The other sentences keep their order and their stars. Each of their events keeps its verb, and the
  same characters as its doer, its receiver and its bystanders. What those characters are then
  called is only tested, and so is who owns them and which pronouns give way.
- The erased sentence stays gone until you undo the erase, whatever you write, teach or forget, and
  wherever you swing. A lesson may split its line differently, and it's only tested that the rest of
  that line's words are all still there.
- An erase takes nothing from a line that you type later.

**The lessons** (src/lessons.stet, src/game.stet and src/replay.stet):
- It makes no difference when you teach. The story is always the one that your lines would have made
  if the lessons now in force, and no others, had been there from its first sentence, and you had
  erased the same words. A change of lessons leaves you in the same world, and the rules for swings
  hold whatever you've taught.
- A word has at most one lesson of each kind. A new lesson comes last, and a forgotten word has
  none. No other lesson is lost unless it has one of the words named, and `new` keeps them all.

**What you see** (src/teller.stet, src/wording.stet, src/game.stet and src/promises.stet):
- The reply to a swing, `home`, `story`, a change of lessons or an `undo` that undid something ends
  with the story as it now is, one line to a sentence. A line has a star just if you're home and it
  came from elsewhere.
- The reply to an `erase` that removed something is that sentence as it was shown, and then the
  story as it now is.
- After swings that take each way an even number of times, in any order, you see the same lines
  again. Only the heading may differ.
- A sentence that you typed at home is shown there just as you typed it, whatever swings came
  between, unless one that was written with time reversed has landed in front of it. It may then be
  retold with another article or opener, and when that happens is only tested. An erase may reword
  it too, and it's only tested that nothing but a pronoun makes it do so.

## What's only tested
- It's only tested that the program tells which command a line is, reads the number after `erase`,
  splits a line into sentences without changing or repeating any words, and prints its replies.
- All of its English is only tested. That covers reading a sentence, keeping a name or a two-word
  thing in one piece, and putting a turned story back into the right words, with the right pronouns,
  verbs, articles and capitals.
- It's only tested whom a pronoun means, which "it" stands for nothing, and that such an "it" stays
  through every swing, lesson and erase.
- It's only tested which words a lesson turns, how they're spelled, which pronouns follow them, and
  in what order `lessons` lists the older ones.

`stet prove` checks the proofs, and `stet test --scripts` runs the tests.
