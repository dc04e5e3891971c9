# Over the Top Bar

Children say that if you swing right over the bar, the world turns inside out. Type a few simple
sentences, swing, and read what became of them. Anything that you add while you're upside down is
carried back with you.

Build it with `stet build`, and run `tmp/main`. It reads and prints whole lines, and saves nothing.

| Type | To |
|-|-|
| any sentences | add them to the story, wherever you are |
| `forwards` or `roles` | exchange doer and receiver |
| `sideways` or `opposites` | turn words into their opposites |
| `backwards` or `time` | reverse the order of events |
| `home` | undo each swing, latest first |
| `erase 2` | rub out the second sentence that you see, from every world |
| `teach noun cat dog` | make each word turn into the other, sideways |
| `keep verb take` | make a word stay as it is |
| `forget noun cat` | drop the lesson that has that word |
| `lessons` | list the lessons, oldest first |
| `story`, `undo`, `new`, `help`, `quit` | show the story, take back a line, start again, get help, leave |

Here's a game, with `>` in front of what the writer types:

    > A big dog chased Mia. She climbed up the slide.
    (The story has 2 sentences.)
    > forwards
    Over the bar, forwards! Doers and receivers change places.
    Inside out (forwards):
        Mia chased a big dog.
        The slide climbed up her.

    > sideways
    Over the bar, sideways! Things turn into their opposites.
    Inside out (forwards, sideways):
        Mia chased a small dog.
        The slide climbed down her.

    > An old duck tickled her.
    (The story has 3 sentences. Type home to see what you did to the real afternoon.)
    > home
    Back over the bar, sideways! The opposites turn back.
    Inside out (forwards):
        Mia chased a big dog.
        The slide climbed up her.
        A young duck tickled her.

    Back over the bar, forwards! Doers and receivers change back.
    The real afternoon:
        A big dog chased Mia.
        She climbed up the slide.
      * She tickled a young duck.
    (* came back with you from over the bar)

It knows a playground's worth of English, and guesses at the rest, so a long or unusual sentence may
turn clumsily or not at all. Where a sentence doesn't settle how a word is used, that word is left
as it is: "Tom has broken toys" may say what he has or what he has done, so "broken" doesn't turn.
Where it doesn't settle where the doer or the receiver ends, as in "Mia ate the cake she made", they
stay in their places. Sentences that are run together with no full stops turn badly.

A thing with a two-word name, such as a school trip, moves whole. But after see, watch, hear, feel,
make, let or help, the second word may really be a verb, as in "Mia saw the dog run", and it's
taken for one. So "Mia saw the school play" goes forwards as "The school saw Mia play". It's also
taken for a verb where it would agree with a doer and no other verb follows, as in "Mia and the dog
walk". A name whose second word ends in -ing, such as "face painting", still comes apart, and so
does one that has a capital and no article, such as "Easter eggs".

It knows the common qualities in -ly, such as "cuddly". Any other word in -ly goes with a noun that
follows it if an article, an owner or a quality comes first, and is otherwise taken for an adverb.

It only knows the common animals, so "took the okapi for a walk" still becomes "gave the okapi". A
name that it doesn't know is a person's, so "took the cat from Spain" becomes "gave the cat to
Spain".

When a doer has an owner, a "his" or "her" that begins the next doer means that same owner, if it
fits. That's right for "Her mum hugged her. Her dad tickled her.", but the words can't always settle
it. So in "Mia's mum ran. Her phone fell." the phone is Mia's.

An initial is part of a name if it comes straight after one, as in "Sam B.", or begins the sentence,
as in "J. Smith chased Mia". Any other letter and dot ends the sentence, since "Mia pushed J.
Smith." can't be told from "We picked B. Tom laughed." An initial ends it too if a capital follows
and there has been a verb, so "Mia pushed Sam B. Smith." is two sentences. Capitals are the only
clue to a name that the program doesn't know, so it misreads "sam B.", and can't tell that "Sam
Smith" is one person in "At Christmas Sam Smith ran".

## Erasing a sentence
`erase 2` counts from the top of the story as it's shown now, and works in any world. `undo` brings
the sentence back.

A pronoun keeps its character. Where it would now be taken for somebody else, or for nobody, the
name or the noun takes its place, as you spelled it. So if you erase the second of "Ben ran. Tom
pushed Mia. He said sorry.", you're left with "Ben ran. Tom said sorry."

That goes by whom the program took the pronoun for. A pronoun in speech is never replaced, and nor
is "our", the "his" of "it was his", or an "it" that stands for nothing.

## An "it" that stands for nothing
No swing, lesson or erase puts anything in the place of an "it":
- where a form of be joins it to somebody or something, on either side, as in "It was my birthday",
  "It was Ben" and "Mia was it"
- where it rains, snows or gets dark, as in "It started to rain"
- where it's fair or unfair.

A helper, a "not", an adverb or a contraction makes no difference, and nor does being asked or
reported, as in "Was it my turn?" and "Mia said it was her turn". "It was sunny" and "It was late"
stay too.

After "I got a bike", any other "it" means the bike, as in "It was red", "It was Tom's" or the last
of "It was my birthday. It had a bell." The words can't always settle it, so the list is wrong both
ways: "It was cold outside" is still taken for the bike, and "It was a present" isn't.

## Teaching it your own opposites
A lesson is for a noun, a verb, an adjective or an adverb. It applies at once to the whole story,
including what you wrote upside down, and lasts until you forget it or leave.

    > A boy tickled his cats.
    (The story has 1 sentence.)
    > sideways
    ...
    > teach noun boy girl
    ...
    > teach noun cat mouse
    Learned.
    Inside out (sideways):
        A girl tickled her mice.

The forms of a word that the program had never met are spelled regularly, so it writes "oxes" and
"fleed", and doesn't recognize "oxen" or "fled". A new noun that ends like a plural, such as
"trousers" or "atlas", is taken for one. It can't tell which nouns can be counted, so "a stone" may
become "a sand". It knows the common nouns for a he or a she, such as "king" and "niece", and no
others. A pronoun follows only a noun that came before it, so the "he" of "When he fell, the boy
cried" stays.

A sentence's first word has a capital whether or not it's a name. After `teach noun pip seed`, "Pip
ran" has the noun in it, unless the story has already used Pip as a name, the same sentence has "a
pip" too, or it goes on "Pip and Tom". The names that it knows, such as Daisy, are safe.

## What's proved
The program reads each sentence into who did what to whom, swings the story in that form, and puts
it back into words. The proofs cover the swings, the commands' effects and the lines of each reply.
They hold for every reply that's given, and don't show that the program can't crash or hang.

**The swings** (src/swing.stet and src/turned.stet). These rules take the program's reading of a
sentence on trust. It's only tested that it finds the right doer, receiver, opposites and pronouns,
and spots the events that must stay in order, as in a question, an "if" or "Mia said that Tom hid".
- A swing turns every word for which an opposite was found, wherever it stands, and leaves every
  other word alone.
- If a pronoun was found for a character's opposite, such as "she" when a boy turns into a girl,
  sideways gives the character that pronoun.
- Forwards exchanges doer and receiver, each of them whole, in every event that has both.
- Backwards reverses the sentences, and the events inside each one unless they must stay in order.
- A swing does nothing else. It loses no sentence and makes none up, and only backwards moves a
  sentence or an event.
- Going over the same way twice restores the story exactly, and the order of two swings makes no
  difference.

**The game** (src/trip.stet and src/game.stet):
- A line's sentences are added at the end of the story, in order, and come home turned back through
  each swing. At home they come last. If time was reversed they come first, with the newest in
  front. The other sentences all keep their order.
- Swinging never changes what's waiting at home. `home` and leaving both end at that real afternoon.
- `undo` gives back the story, its characters, the lessons and the way home exactly as they were
  before the last line that wrote, erased, swung, went home, started again or changed the lessons,
  and so on back to the start. `story`, `lessons`, `help`, a mistyped command and a refused line
  change nothing. Which lessons are refused, and when `forget` finds none, are only tested.

**Erasing** (src/game.stet, src/erasing.stet, src/erasing_proofs.stet and src/splitting.stet):
- `erase` removes the sentence with that number, where you are and at home, and leaves you in the
  same world. A number that no sentence has changes nothing.
- The other sentences keep their order and their stars. Each of their events keeps its verb, and the
  same characters as its doer, its receiver and its bystanders. What those characters are then
  called is only tested, and so is who owns them and which pronouns give way.
- The erased sentence stays gone until you undo the erase, whatever you write, teach or forget, and
  wherever you swing. A lesson may split its line differently, and it's only tested that the rest of
  that line's words are all still there.
- An erase takes nothing from a line that you type later.

**The lessons** (src/lessons.stet and src/game.stet):
- It makes no difference when you teach. The story is always the one that your lines would have made
  if the lessons now in force, and no others, had been there from its first sentence, and you had
  erased the same words. A change of lessons leaves you in the same world, and the rules for swings
  hold whatever you've taught.
- A word has at most one lesson of each kind. A new lesson comes last, and a forgotten word has
  none. No other lesson is lost unless it has one of the words named, and `new` keeps them all.

**What you see** (src/teller.stet, src/game.stet and src/promises.stet):
- The reply to a swing, `home`, `story`, a change of lessons or an `undo` that undid something ends
  with the story as it now is, one line to a sentence. A line has a star just if you're home and it
  came from elsewhere.
- The reply to an `erase` that removed something is that sentence as it was shown, and then the
  story as it now is.
- After swings that take each way an even number of times, in any order, you see the same lines
  again. Only the heading may differ.
- A sentence that you typed at home is shown there just as you typed it, whatever swings came
  between, unless one that was written with time reversed has landed in front of it. It may then be
  retold with another article or opener, and when that happens is only tested. An erase may reword
  it too, and it's only tested that nothing but a pronoun makes it do so.

## What's only tested
- Telling which command a line is, reading the number after `erase`, splitting a line into sentences
  without changing or repeating any words, and printing the replies.
- Reading English, and putting a turned story back into words with the right pronouns, verbs and
  articles. So it's only tested that a turned sentence's line has that sentence's words in it, that
  a name or a two-word thing is read as one piece, that no noun gets a verb's ending, and that a
  shouted word keeps its capitals.
- Whom a pronoun means: that "he" is never the receiver who's named, that "in it" skips the thing
  just before it, whose "her dad" is, and who "they" are, each with their owner.
- Which "it" stands for nothing, and that it stays "it" through every swing, lesson and erase.
- What a lesson does to a sentence: which words it turns, how they're spelled, and which pronouns
  follow. So is the order in which `lessons` lists the older ones.

The tests compare whole games, with lessons, `erase`, `undo` and `new`, against a plain model, and a
game with an erase against one where the sentence was never typed. They swing jumbles of words to
see that none is lost, read turned and erased stories afresh to check their pronouns, and run 10,000
sentences through the built program.

They also try words in sentences that settle their use, each verb of giving and taking in every
form, each kind of verb with each kind of doer, and long doers and receivers with awkward verbs
between them. Others cross questions with doers, join events in every way, and compare contractions
with their long forms, names that have initials with plain ones, and shouted sentences with quiet
ones. Taught verbs and nouns are crossed with each other in every form, and new words are compared
with known ones under each swing. Two-word things are compared with a water balloon, and qualities
in -ly with purple. Nouns that share an owner are taught in pairs. Each kind of "it" that stands
for nothing is crossed with helpers, questions and reported speech.
