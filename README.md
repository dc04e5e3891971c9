# Over the Top Bar

Children say that if you swing right over the bar, the world turns inside out. Type a few simple
sentences, swing, and read what became of them. Anything that you add while you're upside down is
carried back with you.

Build it with `stet build`, and run `tmp/main`. It reads and prints whole lines, and saves nothing.

| Type | To |
|-|-|
| any sentences | add them to the story, wherever you are |
| `forwards` or `roles` | exchange doer and receiver |
| `sideways` or `opposites` | turn words into their opposites |
| `backwards` or `time` | reverse the order of events |
| `home` | undo each swing, latest first |
| `story`, `undo`, `new`, `help`, `quit` | show the story, take back a line, start again, get help, leave |

Here's a game, with `>` in front of what the writer types:

    > A big dog chased Mia. She climbed up the slide.
    (The story has 2 sentences.)
    > forwards
    Over the bar, forwards! Doers and receivers change places.
    Inside out (forwards):
        Mia chased a big dog.
        The slide climbed up her.

    > sideways
    Over the bar, sideways! Things turn into their opposites.
    Inside out (forwards, sideways):
        Mia chased a small dog.
        The slide climbed down her.

    > An old duck tickled her.
    (The story has 3 sentences. Type home to see what you did to the real afternoon.)
    > home
    Back over the bar, sideways! The opposites turn back.
    Inside out (forwards):
        Mia chased a big dog.
        The slide climbed up her.
        A young duck tickled her.

    Back over the bar, forwards! Doers and receivers change back.
    The real afternoon:
        A big dog chased Mia.
        She climbed up the slide.
      * She tickled a young duck.
    (* came back with you from over the bar)

It knows a playground's worth of English, and guesses at the rest, so a long or unusual sentence may
turn clumsily or not at all. Where a sentence doesn't settle how a word is used, that word is left
as it is: "Tom has broken toys" may say what he has or what he has done, so "broken" doesn't turn.
Where it doesn't settle where the doer or the receiver ends, as in "Mia ate the cake she made", they
stay in their places.

## What's proved
The program reads each sentence into who did what to whom, and the swings work on that. These are
proved of the story in that form (src/swing.stet and src/trip.stet):
- Going over the same way twice restores the story exactly, and the order of two swings makes no
  difference.
- No swing loses a sentence or makes one up, and only the swing of time moves them.
- A sentence that's added in a turned world comes home turned back through each swing. It's last
  there, or first if time was reversed, and the other sentences all keep their order.
- A swing leaves a word alone if no opposite was found for it. Working out how the word is used, and
  finding its opposite, are only tested.

## What's only tested
Reading English, and putting the story back into words with the right pronouns, verbs and articles.
So is the fact that your sentences come home spelled just as you typed them, and so are the
commands. The tests compare whole games with a plain model, swing jumbles of words, read turned
stories afresh to check their pronouns, and run 10,000 sentences through the built program. They
also try words in sentences that settle their use, each verb of giving and taking in every form, and
long doers and receivers with awkward verbs between them.
