# Reviews

## 2027-01-07, after erasing was added

### What was tried
All of it went through the built program.
- `erase` in every world, with odd numbers, `undo`, `new`, speech, initials, and lessons that move a
  sentence's end. It always removed just the sentence that was asked for.
- 15,000 random games of 40 lines, with mangled sentences, swings, lessons and erasures, looking
  only for a crash or a hang. There was none. CRLF, tabs, emoji and bad UTF-8 were handled well.
- Size: 10,000 sentences and an erase took 1.4 s, and one sentence of 3,200 events took 0.3 s.
- About 100 short stories of the kind that a child writes, under each swing. The bugs came from
  these.

### Bugs, worst first
Each is a new game: type the story, and then the swing. All of them break rule 5 of NOTES.md, and
SPEC.md's promise that the new story reads properly. Going home still restores what was typed there.

1. **The "it" of "put a frog in it" comes out as the doer.**
   - Input: `Mia found a box. She put a frog in it.`, then `forwards`.
   - Right: "A frog put her in it" or "in the box", since "it" is the box.
   - Got: "A frog put her in her."
   - Likewise `Tom hurt his knee. Mum put a plaster on it.` gives "A plaster put Mum on her", and
     `Mia saw a dog. Tom gave a bone to it.` gives "A bone gave Tom to him". It reaches the real
     afternoon too: `Tom made a sandcastle.`, `forwards`, `Mia put a flag on it.`, `home` shows
     "* A flag put Mia on her."
2. **The name after "is called" is replaced by a pronoun.**
   - Input: `My cat is called Fluffy. She likes fish.`, then `backwards`.
   - Right: "Fluffy likes fish. My cat is called Fluffy." Giving the name is all that the sentence
     does.
   - Got: "Fluffy likes fish. My cat is called her."
   - Likewise `My friend is called Zoe. She is kind.` gives "My friend is called her". And with
     `forwards`, `I have a dog. He is called Max.` gives "Max is called him".
3. **A second "her mum" or "his dad" makes up a relative, and loses the child.**
   - Input: `Mia fell. Her mum hugged her. Her dad tickled her.`, then `backwards`.
   - Right: "Mia's dad tickled her" comes first. NOTES.md takes a pronoun for the one who last
     played the same part, and Mia was both the last owner and the last receiver.
   - Got: "Mia's mum's dad tickled Mia's mum." With `forwards` it's "Mia's mum tickled her dad."
   - Likewise `Tom fell. His dad hugged him. His mum laughed.` gives "Tom's dad's mum laughed" both
     forwards and backwards.
4. **An "it" that stands for nothing is replaced by the last thing mentioned.**
   - Input: `I got a bike. It was my birthday.`, then `backwards`.
   - Right: "It was my birthday. I got a bike."
   - Got: "A bike was my birthday. I got the bike."
   - Likewise `Mia kicked the ball. It was Tom's turn.` gives "The ball was Tom's turn", and
     `Mia went on the slide. It was cold outside.` gives "The slide was cold outside".
5. **"What colour is it?" is scrambled, and "colour" becomes a character.**
   - Input: `Mia has a ball. What colour is it? It is red.`, then `backwards`.
   - Right: the ball is red, and the question still begins "What colour is".
   - Got: "Colour is red. What it is a ball? Mia has the ball."
6. **A doer's name becomes "Her" when a word or two comes before the verb.**
   - Input: `Mia fell. She cried. Mia sort of laughed.`, then `forwards`.
   - Right: "Mia sort of laughed" or "She sort of laughed". Nothing in it changes places.
   - Got: "Her sort of laughed."
   - Likewise `Mia ran. She cried. Mia neither ran nor hid.` gives "Her neither ran nor hid".
7. **"There was a" becomes "There was the".** This one is slight, but many stories begin so.
   - Input: `There was a big dog. It barked.`, then `backwards`.
   - Right: "There was a big dog", as English doesn't put "the" there.
   - Got: "A big dog barked. There was the big dog."
   - Likewise `There were three ducks. Mia fed them.` gives "There were the three ducks".

### For the owner to decide
README.md or NOTES.md allows each of these, but a writer could mind.
- **An erase can reword another sentence of the real afternoon,** and not just its pronouns and
  articles, if that sentence has a star. Nothing in the reply points it out.
  - `Mia bought some sweets.`, `sideways`, `Tom took them.`, `home` shows "* Tom gave them." After
    `erase 1` it's "* Tom took them."
  - `teach noun pip seed`, `Mia hugged Pip.`, `sideways`, `Pip ran.`, `home` shows "* Pip walked."
    After `erase 1` it's "* Seed walked."
- **A shout on a line by itself may be a command.** `Help!` and `Go home!` aren't added to the
  story. `Quit!` ends the game without asking, and nothing is saved.
- **Some names and things come apart,** despite rules 5 and 6. Forwards, "Mia found Easter eggs" is
  "Easter found Mia eggs", "Mia loves face painting" is "Face loves Mia painting", and "Mia saw the
  school play" is "The school saw Mia play". "Mia pushed J. Smith." is "J pushed Mia. Smith."
- **Sentences with no full stops are jumbled,** and young writers often leave them out. Forwards,
  "Mia pushed Tom he fell over Zoe helped him" is "Tom pushed Mia Zoe fell over him helped her."
