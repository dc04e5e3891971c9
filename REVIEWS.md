# Reviews

## 2027-01-07, after erasing was added

### What was tried
All of it went through the built program.
- `erase` in every world, with odd numbers, `undo`, `new`, speech, initials, and lessons that move a
  sentence's end. It always removed just the sentence that was asked for.
- 15,000 random games of 40 lines, with mangled sentences, swings, lessons and erasures, looking
  only for a crash or a hang. There was none. CRLF, tabs, emoji and bad UTF-8 were handled well.
- Size: 10,000 sentences and an erase took 1.4 s, and one sentence of 3,200 events took 0.3 s.
- About 100 short stories of the kind that a child writes, under each swing. The bugs came from
  these.

### Bugs, worst first
Each is a new game: type the story, and then the swing. All of them break rule 5 of NOTES.md, and
SPEC.md's promise that the new story reads properly. Going home still restores what was typed there.

1. **The "it" of "put a frog in it" comes out as the doer.**
   - Input: `Mia found a box. She put a frog in it.`, then `forwards`.
   - Right: "A frog put her in it" or "in the box", since "it" is the box.
   - Got: "A frog put her in her."
   - Likewise `Tom hurt his knee. Mum put a plaster on it.` gives "A plaster put Mum on her", and
     `Mia saw a dog. Tom gave a bone to it.` gives "A bone gave Tom to him". It reaches the real
     afternoon too: `Tom made a sandcastle.`, `forwards`, `Mia put a flag on it.`, `home` shows
     "* A flag put Mia on her."
2. **The name after "is called" is replaced by a pronoun.**
   - Input: `My cat is called Fluffy. She likes fish.`, then `backwards`.
   - Right: "Fluffy likes fish. My cat is called Fluffy." Giving the name is all that the sentence
     does.
   - Got: "Fluffy likes fish. My cat is called her."
   - Likewise `My friend is called Zoe. She is kind.` gives "My friend is called her". And with
     `forwards`, `I have a dog. He is called Max.` gives "Max is called him".
3. **A second "her mum" or "his dad" makes up a relative, and loses the child.**
   - Input: `Mia fell. Her mum hugged her. Her dad tickled her.`, then `backwards`.
   - Right: "Mia's dad tickled her" comes first. NOTES.md takes a pronoun for the one who last
     played the same part, and Mia was both the last owner and the last receiver.
   - Got: "Mia's mum's dad tickled Mia's mum." With `forwards` it's "Mia's mum tickled her dad."
   - Likewise `Tom fell. His dad hugged him. His mum laughed.` gives "Tom's dad's mum laughed" both
     forwards and backwards.
4. **An "it" that stands for nothing is replaced by the last thing mentioned.**
   - Input: `I got a bike. It was my birthday.`, then `backwards`.
   - Right: "It was my birthday. I got a bike."
   - Got: "A bike was my birthday. I got the bike."
   - Likewise `Mia kicked the ball. It was Tom's turn.` gives "The ball was Tom's turn", and
     `Mia went on the slide. It was cold outside.` gives "The slide was cold outside".
5. **"What colour is it?" is scrambled, and "colour" becomes a character.**
   - Input: `Mia has a ball. What colour is it? It is red.`, then `backwards`.
   - Right: the ball is red, and the question still begins "What colour is".
   - Got: "Colour is red. What it is a ball? Mia has the ball."
6. **A doer's name becomes "Her" when a word or two comes before the verb.**
   - Input: `Mia fell. She cried. Mia sort of laughed.`, then `forwards`.
   - Right: "Mia sort of laughed" or "She sort of laughed". Nothing in it changes places.
   - Got: "Her sort of laughed."
   - Likewise `Mia ran. She cried. Mia neither ran nor hid.` gives "Her neither ran nor hid".
7. **"There was a" becomes "There was the".** This one is slight, but many stories begin so.
   - Input: `There was a big dog. It barked.`, then `backwards`.
   - Right: "There was a big dog", as English doesn't put "the" there.
   - Got: "A big dog barked. There was the big dog."
   - Likewise `There were three ducks. Mia fed them.` gives "There were the three ducks".

### For the owner to decide
README.md or NOTES.md allows each of these, but a writer could mind.
- **An erase can reword another sentence of the real afternoon,** and not just its pronouns and
  articles, if that sentence has a star. Nothing in the reply points it out.
  - `Mia bought some sweets.`, `sideways`, `Tom took them.`, `home` shows "* Tom gave them." After
    `erase 1` it's "* Tom took them."
  - `teach noun pip seed`, `Mia hugged Pip.`, `sideways`, `Pip ran.`, `home` shows "* Pip walked."
    After `erase 1` it's "* Seed walked."
- **A shout on a line by itself may be a command.** `Help!` and `Go home!` aren't added to the
  story. `Quit!` ends the game without asking, and nothing is saved.
- **Some names and things come apart,** despite rules 5 and 6. Forwards, "Mia found Easter eggs" is
  "Easter found Mia eggs", "Mia loves face painting" is "Face loves Mia painting", and "Mia saw the
  school play" is "The school saw Mia play". "Mia pushed J. Smith." is "J pushed Mia. Smith."
- **Sentences with no full stops are jumbled,** and young writers often leave them out. Forwards,
  "Mia pushed Tom he fell over Zoe helped him" is "Tom pushed Mia Zoe fell over him helped her."

## 2027-01-07, a second look at the same code

### What was tried
About 500 short games went through the built program, in places that the review above left alone.
- Stories with several characters: owners, groups, two dogs of a kind, and people known by a job.
- Speech, comparisons, "who" and "that", verbs that come first, and nouns that are names too.
- Lessons of all four kinds, and writing upside down under one swing or all three. Sentences always
  came home in the right order.
- Size: a list of 3,000 names took 7.5 s, 1,000 lessons 2.4 s, and undoing 1,000 lines one by one
  15 s in all. Long runs of qualities, owners, "of" and "and" took 1.5 s or less.
- Piping the program into itself, a byte order mark, and a last line with no newline. All were fine.

There was no crash, and no sentence was lost.

### Bugs, worst first
Each is a new game, and none is in the list above. All of them break SPEC.md's promise that the new
story reads properly, which is rule 5 of NOTES.md.

1. **Somebody does it to themselves, and the other character drops out.**
   - Input: `Tom met Ben. He pushed Tom.`, then `forwards`.
   - Right: "Tom pushed Ben" or "Tom pushed him". The "he" can't be Tom, who is named as the
     receiver, so the rule for a pronoun that could mean two characters doesn't apply.
   - Got: "Ben met Tom. Tom pushed himself."
   - Likewise `Tom saw a dog. He bit Tom.` goes backwards with "Tom bit himself". It reaches the
     real afternoon too: `forwards`, `Mia met Zoe. She hugged Mia.`, `home` shows "* Mia hugged
     herself."
2. **Two children's dogs become one dog.**
   - Input: `Mia has a dog. Tom has a dog. Mia's dog bit Tom's dog.`, then `forwards`.
   - Right: "Tom's dog bit Mia's dog." The writer said whose each one is.
   - Got: "Tom's dog bit itself."
   - Likewise `I have a dog. Tom has a dog. My dog chased his dog.` gives "His dog chased itself".
3. **"They" takes in an owner who did nothing, and leaves out somebody who was there.**
   - Input: `Mia's mum met Tom. They laughed.`, then `backwards`.
   - Right: Mia's mum and Tom laughed. They're the two who met.
   - Got: "The mum and Mia laughed."
   - Likewise `Mia's dog chased a cat. They fell.` gives "The dog and Mia fell", and with
     `forwards`, `Mia's dog chased Tom's cat. Zoe fed them.` gives "The cat and Tom fed Zoe".
4. **"My mum and my dad" become "the mum and the dad".**
   - Input: `My mum and my dad ran. They hid.`, then `backwards`.
   - Right: "My mum and my dad hid." It's their first mention, so nothing else says whose they are.
   - Got: "The mum and the dad hid."
   - Likewise `Tom and his dog ran. They fell.` gives "Tom and the dog fell", and `Mia's cat and
     Tom's cat fought. They ran.` gives "The cat and the cat ran".
5. **A speaker is mixed up with the next event's doer.**
   - Input: `"Hello," said Mia and she hugged Tom.`, then `forwards`.
   - Right: `"Hello," said Mia and Tom hugged her.` That's what it gives if the "she" is left out.
   - Got: `"Hello," said Tom hugged Mia and her.`
   - Likewise `"I am hungry," said the wolf, and he ate Tom.` gives `"I am hungry," said Tom ate the
     wolf and him.`
6. **"As fast as he could" is cut in two.**
   - Input: `Tom ran as fast as he could.`, then `backwards`.
   - Right: no change. It's one event, and NOTES.md keeps a clause that leans on another in order.
   - Got: "Tom could as he ran as fast."
   - Likewise `Mia jumped as high as she could.` gives "Mia could as she jumped as high".
7. **Somebody who comes after their verb becomes "him" or "her".**
   - Input: `Once there lived a king. He had a cat.`, then `backwards`.
   - Right: the king is still called a king there, or is "he". He's the one who lived.
   - Got: "A king had a cat. Once there lived him."
   - Likewise `In came the teacher. She shouted.` gives "In came her".
8. **A taught noun doesn't agree with its verb, its article or its pronoun.** This breaks rule 8.
   - Input: `teach noun hat trousers`, `My hat is red.`, then `sideways`.
   - Right: "My trousers are red." README.md says that "trousers" is taken for a plural.
   - Got: "My trousers is red." With `teach noun hat shorts`, `Mia has a hat.` gives "a shorts".
   - Likewise after `teach noun fish bird`, `Mia fed the fish. They swam away.` gives "Mia fed the
     bird. They swam away."
9. **A plain noun is made into a name.** This one is slight.
   - Input: `Mia found a ruby.`, then `sideways`.
   - Right: "Mia lost a ruby." It has an article and no capital, and rule 3 leaves it alone.
   - Got: "Mia lost a Ruby."
   - Likewise `The duck has a big bill.` gives "a small Bill", and `Mia got a good mark.` gives "a
     bad Mark".

### For the owner to decide
README.md or NOTES.md allows each of these, but a writer could mind.
- **A farmer, a policeman or a grandmother can't be "he" or "she" until the word is taught,** so the
  pronoun goes to somebody else. Backwards, `The policeman chased Tom. He blew his whistle.` has
  "Tom blew his whistle", and `My grandmother hugged Mia. She smiled.` has "Mia smiled".
- **A noun followed by "who" or "that" isn't a receiver, but a later one may be.** Forwards, `Mia
  saw a dog that had a bone.` is "A bone saw a dog that had Mia."
- **An opposite may not suit the words around it.** Sideways gives "Mia is brave of dogs", "How few
  sweets did Mia eat?" and, for `Nobody saw anything.`, "Everyone saw anything."
- **Regular spelling shows a child wrong words.** After `teach noun knife fork`, "two forks" become
  "two knifes", and "two knives" don't turn.
