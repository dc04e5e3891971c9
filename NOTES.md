# Notes

## Rules that must always hold
1. Going over the same way twice gives me the same story exactly, even with other swings in between,
   and whatever I've taught.
2. What I add while upside down comes home through every swing I took, with the same repairs, and
   in the correct order. A sentence goes at the end of the story as I see it, so those written while
   time runs backwards come home at the start, newest first.
3. A word with no known opposite, in the way that I used it, is left alone.
4. No swing loses a sentence of mine or makes one up, even one that the program can't understand.
5. A turned story reads properly, whatever I've taught.
   - Verbs agree with their doers, and "a", "an" and "the" are where they belong.
   - Pronouns point at the right character. If I write "he", "she" or "it" for the doer and name the
     receiver, they're two characters in every world. When "they" is spelled out, nobody in it loses
     the owner that I gave them.
   - A word turns only into its own kind, and a taught word only where it's used as the kind that I
     taught. No noun gets a verb's ending, and nouns that share an owner or an article each take
     their own lesson.
   - The doer and the receiver each move whole, whatever else their words could mean, and the verb
     stays between them. No name is cut in two, and no name or shouted verb loses its capitals.
6. It makes no difference when I teach. In every world, my story is just as if the lessons now in
   force, and no others, had been given before its first sentence.
7. Erasing removes that one sentence from every world, until an undo gives me back the story exactly
   as it was. No other sentence is lost, changes its place or changes who did what, and every
   pronoun that has a character keeps it.
8. An "it" that stands for nothing, by the list in README.md, is still "it" in every world, whatever
   I erase or teach.

README.md owns up to the places where the program's English falls short of these.

## Other rules
### Commands
- Commands ignore capitals and a final . or !, and a swing may start with `swing` or `go`. Any other
  single word is taken for a mistyped command unless it ends with . ! or ?. So is any other line
  whose first word is teach, keep, forget or erase, unless it ends as a sentence does. The number
  after `erase` is in digits.
- A line with only dots or exclamation marks is ignored. One with a control character or bad UTF-8
  is refused, and the game goes on.
- A `home` that was typed at home isn't a line for `undo` to take back.
- The heading of a turned story lists the swings in force, in the order that they were last taken,
  so going over twice may change the heading, and the way home.

### Sentences and names
- In the world where it was written, a sentence is shown just as it was typed, mistakes and all. The
  exception is when a sentence that has landed in front of it takes over its "a", or its "Once upon
  a time", or hands it a "Then", or when an erase has put a name or a noun in a pronoun's place.
- A turned sentence gets a capital and a full stop, even a question that was typed with no "?".
  "She's" and "Mia's" are written out with "is", or with "has" before "been", "got" or a verb and
  its object. "Mia's" stays wherever she could own what follows.
- The dot of "Mr.", "St.", "p.m." or "etc." is part of its word. Where it's a full stop too, the
  sentence has to have a verb, and the next has to begin with a capital.
- An initial is a capital letter and a dot, straight after a name or at the start of a sentence.
  It's part of that name, and its dot does for a full stop. It ends a sentence when the dot of
  "p.m." would, except before a shouted verb such as "LOVES". A day of the week takes no initial,
  and any other letter and dot ends the sentence, as in "We picked B. Tom laughed."
- Capitals are the only clue to a name that the program doesn't know, so "sam B." has none, and "At
  Christmas Sam Smith ran" isn't known to have one person in it.
- A verb, helper or pronoun that was typed all in capitals keeps them in any place or form, and both
  halves of "SHE'S" do. A lone "I" or "A" isn't a shout. A name that takes a pronoun's place is
  spelled as it was first typed, even in a shouted sentence, though "mia" gets its capital.
  Otherwise, in a sentence that isn't all capitals, "TOM" becomes "Tom", and "THE" and the "AND"
  between two events go quiet.
- A first word keeps its capital when it moves if it's a title or part of a name, as in "Aunt Sally"
  and "Snow White". The "Little" of "Little Tom" is taken for a quality.
- The writer's verb says whether "the sheep", or a noun that the program doesn't know, is one or
  many. After any other noun, a verb that doesn't agree is mended.
- The second word of a name such as "bus ride" is a noun, and takes only a noun's lesson. If it
  could as well be a verb:
  - It's a noun if another verb follows, as in "the dog walk is long". Otherwise it's a verb, as in
    "Mia and the dog walk", and is mended if it doesn't agree, as in "the dog walk home".
  - Trip, ride, walk, fight, show, play, race, dance and visit are nouns after a thing too, unless
    they have an object.
  - It's a verb after see, watch, hear, feel, make, let or help, as in "Mia saw the dog run". After
    notice, "the dog run" has a verb in it, and "a water fight" and "the dog show" don't.
- The common qualities in -ly, such as "cuddly", are known. Any other word in -ly goes with a noun
  that follows it if an article, an owner or a quality comes first, and is otherwise an adverb.
- "Another dog" and "a dog" exchange articles when a swing makes them change places.

### Forwards
- The receiver is the first person or thing after the verb, or whoever a thing is passed to. A time
  ("all day"), a description ("was a pirate") and a noun followed by "who" or "that" aren't
  receivers. A sentence with no receiver keeps its doer.
- A phrase such as "with a hat" goes with a doer, but stays behind when it follows a receiver,
  unless it begins with "of".
- Nobody changes places if "one of", "more", "or", "all" or the like would be left behind, or if the
  receiver is "each other" or the "anyone" of "didn't see anyone". Nor do they in speech, in "Mia
  herself hugged Tom", or in "Mia told Tom Smith" and "Mia gave Tom Lego", which may have one name
  or two. They do in "Mia gave Tom Smith a hug".
- A tag such as "didn't he?" follows the doer, and says "they" if the doer's pronoun isn't known.

### Sideways
- Opposites include verbs, adverbs and a few nouns, in speech too. Names never change, and nor do
  boy and girl unless they're taught.
- When throw, give or sell turns, the "to" that says where the thing goes becomes "from", and so
  does the "at" of throw. When catch, take or buy turns, its "from" becomes "to". Any other stays,
  as in "sold Tom a ticket to the zoo", "to eat", "at playtime" and "at the park".
- Give and throw, unlike buy and sell, don't turn when they have two objects, or are passive and
  have one. An object in front counts, as in "What did Mia give Tom?"
- Take and its "from" don't turn when any of these is so:
  - What's taken is a person. "Them" counts as people unless it stands for things or animals in the
    story.
  - It's a common animal, and no "from" says whom it's taken from, as in "took the cat from the
    box". A teddy, a robot and a monster count as animals, and an okapi doesn't. A name that the
    program doesn't know, such as Spain, is a person's.
  - A "to", "home", "inside" or "outside" says where the thing is taken. Inside and outside turn
    even then, and they don't say where after a "from" or an "off".
- Leave turns only if it has no object, or its object is a place that the program knows, such as a
  park, playground, school, house or room. In "was left by Mia", what was left counts as its object.
- A word has no opposite in a set phrase, such as "a few", "last night", "looked after", "going to
  rain", "inside out" or "upside down". Nor has "woke up" with an object, or "took off" without one.
  Neither word turns in any form of line up, grow up, shut up, cheer up, trip up, trip over, calm
  down, slow down or knock down, even with an object between them or after them, as in "knocked the
  ball down the road".
- After "was" or "got", "shut", "scared", "lost" and "broken" are qualities unless "by" follows, so
  "was shut" becomes "was open", and "was broken" has no opposite.
- "Lost" becomes "won" if it has no object or a game is lost, and then the "to" before the winner
  becomes "against". Otherwise it becomes "found".

### Backwards
- Time reverses the order of events but not their tense, and exchanges first and finally, before and
  after, morning and evening and the like.
- The events inside one sentence change places, unless it's a question, has an "if" or "unless"
  outside speech, or has a clause that leans on another, as in "Mia said that Tom hid", "Mia knows
  where Tom hid", "and so did Tom" or after a colon.
- "Then", "But" or "The next day" stays between its two sentences. It's left out if that would put
  it at the start of the story.

### Pronouns
- A pronoun that could mean two characters is taken for the one who last played the same part. One
  that fits nobody stays a pronoun.
- A turned story uses a pronoun only for a character that the writer did. It goes back to the name
  or the noun where the pronoun would be unclear, even if it's a taught noun that makes it so,
  except in speech.
- A doer that's "he", "she" or "it" never means the receiver who is named in that event, or in the
  next if it shares the doer, as in "He ran and pushed Tom". That holds even where the two can't
  change places. The doer may be the receiver's owner, as in "He pushed Tom's dog".
- A pronoun after a word such as in, on, to or with never means the person or thing just before
  that word, or before "next to", "back in" or "on top of". An owner's "his" may, as in "put Tom on
  his bike", and so may "himself".
- "Himself" is the doer, unless it only fits someone after the verb, as in "Mia told Tom to wash
  himself".
- When a doer has an owner, a "his" or "her" that begins the next doer means that same owner, if it
  fits. In "Mia's mum's dog" that's the mum, and a group has none. The "her" of "Her mum lost her
  phone" doesn't begin a doer, so the phone is the mum's. A doer that's only "she" has no owner,
  unless a swing may have spelled it out, so in "Mia's mum ran. She hid. Her phone fell." the phone
  is the mum's too.
- Somebody who was mentioned only as an owner isn't one of "they". Owners who are "they" by
  themselves still are if no two others fit, as in "The boys' ball popped. They cried."
- An owner counts for "they" even if it's shared, as in "my mum and dad", or was given after the
  first mention. Once "a dog" has been called Mia's, "Tom's dog" is another one. "My Grandma" keeps
  her owner too, but "my friend Zoe" is just Zoe.

### An "it" that stands for nothing
- It's no mention of anything, and nobody changes places with it or in an event where it's the doer.
  An "it" doer or an "its" that comes later passes over it, and over the rest of its event, however
  many such sentences there are. After the simplest talk of weather, such as "It rained on the
  shed", it may still mean the shed. An "it" after a verb is the nearest thing, which may be in that
  event, as the dog is in "It was a dog. Mia stroked it."
- A word with no article or owner is "something" for README.md's list if it's a name, a plural, a
  noun that the program knows or has been taught, or ends in "time". Any other, such as "fizzy" or
  "slime", is taken for a quality. A measure such as "two metres long" isn't something, and "the
  best" is.
- What it is may be asked for, as in "Whose turn is it?" and "I know who it was". "What colour is
  it?" asks for a quality, and so isn't on the list.

### Erasing
- A name or a noun takes a pronoun's place for good, in every world. Whether it has to is judged in
  the world where the pronoun was written, with the story as it now is. A pronoun that never had a
  name or a noun stays. "We" is spelled out, so "Mia and I ran. We hid." becomes "Mia and I hid.",
  though a swing leaves "we" alone.
- That noun has its article or its owner as a swing would give it, with the owner's owners too. The
  rest of the sentence stays as typed, unless its verb has to change, as in "he's" or one person's
  "they run". Then it's written out as a turned sentence is.
- A noun keeps its character and its words. Whatever only the erased sentence said of a character is
  forgotten, such as its qualities or its pronoun, and a pronoun that's typed afterward can't mean
  somebody who is no longer in the story.
- It's the words that stay erased, and not the number. If a change of lessons splits an erased
  sentence, all its parts stay gone. If it would join one to its neighbor, the neighbor stays, as a
  sentence by itself.

### Lessons
- A new lesson replaces, whole, any of its kind that has either word, and `forget` drops the whole
  lesson.
- A lesson is refused if both its words are the same, or if a word has anything but letters, is one
  that backwards turns, is a helper, or is only ever an article, pronoun, number, preposition or
  joining word. So is a verb that's another form of a known verb, or the plural of a known noun.
  Taught words count as known. "Up", "in", "near" and the like aren't only prepositions, but "under"
  and "with" are.
- A lesson overrules the usual opposites of its own words only, so after `teach adjective old new`,
  young still becomes old. One for lose overrules both "won" and "found". It covers each form of a
  verb, and a noun's plural and "'s".
- A word that the program had never met is read like any other of its kind once it's taught, under
  every swing. A new noun that ends like a plural, such as "atlas", is taken for one.
- When a noun turns into a common one that's only for a he or only for a she, such as "king" or
  "niece", the pronouns after it follow. Any others stay, as the "he" of "When he fell, the boy
  cried" does. With boy and cat taught, "A boy lost his hat" becomes "A cat found his hat".
- A first word's capital doesn't make it a name. After `teach noun pip seed`, "Pip ran" has the noun
  in it, unless the story has already used Pip as a name, the same sentence has "a pip" too, or it
  goes on "Pip and Tom". The names that the program knows, such as Daisy, are safe.
- "To", "from" and "at" change only when the verb turns into the opposite that it has without
  lessons.
- Lessons don't touch a name, a set phrase, a pair that turns as a whole such as "took off", or a
  use that these notes leave alone, such as "gave Tom a hug".
- A word such as "dad" or "daisy" that has no capital is a noun if "and", "or" or a comma joins it
  to a noun with an owner or an article, even by way of other plain nouns, and whichever comes
  first, so "I hugged dad and my mum" has two nouns. It's still a name if it begins an event of its
  own, as in "I hugged my mum and dad laughed", or is spoken to, as in "Look at the dog, dad!" A
  shouted "DAD" counts as having no capital.
- "Fast" is an adverb in "ran fast", and "up" is one unless it has an object, so each takes only an
  adverb's lesson there. The "climbing" of "the old climbing frame" takes no lesson.
