# Notes

## Open questions about the spec
None.

## Rules that must always hold
1. Going over the same way twice gives me the same story exactly, even with other swings in between.
2. What I add while upside down comes home through every swing I took, with the same repairs, and
   in the correct order. A sentence goes at the end of the story as I see it, so those written while
   time runs backwards come home at the start, newest first.
3. A word with no known opposite, in the way that I used it, is left alone.
4. No swing loses a sentence of mine or makes one up, even one that the program can't understand.
5. A turned story reads properly: pronouns point at the right character, verbs agree with their
   doers, and "a", "an" and "the" are where they belong. A verb turns only into a verb, and a
   quality only into a quality. The doer and the receiver each move whole, a name with its capitals,
   and the verb stays between them.

## Other rules
- In the world where it was written, a sentence is shown just as it was typed, mistakes and all. The
  exception is when a sentence that has landed in front of it takes over its "a", or its "Once upon
  a time", or hands it a "Then".
- A turned sentence gets a capital and a full stop, and "she's" is written out as "she is", or as
  "she has" before a verb and its object.
- The receiver is the first person or thing after the verb, or whoever a thing is passed to. A time
  ("all day"), a description ("was a pirate") and a noun followed by "who" or "that" aren't
  receivers. A sentence with no receiver keeps its doer.
- A phrase such as "with a hat" goes with a doer, but stays behind when it follows a receiver,
  unless it begins with "of". Nobody changes places if "one of", "more", "or" or the like would be
  left behind.
- A first word keeps its capital when it moves if it's a title or part of a name, as in "Aunt Sally"
  and "Snow White". The "Little" of "Little Tom" is taken for a quality.
- When throw, give or sell turns, the "to" that says where the thing goes becomes "from", and so
  does the "at" of throw. When catch, take or buy turns, its "from" becomes "to". Any other stays,
  as in "gave Tom a ticket to the zoo", "to eat", "at playtime" and "at the park".
- After "was" or "got", "shut", "scared", "lost" and "broken" are qualities unless "by" follows, so
  "was shut" becomes "was open", and "was broken" has no opposite.
- Opposites include verbs, adverbs and a few nouns. Names never change, and nor do boy and girl.
  Words in speech turn, but nobody in speech changes places.
- Reversing time reverses the order of events, and doesn't change the tense.
- Time also exchanges first and finally, before and after, morning and evening and the like. The
  events inside one sentence change places, unless it's a question, has an "if" outside speech, or
  has a report such as "Mia said that Tom hid" or "Mia thought Tom hid".
- A pronoun that could mean two characters is taken for the one who last played the same part. One
  that fits nobody stays a pronoun. A turned story uses a pronoun only for a character that the
  writer did, and goes back to the name where it would be unclear.
- "Himself" is the doer, unless it only fits someone after the verb, as in "Mia told Tom to wash
  himself". Nobody changes places in "Mia herself hugged Tom".
- Commands ignore capitals and a final . or !, and a swing may start with `swing` or `go`. Any other
  single word is taken for a mistyped command unless it ends with . ! or ?.
- A line with a control character or bad UTF-8 is refused, and the game goes on.
- `undo` takes back the last line that wrote, swung, went home or started again. A `home` that was
  typed at home doesn't count.
- The heading of a turned story lists the swings in force, in the order that they were last taken.
- Leaving, by `quit` or the end of the input, swings home first.
