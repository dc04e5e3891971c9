# Notes

## Open questions about the spec
- **Does "the same way twice" hold with other swings in between?** Taken as yes. The three swings
  don't disturb each other, so a second swing of one kind always undoes the first.
- **What does "reversing time" do?** It reverses the order of events, and doesn't change the tense.
- **What is "the correct order" for added sentences?** A sentence goes at the end of the story as the
  writer sees it. So those written while time runs backwards come home at the start, newest first.

## Rules that must always hold
1. Going over the same way twice gives me the same story exactly.
2. What I add while upside down comes home through every swing I took, in the correct order.
3. A word with no known opposite is left alone.
4. No swing loses a sentence of mine or makes one up, even one that the program can't understand.
5. A turned story reads properly: pronouns point at the right character, verbs agree with their
   doers, and "a", "an" and "the" are where they belong.
