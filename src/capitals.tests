import ./helpers { Swing, backwards, forwards, sideways, story_after }

fn settled(line: Str) -> Text {
  settle(tokens.sentences(line)[0].tokens).map(token => token.text).join(" ")
}

expect settled("The dog met mia and i") == "the dog met Mia and I"
expect settled("Zork's mum met Happy") == "Zork's mum met Happy"

expect ["Dogs ran", "Giles runs", "Rain fell"].map(line => settled(line))
  == ["dogs ran", "Giles runs", "rain fell"]

expect ["Will ran", "Will you run", "Lucky ran", "Lucky dogs ran"].map(line => settled(line))
  == ["Will ran", "will you run", "Lucky ran", "lucky dogs ran"]

test "a name keeps its capitals, even where its words are ordinary ones" {
  line = each(
    "Miss Green ran",
    "Miss ran",
    "Aunt Sally ran",
    "Auntie ran",
    "Snow White met Mrs. May",
    "Little Red Riding Hood pushed Drew",
    "Lucky scared Mia",
  )
  expect settled(line) == line
}

expect ["Miss the ball", "Poor Tom ran", "Poor tired dogs ran", "I miss cake", "mr green ran"].map(
  line => settled(line)
) == ["miss the ball", "poor Tom ran", "poor tired dogs ran", "I miss cake", "Mr Green ran"]

// A shout is read in one module and told in another, so the rest try it from end to end.
test "a shouted verb, helper or pronoun keeps its capitals" {
  story = "Mia LOVES Tom. I HATE Ben. Zoe DOESN'T like the dogs. Ava IS happy. Max pushed ME!"
  expect sideways(story)
    == "Mia HATES Tom. I LOVE Ben. Zoe DOESN'T dislike the dogs. Ava IS sad. Max pulled ME!"
  expect story_after([story, "sideways", "forwards"])
    == "Tom HATES Mia. Ben LOVES me. The dogs DON'T dislike Zoe. Ava IS sad. I pulled Max!"
  expect backwards("Mia LOVES Tom.") == "Mia LOVES Tom."
  expect forwards("Mia pushed HIM.") == "HE pushed Mia."
}

// Each with a | at both ends of the word to shout, as typed and then as forwards tells it.
const shouts = [
  ("Mia |loves| the dogs.", "The dogs |love| Mia."),
  ("The dogs |glomp| Mia.", "Mia |glomps| the dogs."),
  ("Mia |pushed| Tom.", "Tom |pushed| Mia."),
  ("Mia |is| pushing me.", "I |am| pushing Mia."),
  ("Mia |isn't| pushing me.", "I |am not| pushing Mia."),
  ("I |was| pushing the dogs.", "The dogs |were| pushing me."),
  ("Mia has |pushed| us.", "We have |pushed| Mia."),
  ("Mia |can't| push Tom.", "Tom |can't| push Mia."),
  ("|Does| Mia like the dogs?", "|Do| the dogs like Mia?"),
  ("Mia hops and |pushes| us.", "Mia hops and we |push| her."),
  (`"Hush," |says| Mia to the dogs.`, `"Hush," |say| the dogs to Mia.`),
  ("Mia likes us, |doesn't| she?", "We like Mia, |don't| we?"),
  ("Mia pushed us, |didn't| she?", "We pushed Mia, |didn't| we?"),
  ("Mia likes us, doesn't |she|?", "We like Mia, don't |we|?"),
  ("|She| pushed Tom.", "Tom pushed |her|."),
  ("She pushed |them|.", "|They| pushed her."),
  ("Mia pushed |my| dog.", "|My| dog pushed Mia."),
  ("Tom and |we| pushed Mia.", "Mia pushed Tom and |us|."),
  ("Mia hugged Tom by |herself|.", "Tom hugged Mia by |himself|."),
  ("Mia took Tom with |her|.", "Tom took Mia with |him|."),
  ("Mia hurt |herself|.", "Mia hurt |herself|."),
  ("|She| hurt herself.", "|She| hurt herself."),
  ("We'|ll| push Tom.", "Tom |will| push us."),
  ("|She's| pushing us.", "We |are| pushing |her|."),
  ("|I'm| pushing Tom.", "Tom |is| pushing me."),
]

fn quiet(text: Str) -> Text { text.replace("|", "") }

fn loud(text: Str) -> Text {
  var shouted = ""
  for at, part in text.split('|').list() {
    shouted.add(if at % 2 == 1 { part.upper_ascii() } else { part })
  }

  shouted
}

test "the shout stays with its word, whatever form that takes, and spreads to no other" {
  (typed, turned) = each(shouts)
  expect forwards(loud(typed)) == loud(turned)
  expect story_after(["forwards", loud(typed), "home"]) == loud(turned)
}

fn has_shout(text: Str) -> Bool {
  text.words().any(word => tokens.is_shouted(word) or word.ends_with("'LL"))
}

// A name may take a pronoun's place in a longer story, so each sentence is tried alone.
test "under any swings, a shout is still a shout and changes nothing else" (swings: List<Swing>) {
  for (typed, _) in shouts {
    moves = swings.first_items(4).map(swing => swing.name)
    told = story_after([loud(typed)[..]] + moves)
    expect has_shout(told)
    expect told.lower_ascii() == story_after([quiet(typed)[..]] + moves).lower_ascii()
  }
}

test "no shout is lost where a doer could be said once for two events" {
  expect forwards("Mia pushed Tom and hugged HIM.") == "Tom pushed Mia and HE hugged her."
  expect backwards("HE ran and hid.") == "HE hid and ran."
  expect sideways("HE ran and hid.") == "HE walked and hid."
}

test "a pronoun doesn't swallow a shout, or follow a shouted there was" {
  expect backwards("Zoe drew MY hat. Tom saw it. Ben drew my hat.")
    == "Ben drew my hat. Tom saw it. Zoe drew MY hat."
  expect backwards("There WAS a dog. It barked.") == "A dog barked. There WAS the dog."
}

test "a lone I or A isn't a shout" {
  expect forwards("I pushed Tom. A dog chased Mia.") == "Tom pushed me. Mia chased a dog."
}

test "a name that takes a pronoun's place is spelled as it was typed" {
  expect backwards("Mia ran. SHE fell.") == "Mia fell. She ran."
  expect backwards("McKay ran. SHE FELL.") == "McKay FELL. She ran."
  expect backwards("Mia ran. HER HAT FELL.") == "Mia's HAT FELL. She ran."
  expect backwards("MIA RAN. SHE FELL.") == "MIA FELL. SHE RAN."
  expect backwards("MIA RAN. HER HAT FELL.") == "MIA'S HAT FELL. SHE RAN."
  expect backwards("Mary JANE ran. She fell.") == "Mary JANE fell. She ran."
}
