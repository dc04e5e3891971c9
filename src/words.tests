// Words that end in -ly and aren't adverbs.
import ./helpers { forwards, story_after }

test "a quality that ends in -ly moves with its noun" {
  expect forwards("A cuddly bear hugged Mia.") == "Mia hugged a cuddly bear."
  story = "Mia hugged her cuddly toy. A prickly hedgehog bit Ben. Tom found a wriggly worm. "
    + "Dad wore a big woolly hat."
  expect forwards(story)
    == "Mia's cuddly toy hugged her. Ben bit a prickly hedgehog. A wriggly worm found Tom. "
      + "A big woolly hat wore Dad."
  expect story_after([story, "forwards", "sideways"])
    == "Mia's cuddly toy hugged her. Ben bit a prickly hedgehog. A wriggly worm lost Tom. "
      + "A small woolly hat wore Dad."
}

expect story_after(["Ben quickly chased a really big cat.", "forwards", "sideways"])
  == "A really small cat slowly chased Ben."
