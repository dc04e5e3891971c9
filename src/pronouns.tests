// Who a writer's pronoun means, in whole games.
import ./helpers { backwards, forwards, story_after }

test "he isn't the one that he pushed" {
  expect forwards("Tom met Ben. He pushed Tom.") == "Ben met Tom. Tom pushed him."
  expect backwards("Tom met Ben. He pushed Tom.") == "Ben pushed Tom. Tom met him."
  expect forwards("Tom ran. He pushed Tom.") == "Tom ran. Tom pushed him."
  expect story_after(["forwards", "Mia met Zoe. She hugged Mia.", "home"])
    == "Zoe met Mia. Mia hugged her."
}
