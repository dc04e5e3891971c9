fn forms(base: Str) -> Text { Form.all.map(form => conjugate(base, form)).join(" ") }

expect forms("hop") == "hop hops hopped hopped hopping"
expect forms("open") == "open opens opened opened opening"
expect forms("cry") == "cry cries cried cried crying"
expect forms("play") == "play plays played played playing"
expect forms("untie") == "untie unties untied untied untying"
expect forms("boo") == "boo boos booed booed booing"
expect forms("catch") == "catch catches caught caught catching"
expect forms("forget") == "forget forgets forgot forgotten forgetting"

expect ["glomps", "zazzes", "flurries", "chases"].map(guess_base)
  == ["glomp", "zazz", "flurry", "chase"]

expect twin("throw", :past)?.text == "caught"

expect phrasal_twins("wake", "up", :past) is some((verb, particle))
  and (verb.text, particle.text) == ("fell", "asleep")

test "no two verbs share a form, and every verb that has an opposite can be conjugated" {
  for base in irregulars.keys() + set(regular_list).keys() {
    for form in Form.all { expect base_of(conjugate(base, form)) == base }
  }

  for verb in opposite_verbs.keys() + opposite_phrasals.keys() {
    expect is_form(verb.cut('+').0, :base)
  }
}
