import ./helpers { backwards, forwards, sideways }

test "an a or an that was right isn't made wrong" {
  expect sideways("Plan A is good.") == "Plan A is bad."
  expect forwards("Mia had an X-ray.") == "An X-ray had Mia."
  expect sideways(`Mia saw an "old" dog.`) == `Mia saw a "young" dog.`
}
