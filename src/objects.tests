import ./helpers { sideways }

test "leave turns only by itself, or with a place" {
  expect sideways("I left my wet bag at school. Zoe left Tom.")
    == "I left my dry bag at school. Zoe left Tom."
  expect sideways("Mia left the playground. Ava left.")
    == "Mia entered the playground. Ava entered."
}
