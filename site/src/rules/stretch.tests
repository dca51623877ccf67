test "a steady pace makes even yarn, a hurry makes it thin, and a pause makes a slub" {
  expect fleece_fed_in(100) == 10
  expect fleece_fed_in(50) == 5 and Stretch { fleece: 5, twist: 60 }.is_thin()
  expect fleece_fed_in(700) == 15 and Stretch { fleece: 15, twist: 60 }.is_slub()
  expect fleece_fed_in(0) == 4 and fleece_fed_in(3_600_000) == 18
}

test "strength comes from both fleece and twist" {
  expect Stretch { fleece: 10, twist: 40 }.strength() == 180
  expect Stretch { fleece: 5, twist: 40 }.strength() == 90
  expect Stretch { fleece: 10, twist: 20 }.strength() == 129
  expect Stretch { fleece: 10, twist: 0 }.strength() == 81
}

test "too much twist makes a kink, which is shorter" {
  expect Stretch { fleece: 10, twist: 149 }.length() == 10
  expect Stretch { fleece: 10, twist: 150 }.length() == 3
}
