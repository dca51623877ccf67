test "a phone sees the mill's whole width, and a wide screen sees two floors" {
  phone = Camera { width: 422.0, height: 800.0, focus: at(400.0, 1000.0) }
  expect phone.top_left() == at(-22.0, 200.0)
    and phone.to_screen(at(822.0, 1000.0)) == at(422.0, 400.0)
  desk = Camera { ..phone, width: 2000.0, height: 780.0 }
  expect desk.sees(0.0, 611.0) and not desk.sees(0.0, 609.0) and not desk.sees(1391.0, 2000.0)
}

test "only the rows on the screen are drawn" {
  lens = Camera { width: 2000.0, height: 780.0, focus: at(400.0, 1000.0) }
  expect lens.rows(300.0, 50.0, 1000.0) == [350.0, 650.0, 950.0]
  expect lens.rows(300.0, 5000.0, 9000.0) == []
}

test "the camera stops at the roof and at the ground" {
  var lens = Camera { width: 2000.0, height: 780.0 }
  lens.look_at(0.0, 2000.0)
  expect lens.top_left().y == -240.0
  lens.look_at(1990.0, 2000.0)
  expect lens.bottom_right().y == 2120.0
}
