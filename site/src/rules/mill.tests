fn two_storeys() -> Mill {
  upper = Storey { name: "Upper", machine: :sacks, height: 300.0, exit: 200.0 }
  lower = Storey {
    name: "Lower",
    machine: :loom,
    height: 400.0,
    exit: 600.0,
    tufts: [Tuft { position: at(50.0, 100.0), fleece: 70, dye: :woad }],
    breezes: [Breeze { top: 100.0, bottom: 200.0, strength: -100.0 }],
  }

  Mill(Plan {
    name: "Test",
    about: "",
    hook: 400.0,
    fleece: 0,
    par_seconds: 9,
    storeys: [upper, lower],
  })
}

test "each storey is stacked under the one before, with all that's in it" {
  built = two_storeys()
  expect built.depth() == 700.0
  expect built.tufts[0].position == at(50.0, 400.0)
  expect [-5.0, 299.0, 300.0, 900.0].map(y => built.room_at(y)) == [0, 0, 1, 1]
  expect [150.0, 450.0, 500.0].map(y => built.wind_at(y, 0.0)) == [0.0, -60.0, 0.0]
}

test "the spindle has to be well inside the basket, and not above it or beside it" {
  built = two_storeys()
  expect built.is_in_basket(at(600.0, 668.0))
  expect not built.is_in_basket(at(600.0, 610.0)) and not built.is_in_basket(at(500.0, 668.0))
}

test "the edge of a hatch is one peg, as large as its roller" {
  expect two_storeys().pegs.filter(it => it.center == at(109.0, 300.0)).map(it => it.radius)
    == [18.0]
}
