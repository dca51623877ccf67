// The mills, from the easiest to the hardest.
import ./mill { Breeze, Plan, Solid, Storey, Tuft }
import ./stretch { Dye }
import ./vector { at }

pub const plans: List<Plan> = [lark(), teasel(), gale(), thrift(), titan()]

fn beam(x1: F64, y1: F64, x2: F64, y2: F64) -> Solid {
  Solid { material: :beam, from: at(x1, y1), to: at(x2, y2), radius: 14.0 }
}

fn post(x: F64, top: F64, floor: F64) -> Solid {
  Solid { material: :iron, from: at(x, top), to: at(x, floor), radius: 14.0 }
}

fn bale(left: F64, right: F64, floor: F64) -> Solid {
  Solid { material: :bale, from: at(left, floor - 44.0), to: at(right, floor - 44.0), radius: 30.0 }
}

fn tuft(x: F64, y: F64, fleece: u16, dye: Dye) -> Tuft { Tuft { position: at(x, y), fleece, dye } }

fn wind(top: F64, bottom: F64, strength: F64) -> Breeze { Breeze { top, bottom, strength } }

fn lark() -> Plan {
  loft = Storey {
    name: "Wool loft",
    machine: :sacks,
    height: 380.0,
    exit: 400.0,
    tufts: [tuft(400.0, 290.0, 400, :weld)],
    advice: "Hold Let out to spin yarn and sink through the hatch.",
  }

  carding = Storey {
    name: "Carding room",
    machine: :carder,
    height: 400.0,
    exit: 225.0,
    hatch_width: 200.0,
    solids: [beam(436.0, 80.0, 436.0, 170.0)],
    tufts: [tuft(235.0, 280.0, 400, :madder)],
    advice: "Stop short of the floor. Swing out over the hatch, and then let out.",
  }

  packing = Storey {
    name: "Packing floor",
    machine: :loom,
    height: 440.0,
    exit: 510.0,
    solids: [beam(286.0, 70.0, 286.0, 130.0)],
    tufts: [tuft(150.0, 270.0, 300, :woad)],
    advice: "Push the way you're already moving to swing higher. Land in the basket.",
  }

  Plan {
    name: "Lark Mill",
    about: "Three easy floors to learn on",
    hook: 400.0,
    fleece: 650,
    par_seconds: 20,
    storeys: [loft, carding, packing],
  }
}

fn teasel() -> Plan {
  loft = Storey {
    name: "Sorting loft",
    machine: :sacks,
    height: 420.0,
    exit: 410.0,
    hatch_width: 170.0,
    solids: [beam(235.0, 225.0, 325.0, 290.0)],
    tufts: [tuft(380.0, 350.0, 350, :moss)],
    advice: "Golden beams give spin. Slide down this one, but don't wait about with the spin high.",
  }

  spinning = Storey {
    name: "Mule room",
    machine: :mule,
    height: 430.0,
    exit: 610.0,
    hatch_width: 180.0,
    solids: [beam(260.0, 385.0, 410.0, 385.0), post(504.0, 350.0, 430.0)],
    tufts: [tuft(140.0, 260.0, 300, :heather), tuft(600.0, 300.0, 300, :heather)],
    advice: "Swing past the post, and let out at the top of the swing to hook the yarn over it.",
  }

  dyeing = Storey {
    name: "Dye house",
    machine: :vats,
    height: 430.0,
    exit: 250.0,
    hatch_width: 180.0,
    solids: [beam(559.0, 70.0, 559.0, 170.0), bale(480.0, 590.0, 430.0), post(356.0, 345.0, 430.0)],
    tufts: [tuft(280.0, 260.0, 450, :madder)],
    advice: "Bales and floorboards stop the spin. Climb takes you back up, and unpicks bad yarn.",
  }

  weaving = Storey {
    name: "Weaving shed",
    machine: :loom,
    height: 470.0,
    exit: 610.0,
    solids: [beam(250.0, 425.0, 420.0, 425.0)],
    tufts: [tuft(90.0, 220.0, 250, :weld)],
    advice: "The pull is greatest at the bottom of a swing. Keep an eye on the marked stretch.",
  }

  Plan {
    name: "Teasel Mill",
    about: "Hook the yarn over the posts",
    hook: 260.0,
    fleece: 600,
    par_seconds: 40,
    storeys: [loft, spinning, dyeing, weaving],
  }
}

fn gale() -> Plan {
  loft = Storey {
    name: "Drying loft",
    machine: :sacks,
    height: 420.0,
    exit: 330.0,
    hatch_width: 170.0,
    breezes: [wind(150.0, 340.0, -9.0)],
    solids: [beam(500.0, 375.0, 620.0, 375.0)],
    tufts: [tuft(340.0, 290.0, 450, :woad)],
    advice: "The windows are broken. Swing with the gusts.",
  }

  carding = Storey {
    name: "Carding room",
    machine: :carder,
    height: 440.0,
    exit: 130.0,
    hatch_width: 170.0,
    breezes: [wind(170.0, 330.0, 6.0)],
    solids: [beam(340.0, 395.0, 500.0, 395.0), post(231.0, 355.0, 440.0)],
    tufts: [tuft(680.0, 220.0, 300, :cream), tuft(140.0, 300.0, 300, :woad)],
  }

  chute = Storey {
    name: "Bobbin chute",
    machine: :mule,
    height: 560.0,
    exit: 540.0,
    hatch_width: 170.0,
    breezes: [wind(200.0, 330.0, 7.0)],
    solids: [
      beam(170.0, 120.0, 290.0, 195.0), bale(280.0, 380.0, 560.0), beam(290.0, 370.0, 440.0, 440.0),
    ],
    tufts: [tuft(470.0, 290.0, 300, :moss), tuft(490.0, 480.0, 400, :woad)],
  }

  dyeing = Storey {
    name: "Dye house",
    machine: :vats,
    height: 440.0,
    exit: 180.0,
    hatch_width: 170.0,
    breezes: [wind(60.0, 240.0, -7.0)],
    solids: [beam(400.0, 395.0, 550.0, 395.0), post(281.0, 290.0, 440.0)],
    tufts: [tuft(200.0, 250.0, 500, :heather)],
  }

  shed = Storey {
    name: "Engine house",
    machine: :wheel,
    height: 480.0,
    exit: 580.0,
    breezes: [wind(180.0, 340.0, -5.0)],
    solids: [beam(190.0, 435.0, 330.0, 435.0)],
    tufts: [tuft(560.0, 200.0, 200, :cream)],
  }

  Plan {
    name: "Gale Mill",
    about: "The wind gets in everywhere",
    hook: 560.0,
    fleece: 550,
    par_seconds: 55,
    storeys: [loft, carding, chute, dyeing, shed],
  }
}

fn thrift() -> Plan {
  shaft = Storey {
    name: "Hoist shaft",
    machine: :sacks,
    height: 760.0,
    exit: 300.0,
    solids: [beam(264.0, 470.0, 264.0, 590.0)],
    tufts: [tuft(300.0, 700.0, 330, :madder)],
    advice: "There's too little fleece for even yarn. Hurry in short bursts to spin it finer.",
  }

  spinning = Storey {
    name: "Mule room",
    machine: :mule,
    height: 460.0,
    exit: 540.0,
    hatch_width: 170.0,
    solids: [beam(240.0, 415.0, 380.0, 415.0)],
    tufts: [tuft(130.0, 300.0, 250, :weld), tuft(530.0, 360.0, 350, :weld)],
    advice: "Fine yarn won't take a wild swing. Use no more than you need.",
  }

  stair = Storey {
    name: "Stair tower",
    machine: :carder,
    height: 720.0,
    exit: 290.0,
    hatch_width: 170.0,
    solids: [beam(500.0, 170.0, 390.0, 250.0), bale(470.0, 600.0, 720.0)],
    tufts: [tuft(370.0, 420.0, 250, :madder), tuft(250.0, 600.0, 250, :cream)],
  }

  counting = Storey {
    name: "Counting house",
    machine: :loom,
    height: 480.0,
    exit: 600.0,
    solids: [beam(290.0, 435.0, 430.0, 435.0)],
    tufts: [tuft(340.0, 160.0, 300, :weld)],
  }

  Plan {
    name: "Thrift Mill",
    about: "Too little fleece for even yarn",
    hook: 300.0,
    fleece: 460,
    par_seconds: 45,
    storeys: [shaft, spinning, stair, counting],
  }
}

fn titan() -> Plan {
  loft = Storey {
    name: "Wool loft",
    machine: :sacks,
    height: 440.0,
    exit: 660.0,
    hatch_width: 170.0,
    solids: [beam(270.0, 395.0, 430.0, 395.0), post(559.0, 335.0, 440.0)],
    tufts: [tuft(90.0, 230.0, 350, :madder), tuft(660.0, 290.0, 400, :weld)],
    advice: "Everything you spin up here has to bear the great hall at the bottom.",
  }

  carding = Storey {
    name: "Carding room",
    machine: :carder,
    height: 450.0,
    exit: 250.0,
    hatch_width: 180.0,
    solids: [beam(614.0, 70.0, 614.0, 180.0), bale(500.0, 640.0, 450.0), post(356.0, 320.0, 450.0)],
    tufts: [tuft(270.0, 240.0, 550, :moss)],
  }

  spinning = Storey {
    name: "Mule room",
    machine: :mule,
    height: 460.0,
    exit: 650.0,
    hatch_width: 170.0,
    breezes: [wind(120.0, 300.0, -6.0)],
    solids: [beam(250.0, 415.0, 420.0, 415.0), post(549.0, 340.0, 460.0)],
    tufts: [tuft(60.0, 160.0, 300, :woad), tuft(650.0, 300.0, 400, :woad)],
  }

  dyeing = Storey {
    name: "Dye house",
    machine: :vats,
    height: 560.0,
    exit: 270.0,
    hatch_width: 180.0,
    solids: [
      beam(610.0, 130.0, 490.0, 205.0), bale(450.0, 580.0, 560.0), post(376.0, 420.0, 560.0),
    ],
    tufts: [tuft(560.0, 400.0, 300, :heather), tuft(280.0, 410.0, 400, :heather)],
  }

  hall = Storey {
    name: "Great hall",
    machine: :wheel,
    height: 600.0,
    exit: 710.0,
    solids: [beam(322.0, 70.0, 322.0, 130.0), bale(250.0, 500.0, 600.0), post(625.0, 270.0, 600.0)],
    tufts: [tuft(690.0, 250.0, 300, :madder)],
    advice: "This is the big one. Trust your yarn.",
  }

  Plan {
    name: "Old Titan",
    about: "The biggest swings in the valley",
    hook: 350.0,
    fleece: 550,
    par_seconds: 80,
    storeys: [loft, carding, spinning, dyeing, hall],
  }
}
