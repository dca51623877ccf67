// The mills, from the easiest to the hardest.
import ./mill { Plan, Solid, Storey, Tuft }
import ./stretch { Dye }
import ./vector { at }

pub const plans: List<Plan> = [lark()]

fn beam(x1: F64, y1: F64, x2: F64, y2: F64) -> Solid {
  Solid { material: :beam, from: at(x1, y1), to: at(x2, y2), radius: 14.0 }
}

fn tuft(x: F64, y: F64, fleece: u16, dye: Dye) -> Tuft { Tuft { position: at(x, y), fleece, dye } }

fn lark() -> Plan {
  loft = Storey {
    name: "Wool loft",
    machine: :sacks,
    height: 380.0,
    exit: 400.0,
    tufts: [tuft(400.0, 290.0, 400, :weld)],
    advice: "Hold Let out to spin yarn and sink through the hatch.",
  }

  carding = Storey {
    name: "Carding room",
    machine: :carder,
    height: 400.0,
    exit: 215.0,
    hatch_width: 190.0,
    solids: [beam(436.0, 80.0, 436.0, 190.0)],
    tufts: [tuft(215.0, 270.0, 400, :madder)],
    advice: "Stop short of the floor. Swing out over the hatch, and then let out.",
  }

  packing = Storey {
    name: "Packing floor",
    machine: :loom,
    height: 440.0,
    exit: 520.0,
    solids: [beam(272.0, 80.0, 272.0, 170.0)],
    tufts: [tuft(130.0, 290.0, 300, :woad)],
    advice: "Push the way you're already moving to swing higher. Land in the basket.",
  }

  Plan {
    name: "Lark Mill",
    about: "Three easy floors to learn on.",
    hook: 400.0,
    fleece: 600,
    par_seconds: 25,
    storeys: [loft, carding, packing],
  }
}
