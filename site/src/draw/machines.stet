// The machines at the back of each room, as shadows. Each stands on the origin.
import browser
import math { tau }
import ../rules/mill { Machine }
import ../rules/vector { Vector, at, toward }
import ./pen { Pen, box, disc, line, oval, polygon, ring, stroke, trace }

const dark = "#1e1727"
const pale = "#493b55"

pub fn draw(pen: Pen, machine: Machine, foot: Vector, seconds: F64) {
  pen.save()
  pen.translate(foot.x, foot.y)
  match machine {
    :sacks => draw_sacks(pen)
    :carder => draw_carder(pen, seconds)
    :mule => draw_mule(pen, seconds)
    :loom => draw_loom(pen, seconds)
    :vats => draw_vats(pen, seconds)
    :wheel => draw_engine(pen, seconds)
  }

  pen.restore()
}

fn draw_wheel(pen: Pen, center: Vector, radius: F64, turn: F64, color: Str) {
  ring(pen, center, radius, radius * 0.16, color)
  pen.begin_path()
  for spoke in 0..6 {
    trace(pen, center, center + toward(turn + F64(spoke) * tau / 6.0) * radius)
  }

  stroke(pen, radius * 0.1, color)
  disc(pen, center, radius * 0.2, color)
}

// The mill's cat sleeps on top.
fn draw_sacks(pen: Pen) {
  for center in [
    at(-76.0, -24.0), at(0.0, -24.0), at(76.0, -24.0), at(-38.0, -66.0), at(38.0, -66.0),
  ] {
    line(pen, center - at(15.0, 0.0), center + at(15.0, 0.0), 48.0, dark)
    line(pen, center + at(-14.0, -8.0), center + at(14.0, -8.0), 2.0, pale)
  }

  oval(pen, at(40.0, -99.0), 25.0, 13.0, pale)
  disc(pen, at(17.0, -101.0), 11.0, pale)
  polygon(
    pen,
    [at(7.0, -104.0), at(8.0, -119.0), at(16.0, -110.0), at(25.0, -119.0), at(27.0, -104.0)],
    pale,
  )
  line(pen, at(62.0, -94.0), at(72.0, -68.0), 6.0, pale)
}

fn draw_carder(pen: Pen, seconds: F64) {
  box(pen, -115.0, -44.0, 230.0, 16.0, dark)
  for x in [-105.0, -6.0, 93.0] { box(pen, x, -30.0, 12.0, 30.0, dark) }
  disc(pen, at(0.0, -68.0), 58.0, dark)
  draw_wheel(pen, at(0.0, -68.0), 44.0, seconds * 0.7, pale)
  for worker in 0..5 {
    center = at(0.0, -68.0) + toward(-0.1 - F64(worker) * 0.735) * 76.0
    disc(pen, center, 18.0, dark)
    draw_wheel(pen, center, 11.0, -seconds * 2.0, pale)
  }
}

fn draw_mule(pen: Pen, seconds: F64) {
  for y in [-128.0, -46.0] { box(pen, -120.0, y, 240.0, 10.0, dark) }
  for x in [-120.0, 110.0] { box(pen, x, -128.0, 10.0, 128.0, dark) }
  for bobbin in 0..9 {
    x = -92.0 + 23.0 * F64(bobbin)
    line(pen, at(x, -118.0), at(x + 2.0 * (seconds * 5.0 + F64(bobbin)).sin(), -76.0), 1.0, pale)
    polygon(
      pen,
      [at(x - 7.0, -46.0), at(x - 3.0, -80.0), at(x + 3.0, -80.0), at(x + 7.0, -46.0)],
      pale,
    )
  }
}

fn draw_loom(pen: Pen, seconds: F64) {
  lift = 12.0 * (seconds * 3.0).sin()
  pen.begin_path()
  for shed in [-lift, lift] {
    trace(pen, at(-92.0, -62.0), at(0.0, -70.0 + shed))
    trace(pen, at(0.0, -70.0 + shed), at(92.0, -62.0))
    trace(pen, at(shed.sign() * 9.0, -140.0), at(0.0, -70.0 + shed))
  }

  stroke(pen, 2.0, pale)
  for x in [-76.0, 66.0] { box(pen, x, -146.0, 10.0, 146.0, dark) }
  for y in [-150.0, -32.0] { box(pen, -98.0, y, 196.0, 11.0, dark) }
  disc(pen, at(-94.0, -50.0), 19.0, dark)
  draw_wheel(pen, at(94.0, -48.0), 24.0, seconds * 1.5, pale)
}

fn draw_vats(pen: Pen, seconds: F64) {
  for x in [-62.0, 62.0] {
    polygon(
      pen,
      [at(x - 52.0, -78.0), at(x + 52.0, -78.0), at(x + 43.0, 0.0), at(x - 43.0, 0.0)],
      dark,
    )
    for y in [-62.0, -20.0] { line(pen, at(x - 44.0, y), at(x + 44.0, y), 3.0, pale) }
    for puff in 0..4 {
      age = (seconds * 0.2 + F64(puff) / 4.0 + x).floor_mod(1.0)
      center = at(x + 16.0 * (age * 6.0 + F64(puff)).sin(), -88.0 - age * 80.0)
      disc(pen, center, 9.0 + 14.0 * age, "rgb(200 180 220 / {(0.1 * (1.0 - age)).to_fixed(3)})")
    }
  }
}

fn draw_engine(pen: Pen, seconds: F64) {
  hub = at(-36.0, -92.0)
  draw_wheel(pen, hub, 82.0, seconds, dark)
  polygon(pen, [hub, at(0.0, 0.0), at(-72.0, 0.0)], dark)
  box(pen, 70.0, -110.0, 56.0, 110.0, dark)
  crank = hub + toward(seconds) * 30.0
  line(pen, crank, at(crank.x + 104.0, -92.0), 6.0, pale)
}
