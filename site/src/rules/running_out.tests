// Coming to the end of the fleece.
import ./advice { advice_for }
import ./descent { Controls, Descent, Event }
import ./mill { Mill }
import ./mills { plans, played }
import ./spinner { steady_pace, tick_ms }

const thrift = 3

test "running out of fleece leaves hurried yarn whole" {
  moves = each("bbbb2222222222cccccc", "bc2222222bbbbbb22222")
  expect played(thrift, moves + "5").outcome() == :underway
}

test "running out at a steady pace pulls no more than the 69 g that letting go does" {
  place = Mill(plans[thrift])
  var trip = Descent(place), events = List<Event>(), greatest = 0
  for _ in 0..7000 / tick_ms {
    trip.step(place, Controls { pace: steady_pace }, edit events)
    if not events.any(it => it is :kinked) { greatest = max(greatest, trip.pull) }
  }

  expect greatest <= 69
  expect trip.spinner.pace == 0.0 and trip.yarn.unspun < 10
  expect not trip.yarn.stretches.any(it => it.is_thin())
  expect advice_for(trip, place).starts_with("Out of fleece")
}
