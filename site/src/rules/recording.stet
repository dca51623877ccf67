// A recording is a trip's controls, with one character for each beat. They're laid out as on a
// number pad, with a row of letters below:
//
//     7 8 9   climb      The left column swings left, and the right one swings right.
//     4 5 6   hang
//     1 2 3   let out
//     a b c   hurry
import ./descent { Controls }
import ./spinner { climbing_pace, fastest_pace, steady_pace }

pub const ticks_a_beat = 60
const moves = "456123789abc"
const paces = [0.0, steady_pace, climbing_pace, fastest_pace]

// A clean way down each mill, in the same order as the plans.
pub const demos: List<Text> = [
  "222222222313333311111331112222233331773333333334",
  "2222222111333333311111133666111111333331111113366664444411331111133333111444311116663333",
  "3333311144411133331111113333379491411333133333333311133666333111133333311111333399711111"
    + "113111113113131311111114666696613331",
  "bbbb2222222222bbbb1116aaaa111111cc3331113ccc333cccc13bbb11111bbbb111133113cccc3331",
  "6666644446633331144446663333311332223333333333444444466666444444111111111444446664444333"
    + "3312222222229977777779333222233311111333113131133333644411222222233331111336666444446633"
    + "333333311111111",
]

pub fn controls_for(move: u8) -> Controls {
  position = moves.bytes.find(move) else panic("a recording has an unknown move")
  Controls { push: F64(position % 3 - 1), pace: paces[position / 3] }
}

// After the last beat, nothing is held.
pub fn controls_at(recording: Str, tick: Size) -> Controls {
  controls_for(recording.bytes.get(tick / ticks_a_beat) else '5')
}
