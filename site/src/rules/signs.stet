// The sign that announces a room. It only reads the descent, so it can't change how that plays.
import ../words
import ./descent { Descent }
import ./mill { Mill }

const showing_ms = 3000

// The latest sign to have gone up, which may have come down since. Its room is the deepest that
// the spindle has reached since the start or the last join.
pub type Sign { pub readonly room: Size, pub readonly raised_ms: Int }

// The sign for where the spindle is now. A descent starts with this, and so does a join.
pub fn Sign.new(trip: Descent, place: Mill) -> Sign {
  claim place.is_room_at(result.room, trip.spindle.position.y)
  claim result.raised_ms == trip.ticks * 4
  claim result.is_up(trip) == (trip.outcome() == :underway)

  Sign { room: place.room_at(trip.spindle.position.y), raised_ms: trip.milliseconds() }
}

// This has to see every tick, to catch the one in which a floor is passed.
pub fn Sign.follow(edit self, trip: Descent, place: Mill) {
  spec is_deeper = any number, room in place.rooms {
    number > old @room and room.top <= trip.spindle.position.y
  }

  claim if is_deeper { @room > old @room } else { identical(self, old self) }

  // A sign never names a room that the spindle wasn't in, or a time that the clock didn't show.
  claim identical(self, old self)
    or (place.is_room_at(@room, trip.spindle.position.y) and @raised_ms == trip.ticks * 4)

  here = Sign(trip, place)
  if here.room > @room { self = here }
}

pub fn Sign.is_up(self, trip: Descent) -> Bool {
  claim result == (trip.outcome() == :underway and trip.ticks * 4 < @raised_ms + 3000)

  trip.outcome() == :underway and trip.milliseconds() - @raised_ms < showing_ms
}

pub fn Sign.name(self, place: Mill) -> Text { place.rooms[@room].storey.name }

pub fn Sign.caption(self, place: Mill) -> Text {
  "Room {@room + 1} of {place.rooms.size} · {words.seconds(@raised_ms)}"
}
