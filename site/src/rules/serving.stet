// What a pot serves, since nobody fills one to the brim.
import ./pot { Pot }
import ./profile

pub const most_room = 30

// The room that's left at the top of the fired pot, in millimetres.
pub type Room = Int where 0 <= it <= most_room

// How far the fill line is below the wet pot's rim.
pub fn line_drop(planned: Pot, room: Room) -> Size {
  // It's the fewest whole millimetres that shrink to at least `room`.
  spec left = 100 - planned.shrinkage
  claim (result - 1) * left < 100 * room <= result * left

  (100 * room).ceil_div(planned.fired_scale())
}

// How far the fill line is above the wet pot's floor. A shallow pot may have nothing below its
// line.
pub fn line_depth(planned: Pot, room: Room) -> Size {
  claim if planned.inside() returns inside {
    result == inside.size - min(inside.size, line_drop(planned, room))
  }

  max(0, planned.height - planned.wall - line_drop(planned, room))
}

// What the fired pot holds below its fill line, in millilitres.
pub fn serves(planned: Pot, room: Room) -> Int {
  spec below = planned.inside()[..line_depth(planned, room)]
  claim result == profile.spec_millilitres(below, 100 - planned.shrinkage)

  // Nobody is promised more than the pot holds, or told something else than the drill tells them.
  claim if planned.capacity() returns to_brim { 0 <= result <= to_brim }
  claim if room == 0 { result == planned.capacity() }

  proof profile.part_holds_less(planned.inside(), line_depth(planned, room), planned.fired_scale())
  profile.millilitres(planned.inside()[..line_depth(planned, room)], planned.fired_scale())
}
