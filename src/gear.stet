// The time that her telescope needs between exposures.
import json { Json }
import ./schedule { Row }
import ./spans { Delay }

pub data Gear { pause: Delay = 0, filter_change: Delay = 0, slew: Delay = 0, flip: Delay = 0 }

pub Gear is Json

// The seconds that it needs between an exposure of one row and one of another, in either order.
pub fn Gear.gap(self, a: Row, b: Row) -> Delay {
  claim result >= @pause
  claim if a.filter != b.filter { result >= @filter_change }
  claim if a.target != b.target { result >= @slew }

  // They aren't added up.
  claim result == @pause
    or (a.filter != b.filter and result == @filter_change)
    or (a.target != b.target and result == @slew)

  filter_change = if a.filter == b.filter { 0 } else { @filter_change }
  slew = if a.target == b.target { 0 } else { @slew }
  max(@pause, max(filter_change, slew))
}

pub fn Gear.is_as_quick_as(self, other: Gear) -> Bool {
  @pause <= other.pause
    and @filter_change <= other.filter_change
    and @slew <= other.slew
    and @flip <= other.flip
}
