// The time that her telescope needs between exposures.
import json { Json }
import ./spans { Delay }

pub data Gear { pause: Delay = 0, filter_change: Delay = 0, slew: Delay = 0, flip: Delay = 0 }

pub Gear is Json
