// The table of sun positions that every shadow is cast from.
import json { Json }

pub type Degrees = Decimal(2)
pub type Azimuth = Degrees where 0 <= it <= 360  // clockwise from north
pub type Altitude = Degrees where 0 < it <= 90   // above the horizon

// up to a year, so that a row can stand for many days
pub type Minutes = Int where 1 <= it <= 525_600

// Where the sun is, and how long it's taken to stay there.
pub data Position is Json { azimuth: Azimuth, altitude: Altitude, minutes: Minutes }

// A table can't be empty, since every design would pass under it.
pub type Positions = List<Position> where 1 <= it.size <= 500
pub data SunTable is Json { positions: Positions }
