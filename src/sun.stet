// The table of sun positions that every shadow is cast from.
import json { Json }
import ./district { Name }

pub type Degrees = Decimal(2)
pub type Azimuth = Degrees where 0 <= it <= 360  // clockwise from north
pub type Altitude = Degrees where 0 < it <= 90   // above the horizon

// up to a year, so that a row can stand for many days
pub type Minutes = Int where 1 <= it <= 525_600

pub const max_days = 12
pub const minutes_in_a_day = 1_440

// Where the sun is, and how long it's taken to stay there.
pub data Position is Json {
  azimuth: Azimuth,
  altitude: Altitude,
  minutes: Minutes,
  day: Name? = none,
}

// A table can't be empty, since every design would pass under it.
pub type Positions = List<Position> where 1 <= it.size <= 500

pub data SunTable is Json { positions: Positions }
  where days_of(positions).size <= max_days, "must have at most 12 days",
    days_of(positions).all(day => minutes_on(positions, day) <= minutes_in_a_day),
    "must have at most 1,440 minutes in a day"

fn days_of(positions: [Position]) -> List<Name> {
  distinct_days(positions.filter_map(position => position.day))
}

// They're in the order of their names, so that the order of a table's rows never matters.
pub fn distinct_days(take days: List<Name>) -> List<Name> {
  days.sort()
  days.dedup()
  days
}

fn minutes_on(positions: [Position], day: Str) -> Int {
  positions.sum(position => if position.day == day { position.minutes } else { 0 })
}
