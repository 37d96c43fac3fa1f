// The table of sun positions that every shadow is cast from.
import json { Json }
import ./district { Name }

pub type Degrees = Decimal(2)
pub type Azimuth = Degrees where 0 <= it <= 360  // clockwise from north
pub type Altitude = Degrees where 0 < it <= 90   // above the horizon

// up to a year, so that a row can stand for many days
pub type Minutes = Int where 1 <= it <= 525_600

pub const max_days = 12
pub const minutes_in_a_day = 1_440

// Where the sun is, and how long it's taken to stay there.
pub data Position is Json {
  azimuth: Azimuth,
  altitude: Altitude,
  minutes: Minutes,
  day: Name? = none,
}

// A table can't be empty, since every design would pass under it.
pub type Positions = List<Position> where 1 <= it.size <= 500

pub data SunTable is Json { positions: Positions }
  where minutes_by_day(positions).size <= max_days, "must have at most 12 days",
    minutes_by_day(positions).all((_, minutes) => minutes <= minutes_in_a_day),
    "must have at most 1,440 minutes in a day"

pub fn minutes_by_day(positions: [Position]) -> Map<Text, Int> {
  claim every day: Text {
    (result.get(day) else 0) == positions.filter(row => row.day == day).sum(row => row.minutes)
  }

  var days = Map<Text, Int>()
  for position in positions {
    if position.day is some(day) { days.get_or_insert(day, 0) += position.minutes }
  }

  days
}
