// What a design takes from a garden, as it's saved and judged.
import server/store
import ./district { Name, Percent, Tenure }
import ./standards { Finding }

// The largest garden gets about a quarter of this under the longest sun table.
pub type CellMinutes = Int where 0 <= it <= 100_000_000_000_000

// What a design takes from one garden.
pub data Loss {
  garden: Text,
  name: Text,
  owner: Text,
  allowance: Percent,
  existing_shade: CellMinutes,
  sunlight: CellMinutes,  // what the garden gets without the design
  new_shade: CellMinutes,
  percent_lost_alone: Percent,  // if the buildings stood, and no unbuilt approval did
  handovers: Int = 0,           // the garden's
  days: List<DayLoss> = [],     // in the order of their names
  standards: List<Finding> = [],
} where new_shade <= sunlight and percent_lost_alone > 0

// The garden's, when the study was made.
pub fn Loss.tenure(self) -> Tenure {
  claim result.owner == @owner and result.handovers == @handovers

  Tenure { owner: @owner, handovers: @handovers }
}

pub fn Loss.percent_lost(self) -> Percent {
  claim every limit: Percent {
    (result <= limit) == is_at_most(limit, @new_shade, @sunlight)
  }

  share_of(@new_shade, @sunlight)
}

// The share by which the loss is judged.
pub fn Loss.share(self) -> Percent {
  claim every limit: Percent { (result <= limit) == @is_within(limit) }

  max(@percent_lost(), @percent_lost_alone)
}

pub fn Loss.is_significant(self) -> Bool {
  claim result == not @is_acceptable()

  @share() > @allowance or @standards.any(found => found.is_breached())
}

pub spec fn Loss.is_within(self, limit: Percent) -> Bool {
  is_at_most(limit, @new_shade, @sunlight) and @percent_lost_alone <= limit
}

pub spec fn Loss.is_acceptable(self) -> Bool {
  @is_within(@allowance) and every found in @standards { not found.is_breached() }
}

// The same figures from one day's rows of the sun table. They're shown, but not judged.
pub data DayLoss {
  day: Name,
  sunlight: CellMinutes,
  new_shade: CellMinutes,
  percent_lost_alone: Percent,
} where new_shade <= sunlight

pub fn DayLoss.percent_lost(self) -> Percent {
  claim every limit: Percent {
    (result <= limit) == is_at_most(limit, @new_shade, @sunlight)
  }

  share_of(@new_shade, @sunlight)
}

// It's rounded up, so it's over a limit exactly when the true share is.
pub fn share_of(shade: Int, light: Int) -> Percent {
  if shade == 0 { 0 } else { Percent.units((shade * 10_000).ceil_div(light)) }
}

pub spec fn is_at_most(limit: Percent, shade: Int, light: Int) -> Bool {
  shade == 0 or shade * 10_000 <= limit.units * light
}

pub Loss is store.Row {
  version = 2
  fn upgrade(take old: LossV1) -> Loss {
    Loss {
      garden: old.garden,
      name: old.name,
      owner: old.owner,
      allowance: old.allowance,
      existing_shade: old.existing_shade,
      sunlight: old.sunlight,
      new_shade: old.new_shade,
      percent_lost_alone: share_of(old.new_shade, old.sunlight),
    }
  }
}

// A loss that was saved before designs were also measured alone.
data LossV1 {
  garden: Text,
  name: Text,
  owner: Text,
  allowance: Percent,
  existing_shade: CellMinutes,
  sunlight: CellMinutes,
  new_shade: CellMinutes,
} where 0 < new_shade <= sunlight

pub LossV1 is store.Row
