// The stored data, and the rules that every change to it follows.
import error
import server/saved_state { Tx }
import server/store
import ./district { Building, Garden }
import ./shadow { Ray }
import ./shapes { Block }
import ./study { Site }
import ./sun { SunTable }

// The role of the planning office's account, which keeps the description of the district.
pub const office_role = 1

// The district has one sun table, which is the row under this key.
pub const sun_key = "district"

pub type State {
  pub sun: store.Table<Text, SunTable> = store.Table(),
  pub gardens: store.Table<Text, Garden> = store.Table(),
  pub buildings: store.Table<Text, Building> = store.Table(),
}

pub State is store.Tables

// The district as a study sees it.
pub fn State.site(self) -> Site {
  table = @sun.get(sun_key)
    else fail error.conflict("The office hasn't set the sun table yet.", code: "no_sun_table")

  var standing = List<Block>()
  for row in @buildings.all() { standing.extend(row.value().blocks) }

  Site {
    rays: table.positions.map(position => Ray.of(position)),
    gardens: @gardens.all().to_list(),
    standing,
  }
}

pub const database = saved_state.Database<State>.new()

pub State is saved_state.Stored {
  keeps_members = true

  // Routes refuse these changes themselves. The rules are for the day that one forgets.
  fn rules(before: State, after: State, edit tx: Tx) {
    // A new table won't compile until it's listed here.
    State { sun, gardens, buildings } = after

    is_district_unchanged = sun.all_changes(before.sun, (_, _, _) => false)
      and gardens.all_changes(before.gardens, (_, _, _) => false)
      and buildings.all_changes(before.buildings, (_, _, _) => false)
    tx.guard_rule(
      "only the office changes the district",
      tx.role >= office_role or is_district_unchanged,
    )
  }
}
