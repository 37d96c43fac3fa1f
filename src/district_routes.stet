// The routes by which the planning office describes the district, and members read about it.
import error
import json { Json }
import server/http { Created, Reply, Request, Response, SignedIn, Staff }
import server/saved_state { Tx }
import server/verbs { Verbs }
import ./district {
  Building, Garden, Name, Percent, Plots, Standard, StandardMinutes, StandardPercent, max_standards,
}
import ./paging { Listed, Wanted }
import ./shapes { Blocks }
import ./state { database, State, sun_key }
import ./sun { SunTable }

pub fn add_routes(edit router: http.Router<Text>) {
  router.read("GET /sun", show_sun)

  // Each of 500 rows may repeat a day's name, which takes up to 1,440 bytes once it's escaped.
  router.with(http.Options { max_body: 1 << 20 }, group => {
    // allow(mass-assignment): the office sets the whole table.
    group.write("PUT /sun", set_sun)
  })

  router.read("GET /gardens", list_gardens)
  router.read("GET /gardens/:id", show_garden)
  router.write("POST /gardens", add_garden)
  router.write("PUT /gardens/:id", replace_garden)
  router.write("DELETE /gardens/:id", remove_garden)

  router.read("GET /buildings", list_buildings)
  router.write("POST /buildings", add_building)
  router.write("DELETE /buildings/:id", remove_building)
}

fn show_sun(_: SignedIn<Text>) -> SunTable { error.found(database.state().sun.get(sun_key)) }

fn set_sun(office: Staff<Text>, request: Request, sun: SunTable) -> Response {
  database.write(request, office, (state, _) => {
    state.sun.put(sun_key, sun)
    if not state.has_sun_for_standards() {
      fail error.conflict(
        "A garden's standard needs a day, or minutes on it, that this table doesn't have.",
        code: "day_in_use",
      )
    }

    http.json_of(200, sun)
  })
}

// A standard as it's sent and shown, under its day.
data Target { minutes: StandardMinutes, percent: StandardPercent }
type Targets = Map<Text, Target> where it.size <= max_standards, "must have at most 4 days"

data NewGarden is Json {
  name: Name,
  owner: Text,
  plots: Plots,
  allowance: Percent = district.usual_allowance,
  standards: Targets = Map(),
}

data GardenView is Json {
  id: Text,
  name: Text,
  owner: Text,
  plots: Plots,
  allowance: Percent,
  standards: Map<Name, Target>,
}

fn NewGarden.checked(self, state: State, tx: Tx, handovers: Int) -> Garden {
  _ = error.check_field("owner", tx.members.get(@owner), "must be a member's id")
  standards = @standards.map((day, target) => Standard {
    day: Name.of(day) else fail bad_standard(),
    minutes: target.minutes,
    percent: target.percent,
  })

  garden = Garden {
    name: @name,
    owner: @owner,
    plots: @plots,
    allowance: @allowance,
    handovers,
    standards: standards.sorted_by(standard => standard.day[..]),
  }

  if not garden.has_sun_for_standards(state.days()) { fail bad_standard() }
  garden
}

fn bad_standard() -> error.Error {
  error.bad_request(
    "A standard's day has to be in the sun table, with at least that many minutes.",
    code: "bad_standard",
  )
}

fn garden_view(id: Str, garden: Garden) -> GardenView {
  Garden { name, owner, plots, allowance, .. } = garden
  standards = Map.of(garden.standards, standard => {
    (standard.day, Target { minutes: standard.minutes, percent: standard.percent })
  })

  GardenView { id, name, owner, plots, allowance, standards }
}

fn list_gardens(_: SignedIn<Text>, request: Request, wanted: Wanted) -> Listed<GardenView> {
  database.read(request, state => {
    paging.listed(
      state.gardens.all().page(wanted.from, wanted.limit, (id, garden) => garden_view(id, garden))
    )
  })
}

fn show_garden(_: SignedIn<Text>, id: Str) -> GardenView {
  garden_view(id, error.found(database.state().gardens.get(id)))
}

fn add_garden(office: Staff<Text>, request: Request, new: NewGarden) -> Response {
  database.write(request, office, (state, tx) => {
    (id, garden) = (tx.new_id(), new.checked(state, tx, handovers: 0))
    state.gardens.insert(id, garden)
    Created(garden_view(id, garden)).respond()
  })
}

fn replace_garden(office: Staff<Text>, request: Request, id: Str, new: NewGarden) -> Response {
  database.write(request, office, (state, tx) => {
    was = error.found(state.gardens.get(id))
    handovers = was.handovers + if new.owner == was.owner { 0 } else { 1 }
    garden = new.checked(state, tx, handovers)
    state.gardens.put(id, garden)
    http.json_of(200, garden_view(id, garden))
  })
}

fn remove_garden(office: Staff<Text>, request: Request, id: Str) -> Response {
  database.write(request, office, (state, _) => {
    if not state.gardens.has(id) { fail error.not_found() }
    state.gardens.remove(id)
    http.empty(204)
  })
}

data NewBuilding is Json { name: Name, blocks: Blocks }
data BuildingView is Json { id: Text, name: Text, blocks: Blocks }

fn building_view(id: Str, building: Building) -> BuildingView {
  BuildingView { id, name: building.name, blocks: building.blocks }
}

fn list_buildings(_: SignedIn<Text>, request: Request, wanted: Wanted) -> Listed<BuildingView> {
  database.read(request, state => {
    paging.listed(
      state.buildings.all()
        .page(wanted.from, wanted.limit, (id, building) => building_view(id, building))
    )
  })
}

fn add_building(office: Staff<Text>, request: Request, new: NewBuilding) -> Response {
  database.write(request, office, (state, tx) => {
    (id, building) = (tx.new_id(), Building { name: new.name, blocks: new.blocks })
    state.buildings.insert(id, building)
    Created(building_view(id, building)).respond()
  })
}

fn remove_building(office: Staff<Text>, request: Request, id: Str) -> Response {
  database.write(request, office, (state, _) => {
    if not state.buildings.has(id) { fail error.not_found() }
    state.buildings.remove(id)
    http.empty(204)
  })
}
