// The routes by which the planning office describes the district, and members read about it.
import error
import server/http { Request, Response, SignedIn, Staff }
import server/verbs { Verbs }
import ./state { database, sun_key }
import ./sun { SunTable }

pub fn add_routes(edit router: http.Router<Text>) {
  router.read("GET /sun", show_sun)

  // allow(mass-assignment): the office sets the whole table.
  router.write("PUT /sun", set_sun)
}

fn show_sun(_: SignedIn<Text>) -> SunTable { error.found(database.state().sun.get(sun_key)) }

fn set_sun(office: Staff<Text>, request: Request, sun: SunTable) -> Response {
  database.write(request, office, (state, _) => {
    state.sun.put(sun_key, sun)
    http.json_of(200, sun)
  })
}
