// The routes where an administrator maps renamed screens to common names. Mappings are applied as
// a report is made, so they cover old sessions too, and removing one undoes it.
import error
import json { Json }
import server/http { Later, Request, Response }
import server/verbs { Verbs }
import ./access { Admin, Analyst }
import ./parameters { check_query }
import ./session { Screen }
import ./state { database }

// A screen's name goes in the query, since it may have slashes and dots.
pub fn add_routes(edit router: http.Router<Text>) {
  router.read("GET /names", list)
  router.write("PUT /names", map_name)
  router.write("DELETE /names", unmap_name)
}

data Mapping is Json { screen: Text, common_name: Text }
data Mappings is Json { names: List<Mapping> }

fn list(_: Analyst, request: Request) -> Mappings {
  check_query(request, [])
  database.read(request, state => Mappings {
    names: state.common_names.all()
      .map(row => Mapping { screen: row.key(), common_name: row.value() }),
  })
}

data Which is http.Query { screen: Screen }
data NewName is Json { common_name: Screen }

fn map_name(admin: Admin, request: Request, query: Later<Which>, body: Later<NewName>) -> Response {
  check_query(request, ["screen"])
  (which, new) = (query.read(), body.read())
  database.write(request, admin, (state, _) => {
    state.common_names.put(which.screen, new.common_name)
    http.json_of(200, Mapping { screen: which.screen, common_name: new.common_name })
  })
}

fn unmap_name(admin: Admin, request: Request, query: Later<Which>) -> Response {
  check_query(request, ["screen"])
  which = query.read()
  database.write(request, admin, (state, _) => {
    if not state.common_names.has(which.screen) { fail error.not_found() }
    state.common_names.remove(which.screen)
    http.empty(204)
  })
}
