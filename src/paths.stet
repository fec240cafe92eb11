// The route where analysts get the tree of paths before or after a screen.
import json { Json }
import server/http { Request, Response }
import server/verbs { Verbs }
import ./access { Analyst }
import ./selection { Selection, Visit }
import ./session { Screen, Version }
import ./share { MinPercent }
import ./state { database }
import ./trail { Direction }
import ./tree { Node }

pub fn add_routes(edit router: http.Router<Text>) { router.read("GET /paths", show_paths) }

pub type Depth = Int where 1 <= it <= 20

data Wanted is http.Query {
  screen: Screen,
  direction: Direction,
  version: Version?,
  visit: Visit = :first,
  depth: Depth = 5,
  min_percent: MinPercent = 1,
}

data Paths is Json { screen: Text, direction: Direction, min_sessions: Int, tree: Node }

fn show_paths(_: Analyst, request: Request, wanted: Wanted) -> Response {
  body = database.read(request, state => {
    Wanted { direction, visit, depth, .. } = wanted
    screen = state.common_name(wanted.screen)
    routes =
      selection.count_routes(state, Selection { screen, direction, visit, depth }, wanted.version)
    flows = tree.flows_of(routes)
    min_sessions = share.min_sessions(tree.total(flows), wanted.min_percent)
    paths = Paths {
      screen,
      direction,
      min_sessions,
      tree: tree.grow(:screen(screen), none, flows, direction, min_sessions),
    }

    json.encode_deep(paths) catch _ { panic("a tree has at most 21 levels") }
  })

  http.json(200, body)
}
