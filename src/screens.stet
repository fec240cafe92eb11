// The route that lists the screens, for analysts to pick from and for an administrator to map.
import json { Json }
import server/http { Later, Request }
import server/verbs { Verbs }
import ./access { Analyst }
import ./parameters { check_query }
import ./state { database }

pub fn add_routes(edit router: http.Router<Text>) { router.read("GET /screens", list) }

type PageSize = Int where 1 <= it <= 1_000
data Wanted is http.Query { cursor: Text = "", limit: PageSize = 200 }

data Entry { screen: Text, version: Text, common_name: Text, sessions: Int }
data Listing { screens: List<Entry>, next: Text? }
Listing is Json { writes_null = true }

fn list(_: Analyst, request: Request, query: Later<Wanted>) -> Listing {
  check_query(request, ["cursor", "limit"])
  wanted = query.read()
  database.read(request, state => {
    page = state.screen_counts.all()
      .page(wanted.cursor, wanted.limit, ((screen, version), sessions) => {
        Entry { screen, version, common_name: state.common_name(screen), sessions }
      })

    Listing { screens: page.items, next: page.next }
  })
}
