// The query that both reports take: which parameters it may have, and what it selects.
import error
import time { Date }
import server/http { Request }
import ./conditions { Conditions }
import ./parameters { bad_parameter, check_query }
import ./selection { Selection, Visit }
import ./session { Screen, each_once }
import ./share { MinPercent }
import ./state { State }
import ./trail { Direction }

type Depth = Int where 1 <= it <= 20

const max_conditions = 20
const max_hidden = 10

// The part of the query that both routes take, along with the conditions.
pub data Wanted is http.Query {
  screen: Screen,
  direction: Direction,
  visit: Visit = :first,
  depth: Depth = 5,
  min_percent: MinPercent = 1,
  first_day: Date?,
  last_day: Date?,
  hide: List<Screen> = [],
}

const shared_parameters: List<Text> = [
  "screen", "direction", "visit", "depth", "min_percent", "first_day", "last_day", "earlier",
  "later", "not_earlier", "not_later", "follow", "hide",
]

// An empty parameter would quietly widen a report.
pub fn check_parameters(request: Request, own_parameters: [Text]) {
  check_query(request, copy shared_parameters + own_parameters, allows_empty: false)
}

// Checks the parameters against each other, and puts every screen under its common name.
pub fn Wanted.selection(self, conditions: Conditions, state: State) -> Selection {
  if @first_day is some(first) and @last_day is some(last) {
    error.check(first <= last, "first_day is after last_day")
  }

  error.check(
    conditions.screens().size <= max_conditions,
    "a report takes at most {max_conditions} condition values",
  )

  if @hide.size > max_hidden {
    fail bad_parameter("hide", "a report takes at most {max_hidden} of these")
  }

  screen = state.common_name(@screen)
  renamed = conditions.renamed(name => state.common_name(name))
  hidden = each_once(@hide.map(name => state.common_name(name)))
  if hidden.has(screen) { fail bad_parameter("hide", "it can't be the chosen screen") }
  if hidden.any(name => renamed.screens().has(name)) {
    fail bad_parameter("hide", "it can't be a screen that a condition names")
  }

  Selection {
    screen,
    direction: @direction,
    visit: @visit,
    depth: @depth,
    first_day: @first_day,
    last_day: @last_day,
    conditions: renamed,
    hidden,
  }
}
