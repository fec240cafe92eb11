// The query that both reports take: which parameters it may have, and what it selects.
import error
import format
import time { Date }
import server/http { Request }
import ./conditions { Conditions }
import ./parameters { bad_parameter, check_query }
import ./selection { Selection, Visit }
import ./session { Screen, each_once }
import ./share { MinPercent }
import ./state { State }
import ./trail { Direction }

type Depth = Int where 1 <= it <= 20

const max_conditions = 20
const max_hidden = 10

// The part of the query that both routes take, along with the conditions.
pub data Wanted is http.Query {
  screen: Screen,
  direction: Direction,
  visit: Visit = :first,
  depth: Depth = 5,
  min_percent: MinPercent = 1,
  first_day: Date?,
  last_day: Date?,
  hide: List<Screen> = [],
}

// The names of a query's fields.
const parameters_of<T: http.Query>: List<Text> =
  format.names_of<T, http.InQuery>().map(name => copy name)

// Allows just the fields of `Wanted`, of `Conditions` and of the route's own record. An empty
// parameter is refused, since it would quietly widen a report.
pub fn check_parameters<Own: http.Query>(request: Request) {
  known = copy parameters_of<Wanted> + parameters_of<Conditions> + parameters_of<Own>
  check_query(request, known, allows_empty: false)
}

// Checks the parameters against each other, and puts every screen under its common name.
pub fn Wanted.selection(self, conditions: Conditions, state: State) -> Selection {
  if @first_day is some(first) and @last_day is some(last) {
    error.check(first <= last, "first_day is after last_day")
  }

  error.check(
    conditions.screens().size <= max_conditions,
    "a report takes at most {max_conditions} condition values",
  )

  if @hide.size > max_hidden {
    fail bad_parameter("hide", "a report takes at most {max_hidden} of these")
  }

  screen = state.common_name(@screen)
  renamed = conditions.renamed(name => state.common_name(name))
  hidden = each_once(@hide.map(name => state.common_name(name)))
  if hidden.has(screen) { fail bad_parameter("hide", "it can't be the chosen screen") }
  if hidden.any(name => renamed.screens().has(name)) {
    fail bad_parameter("hide", "it can't be a screen that a condition names")
  }

  Selection {
    screen,
    direction: @direction,
    visit: @visit,
    depth: @depth,
    first_day: @first_day,
    last_day: @last_day,
    conditions: renamed,
    hidden,
  }
}
