// GET /compare, which reports on two versions. comparison.stet works out its numbers.
import error
import format
import json { Json }
import server/http { Later, Request }
import server/verbs { Verbs }
import ./access { Analyst }
import ./comparison { Cohort, Comparison }
import ./conditions { Conditions }
import ./gaps_spec
import ./hiding_spec
import ./report_query { Wanted, check_parameters }
import ./selection { Selection }
import ./session { Version }
import ./share { MinPercent }
import ./state { database, State }
import ./trail { Direction }
import ./turns { in_turn }
import ./unseen { find_unseen, lists_unseen }

pub fn add_routes(edit router: http.Router<Text>) { router.read("GET /compare", show_comparison) }

data TwoVersions is http.Query { base: Version, target: Version }

data Reply is Json {
  screen: Text,
  direction: Direction,
  hidden: List<Text>,
  unseen: List<Text>,
  compared: format.Flat<Comparison>,
}

fn show_comparison(
  _: Analyst,
  request: Request,
  query: Later<Wanted>,
  narrowing: Later<Conditions>,
  versions: Later<TwoVersions>,
) -> Reply {
  check_parameters<TwoVersions>(request)
  (wanted, conditions, both) = (query.read(), narrowing.read(), versions.read())
  in_turn(() => database.read(request, state => {
    find_comparison(state, wanted.selection(conditions, state), both, wanted.min_percent)
      else fail no_sessions(conditions)
  }))
}

fn no_sessions(conditions: Conditions) -> error.Error {
  message: error.Sentence = if conditions.screens().is_empty() {
    "One of the versions has no sessions for that screen and range of days."
  } else {
    "One of the versions has no sessions for that screen and range of days that match the conditions."
  }

  error.new(404, message, code: "no_sessions")
}

fn find_comparison(
  state: State,
  selected: Selection,
  versions: TwoVersions,
  min_percent: MinPercent,
) -> Reply? {
  claim if result is some(reply) {
    reply.screen == selected.screen and reply.direction == selected.direction
  }

  // Nothing in the comparison crosses a gap.
  claim if result is some(reply) {
    Reply { screen, direction, hidden, compared, .. } = reply
    gaps_spec.comparison_was_seen(compared.value, screen, direction, hidden, state)
  }

  // A hidden screen appears nowhere but in `hidden`.
  claim if result is some(reply) {
    reply.hidden == selected.hidden
      and not reply.hidden.has(reply.screen)
      and hiding_spec.comparison_avoids(reply.compared.value, reply.hidden)
  }

  claim if result is some(reply) { lists_unseen(reply.unseen, selected.conditions, state) }

  in_base = selection.count_sessions(state, selected, versions.base)
  in_target = selection.count_sessions(state, selected, versions.target)
  (base, target) = (Cohort(in_base), Cohort(in_target))
  found = Reply {
    screen: selected.screen,
    direction: selected.direction,
    hidden: selected.hidden,
    unseen: find_unseen(selected.conditions, state),
    compared: format.Flat(try comparison.compare(selected, base, target, min_percent)),
  }

  spec compared = found.compared.value
  proof gaps_spec.comparison_has_only_seen_rows(
    compared, base.flows, target.flows, min_percent, state, selected,
  )

  // Either version's routes can give a row, so both have to be free of hidden screens.
  proof hiding_spec.taken_flows_avoid(base.flows, state, selected)
  proof hiding_spec.taken_flows_avoid(target.flows, state, selected)
  proof hiding_spec.compared_rows_avoid(compared, base.flows, target.flows, min_percent, selected)
  found
}
