// The lemmas behind the claims of `backtracks_in`.
part of circling

spec fn turns_at(stops: [Stop], found: Backtrack, end: Int) -> Bool {
  2 <= end < stops.size
    and stops[end - 2] == some(found.screen)
    and stops[end - 1] == some(found.via)
    and stops[end] == some(found.screen)
}

// The stops end with the screen, and then one or more views of `via`.
spec fn has_left(stops: [Stop], found: Backtrack) -> Bool {
  found.screen != found.via and any from in 0..stops.size - 1 {
    stops[from] == some(found.screen)
      and every at in from + 1..stops.size { stops[at] == some(found.via) }
  }
}

proof fn left_without_repeats(stops: [Stop], found: Backtrack) {
  claim has_left(stops, found)
    == (stops.deduped().size >= 2
      and stops.deduped()[stops.deduped().size - 2] == some(found.screen)
      and stops.deduped()[stops.deduped().size - 1] == some(found.via))
  decreases stops.size

  if stops.size >= 2 {
    earlier = stops[..stops.size - 1]
    left_without_repeats(earlier, found)
  }
}

proof fn repeats_dont_matter(stops: [Stop], found: Backtrack) {
  claim has_backtrack(stops, found)
    == any end in 2..stops.deduped().size { turns_at(stops.deduped(), found, end) }
  decreases stops.size

  if stops.last() is some(last) {
    earlier = stops[..stops.size - 1]
    repeats_dont_matter(earlier, found)
    left_without_repeats(earlier, found)
    one_more_stop(stops, found)
  }
}

proof fn one_more_stop(stops: [Stop], found: Backtrack) {
  require stops.size > 0
  claim has_backtrack(stops, found)
    == (has_backtrack(stops[..stops.size - 1], found)
      or (has_left(stops[..stops.size - 1], found) and stops[stops.size - 1] == some(found.screen)))
}
