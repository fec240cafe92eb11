// The two routes that report on the paths before or after a screen, and the limits that they share.
import server/http
import ./compare
import ./paths

pub fn add_routes(edit router: http.Router<Text>) {
  // A report holds each distinct route in memory. With a `time_limit`, `cpu` isn't a total, and
  // only limits each step that can't be paused.
  router.with(http.Options { memory: 2 << 30, time_limit: 120s, cpu: 30s }, group => {
    paths.add_routes(edit group)
    compare.add_routes(edit group)
  })
}
