// The health check, which fails for a while after the store has failed to save a batch.
import error
import server/http { Request }

const unhealthy_for = 60s

port type LatestFailure { at: MonotonicTime? = none }

pub fn LatestFailure.record(edit self) { @at = Clock.monotonic() }

pub fn LatestFailure.is_recent(self) -> Bool {
  @at is some(at) and Clock.monotonic() - at < unhealthy_for
}

locked port SaveFailure = LatestFailure

default SaveFailure = LatestFailure {}

pub fn add_routes(edit router: http.Router<Text>) {
  router.health("/healthz", () => not SaveFailure.is_recent())
}

// The server calls this for each request that fails. A `catch` in the route wouldn't do, since a
// damaged row stops its handler where it is.
pub fn note_failure(request: Request, failure: error.Error) {
  if request.route() == "/views" and is_store_failure(failure) { SaveFailure.record() }
}

// The store can fail in many ways, so this lists those in which a busy server does.
fn is_store_failure(failure: error.Error) -> Bool {
  if failure.status < 500 or failure.server_kind() is :over_cpu | :over_memory { return false }

  match failure.cause {
    :request_check | :not_started | :busy | :slow | :timed_out | :stopped => false
    :no_memory => failure.status == 507     // which says that the store has no room
    :unknown => failure.source is not :app  // That's a request that was stopped partway.
    else => true
  }
}

// A scene's server is never busy, so these are the failures that a real one gave when flooded.
test "a busy server's refusal isn't a failure of the store" {
  (status, cause): (u16, error.Cause) =
    each((503, :request_check), (503, :slow), (503, :no_memory), (500, :unknown))
  expect not is_store_failure(error.new_with_cause(status, "busy", cause))
}
