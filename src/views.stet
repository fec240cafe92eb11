// The route where the app posts its screen views.
import error
import json { Json }
import time { Date }
import server/http { Request, Response, SignedIn }
import server/rules
import server/verbs { Verbs }
import ./session { Session, SessionId, Version, View }
import ./state { database, State }

pub fn add_routes(edit router: http.Router<Text>) {
  router.with(http.Options { caller_kinds: ["app"], max_body: 2_000_000 }, group => {
    group.write("POST /views", post_views)
  })
}

type Views = List<View> where 1 <= it.size <= 1_000
data Batch is Json { session: SessionId, version: Version, views: Views }
data Receipt is Json { added: Int, repeated: Int }

fn post_views(caller: SignedIn<Text>, request: Request, batch: Batch) -> Response {
  // A view's number already makes a retry harmless. Every phone is the same caller, so their
  // idempotency keys could only collide.
  app = rules.caller(caller).ignore_idempotency_key()
  database.write(request, app, (state, tx) => {
    http.json_of(200, record(edit state, batch, time.date(tx.now)))
  })
}

// Saves all of the batch, or fails and saves none of it.
fn record(edit state: State, batch: Batch, today: Date) -> Receipt {
  // Only a contradiction is refused.
  claim succeeds
    == ((old state.sessions.row(batch.session) is not some(stored)
        or stored.version == batch.version)
      and agree(batch.views, batch.views)
      and agree(batch.views, stored_views(old state, batch.session)))

  // The session then has the views that it had and those of the batch, and no others.
  claim if succeeds {
    every view: View {
      stored_views(state, batch.session).has(view)
        == (stored_views(old state, batch.session).has(view) or batch.views.has(view))
    }
  }

  // It keeps the day of its first batch, and no other session changes.
  claim if succeeds {
    state.sessions.row(batch.session) is some(session)
      and session.version == batch.version
      and session.day == (old state.sessions.row(batch.session)?.day else today)
  }

  claim state.sessions.differs_only_at(old state.sessions, batch.session)

  var session = state.sessions.get(batch.session) else Session(batch.version, today)
  if session.version != batch.version {
    fail error.conflict("This session belongs to another version.", code: "version_conflict")
  }

  var receipt = Receipt { added: 0, repeated: 0 }
  spec earlier = session
  for at, view in batch.views {
    invariant session.version == earlier.version and session.day == earlier.day
    invariant every seen: View {
      session.views.has(seen) == (earlier.views.has(seen) or batch.views[..at].has(seen))
    }

    match session.record(view) {
      :added => receipt.added += 1
      :repeated => receipt.repeated += 1
      :conflicting => {
        fail error.conflict(
          "View {view.sequence} already has another screen.",
          code: "view_conflict",
        )
      }
    }
  }

  if receipt.added > 0 { state.save_session(batch.session, session) }
  receipt
}

spec fn stored_views(state: State, id: SessionId) -> [View] {
  if state.sessions.row(id) is some(session) { session.views } else { [] }
}

// No number has one screen in `these` and another in `those`.
spec fn agree(these: [View], those: [View]) -> Bool {
  every this in these {
    every that in those { this.sequence != that.sequence or this.screen == that.screen }
  }
}
