// One run of the app, as the numbered screen views that have arrived so far.
import json { Json }
import time { Date }
import server/store

pub const max_sequence = 10_000

pub type SessionId = Text where 1 <= it.size <= 128
pub type Version = Text where 1 <= it.size <= 64
pub type Screen = Text where 1 <= it.size <= 200

// The app numbers the views of each session from 1.
pub type Sequence = Int where 1 <= it <= max_sequence

pub data View is Json { sequence: Sequence, screen: Screen }

// Screens are kept under the names that the app sent.
pub type Session {
  pub readonly version: Version,
  pub readonly day: Date,  // when its first batch arrived, in UTC
  pub readonly views: List<View> = [],
}
  // The views are in order, and no number is used twice.
  claim every i in 1..@views.size { @views[i - 1].sequence < @views[i].sequence }

pub Session is store.Row

pub fn Session.new(version: Version, day: Date) -> Session { Session { version, day } }

pub type Recording = added | repeated | conflicting

// Views may arrive in any order, and more than once. The first to take a number keeps it.
pub fn Session.record(edit self, view: View) -> Recording {
  claim (result is :repeated) == (old @views).has(view)
  claim (result is :added) == every seen in old @views { seen.sequence != view.sequence }
  claim if result is :added {
    is_permutation(@views, old @views + [view])
  } else {
    @views == old @views
  }

  claim @version == old @version and @day == old @day

  at = @views.partition_point(seen => seen.sequence < view.sequence)
  if @views.get(at) is some(seen) and seen.sequence == view.sequence {
    return if seen.screen == view.screen { :repeated } else { :conflicting }
  }

  @views.insert(at, view)
  :added
}

pub fn Session.screens(self) -> Set<Screen> {
  claim every screen: Screen {
    result.has(screen) == any view in @views { view.screen == screen }
  }

  Set.of(@views.map(view => view.screen))
}

// Gives each screen once, in the order of /screens.
pub fn each_once(screens: [Screen]) -> List<Screen> {
  claim every screen: Screen { result.has(screen) == screens.has(screen) }

  Set.of(screens).keys().sorted()
}

// Returns whether this session has the version, the day and all of the views of `earlier`.
pub fn Session.extends(self, earlier: Session) -> Bool {
  claim result
    == (@version == earlier.version
      and @day == earlier.day
      and every view in earlier.views { @views.has(view) })

  @version == earlier.version and @day == earlier.day and earlier.views.all(view => {
    at = @views.partition_point(seen => seen.sequence < view.sequence)
    @views.get(at) == some(view)
  })
}

// Sessions that were sent the same views hold them in the same order, however those arrived.
pub proof fn arrival_order_is_forgotten(a: Session, b: Session) {
  require every view in a.views { b.views.has(view) }
  require every view in b.views { a.views.has(view) }
  claim a.views == b.views

  same_first_views(a.views, b.views, min(a.views.size, b.views.size))
}

proof fn same_first_views(a: [View], b: [View], count: Int) {
  require is_in_order(a), is_in_order(b), 0 <= count <= min(a.size, b.size)
  require every view in a { b.has(view) }
  require every view in b { a.has(view) }
  claim every i in 0..count { a[i] == b[i] }

  if count > 0 { same_first_views(a, b, count - 1) }
}

pub spec fn is_in_order(views: [View]) -> Bool {
  every i in 0..views.size {
    every j in 0..i { views[j].sequence < views[i].sequence }
  }
}

pub proof fn all_in_order(session: Session) { claim is_in_order(session.views) }
