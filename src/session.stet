// One run of the app, as the numbered screen views that have arrived so far.
import json { Json }
import time { Date }
import server/store

pub const max_sequence = 10_000

pub type SessionId = Text where 1 <= it.size <= 128
pub type Version = Text where 1 <= it.size <= 64
pub type Screen = Text where 1 <= it.size <= 200

// The app numbers the views of each session from 1.
pub type Sequence = Int where 1 <= it <= max_sequence

pub data View is Json { sequence: Sequence, screen: Screen }

// Screens are kept under the names that the app sent.
pub type Session {
  pub readonly version: Version,
  pub readonly day: Date,  // when its first batch arrived, in UTC
  pub readonly views: List<View> = [],
}
  // The views are in order, and no number is used twice.
  claim every i in 1..@views.size { @views[i - 1].sequence < @views[i].sequence }

pub Session is store.Row

pub fn Session.new(version: Version, day: Date) -> Session { Session { version, day } }

pub type Recording = added | repeated | conflicting

// Views may arrive in any order, and more than once. The first to take a number keeps it.
pub fn Session.record(edit self, view: View) -> Recording {
  claim (result is :repeated) == (old @views).has(view)
  claim (result is :added) == every seen in old @views { seen.sequence != view.sequence }
  claim if result is :added {
    is_permutation(@views, old @views + [view])
  } else {
    @views == old @views
  }

  claim @version == old @version and @day == old @day

  at = @views.partition_point(seen => seen.sequence < view.sequence)
  if @views.get(at) is some(seen) and seen.sequence == view.sequence {
    return if seen.screen == view.screen { :repeated } else { :conflicting }
  }

  @views.insert(at, view)
  :added
}

pub fn Session.screens(self) -> Set<Screen> { Set.of(@views.map(view => view.screen)) }

// Returns whether this session has the version, the day and all of the views of `earlier`.
pub fn Session.extends(self, earlier: Session) -> Bool {
  @version == earlier.version and @day == earlier.day and earlier.views.all(view => {
    at = @views.partition_point(seen => seen.sequence < view.sequence)
    @views.get(at) == some(view)
  })
}
