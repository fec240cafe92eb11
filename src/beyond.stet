// Counts the matched sessions by what they have one view further on, to show what could be followed
// next.
import json { Json }
import ./trail { Sight }

const max_listed = 50

pub data Listed is Json { screen: Text, sessions: Int }

pub data Beyond is Json {
  screens: List<Listed>,
  other: Int,  // the sessions of the screens that aren't listed
  gap: Int,
  ending: Int,
}

pub data Sightings { screens: Map<Text, Size> = Map(), gap: Size = 0, ending: Size = 0 }

pub fn Sightings.add(edit self, sight: Sight) {
  claim @total() == (old self).total() + 1
  claim every other: Sight {
    @count_of(other) == (old self).count_of(other) + Int(other == sight)
  }

  match sight {
    :screen(name) => @screens.get_or_insert(name, 0) += 1
    :gap => @gap += 1
    :ending => @ending += 1
  }
}

// Lists the most common screens, and breaks ties by name.
pub fn Sightings.summary(self) -> Beyond {
  claim result.total() == @total() and result.gap == @gap and result.ending == @ending
  claim result.screens.size == min(@screens.size, 50)
  claim every row in result.screens { @screens.get(row.screen) == row.sessions }
  claim every at in 1..result.screens.size {
    outranks(result.screens[at - 1], result.screens[at].screen, result.screens[at].sessions)
  }

  // A screen is left off only if each listed one outranks it.
  claim every screen, sessions in @screens {
    (any row in result.screens { row.screen == screen })
      or every row in result.screens { outranks(row, screen, sessions) }
  }

  var ranked = @screens.entry_list()
  ranked.sort_by(entry => (-entry.value, entry.key[..]))
  listed = min(ranked.size, max_listed)
  Beyond {
    screens: ranked[..listed].map(entry => Listed { screen: entry.key, sessions: entry.value }),
    other: ranked[listed..].sum(entry => entry.value),
    gap: @gap,
    ending: @ending,
  }
}

pub spec fn Beyond.total(self) -> Int {
  @screens.sum(row => row.sessions) + @other + @gap + @ending
}

pub spec fn Sightings.total(self) -> Int { @screens.values().sum() + @gap + @ending }

spec fn Sightings.count_of(self, sight: Sight) -> Int {
  match sight {
    :screen(name) => @screens.get(name) else 0
    :gap => @gap
    :ending => @ending
  }
}

spec fn outranks(row: Listed, screen: Text, sessions: Int) -> Bool {
  row.sessions > sessions or (row.sessions == sessions and row.screen < screen)
}
