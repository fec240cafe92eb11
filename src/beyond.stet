// Counts the matched sessions by what they have one view further on, to show what could be followed
// next.
import json { Json }
import ./conditions { Sight }

const max_listed = 50

pub data Listed is Json { screen: Text, sessions: Int }

pub data Beyond is Json {
  screens: List<Listed>,
  other: Int,  // the sessions of the screens that aren't listed
  gap: Int,
  ending: Int,
}

pub data Sightings { screens: Map<Text, Size> = Map(), gap: Size = 0, ending: Size = 0 }

pub fn Sightings.add(edit self, sight: Sight) {
  match sight {
    :screen(name) => @screens.get_or_insert(name, 0) += 1
    :gap => @gap += 1
    :ending => @ending += 1
  }
}

// Lists the most common screens, and breaks ties by name.
pub fn Sightings.summary(self) -> Beyond {
  var ranked = @screens.entry_list()
  ranked.sort_by(entry => (-entry.value, entry.key[..]))
  listed = min(ranked.size, max_listed)
  Beyond {
    screens: ranked[..listed].map(entry => Listed { screen: entry.key, sessions: entry.value }),
    other: ranked[listed..].sum(entry => entry.value),
    gap: @gap,
    ending: @ending,
  }
}
