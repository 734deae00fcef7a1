// Which yard is which, and what's kept for one that a player hosts.
//
// "Yard" is the players' word for a place to build. The code has a type for each part of one:
// - A Venue says which yard is meant, and holds nothing of it. That yard may not be open.
// - A Stage is the sculpture that's being built there: its number, its dance, its heap and who is
//   building. A sweep or an open begins a new one.
// - A JunkHeap is just the stacked pieces, of a Stage or of a preserved performance.
// - A HostedYard is a host's Stage and guests, from their open until their close. The common yard
//   needs only a Stage.
//
// `State.stage_in` finds the Stage for a Venue.
import server/store
import ./players { Name }
import ./stage { Stage }

// The yard that's open to all, or one player's own.
pub type Venue = common | hosted(Name)

// No name is empty, so each yard has a key of its own.
pub fn Venue.key(self) -> Text {
  match self {
    :common => ""
    :hosted(host) => host
  }
}

pub data HostedYard {
  stage: Stage,
  guests: Set<Name>,
  recency: Int,  // The yard with the latest open, put, lift or bow has the highest.
}

pub data YardIndexes { recency: store.Index<Int> }

pub YardIndexes is store.Indexes<Name, HostedYard> {
  fn add_keys(edit self, _host: Name, hosted: HostedYard) { @recency.add(hosted.recency) }
}
