// Which yard is which, and what's kept for one that a player hosts.
import server/store
import ./players { Name }
import ./stage { Stage }

// The yard that's open to all, or one player's own.
pub type Venue = common | hosted(Name)

// No name is empty, so each yard has a key of its own.
pub fn Venue.key(self) -> Text {
  match self {
    :common => ""
    :hosted(host) => host
  }
}

pub data HostedYard {
  stage: Stage,
  guests: Set<Name>,
  recency: Int,  // The yard with the latest open, put, lift or bow has the highest.
}

pub data YardIndexes { recency: store.Index<Int> }

pub YardIndexes is store.Indexes<Name, HostedYard> {
  fn add_keys(edit self, _host: Name, hosted: HostedYard) { @recency.add(hosted.recency) }
}
