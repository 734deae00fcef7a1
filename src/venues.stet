// Which yard is which, and what's kept for one that a player hosts.
import ./players { Name }
import ./stage { Stage }

// The yard that's open to all, or one player's own.
pub type Venue = common | hosted(Name)

// No name is empty, so each yard has a key of its own.
pub fn Venue.key(self) -> Text {
  match self {
    :common => ""
    :hosted(host) => host
  }
}

pub data HostedYard { stage: Stage, guests: Set<Name> = Set() }
