// Which yard is which.
import ./players { Name }

// The yard that's open to all, or one player's own.
pub type Venue = common | hosted(Name)

// No name is empty, so each yard has a key of its own.
pub fn Venue.key(self) -> Text {
  match self {
    :common => ""
    :hosted(host) => host
  }
}
