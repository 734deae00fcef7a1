// Who the players are.

// Everyone sees a name, so it can't hold anything that would pass for the server's own words.
pub type Name = Text where is_name(it)

fn is_name(text: Str) -> Bool {
  text.size <= 16
    and text.get(0) is some('a'..='z')
    and text.bytes.all(byte => byte is 'a'..='z' | '0'..='9')
}

pub data Account { password_hash: Text }
