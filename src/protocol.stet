// Turns a line into a request.
import ./players { Name }
import ./refusal { Refusal }
import ./shadows { Square }

pub type View = look | why(Square)

pub type Request =
  | view(View)
  | sign_up(name: Name, password: Text)
  | log_in(name: Name, password: Text)
  | help
  | quit

table Verb | arguments: Str  | purpose: Str {
  signup   | "NAME PASSWORD" | "become a player"
  login    | "NAME PASSWORD" | "come back as one"
  look     | ""              | "see the three walls and the score"
  why      | "COLUMN LEVEL"  | "find what casts a wall square, as in: why e 3"
  help     | ""              | "show this list"
  quit     | ""              | "leave"
}

fn Verb.form(self) -> Text { "{@name} {@arguments}".trim() }

pub fn help() -> List<Text> {
  Verb.all.map(verb => "  {verb.form().pad_end(22)}{verb.purpose}")
}

// Returns none if the line doesn't begin with a command's name.
pub fn parse(line: [u8]) -> Request? {
  words = (try line.utf8()).words().list()
  verb = try Verb.from_name((try words.first()).lower_ascii())
  request = parse_arguments(verb, words[1..]) else fail Refusal.usage(verb.form())
  request
}

fn parse_arguments(verb: Verb, arguments: [Str]) -> Request? {
  match (verb, arguments) {
    (:signup, [name, password]) => :sign_up(parse_name(name), password)
    (:login, [name, password]) => :log_in(parse_name(name), password)
    (:look, []) => :view(:look)
    (:why, [column, level]) => :view(:why(try shadows.parse_square(column.lower_ascii(), level)))
    (:help, []) => :help
    (:quit, []) => :quit
    else => none
  }
}

fn parse_name(word: Str) -> Name { Name.of(word.lower_ascii()) else fail Refusal.bad_name }
