// Turns a line into a request.
import ./dances { Dance }
import ./grid { Level, Spot }
import ./junk { PieceId, Rotation }
import ./players { Name }
import ./refusal { Refusal }
import ./shadows { Square }
import ./stage { SculptureId }
import ./venues { Venue }

// Where a piece's handle goes. With no level, the piece is lowered from above.
pub data Target { spot: Spot, level: Level? }

pub type View = look | why(Square) | plan(Level?) | cart | hand | preview(Target) | best | yards

pub type QuarterTurns = Int where 1 <= it <= 3

pub type Move =
  | pick(PieceId?)  // With no number, it's the lowest in the cart when the move is made.
  | rotate(Rotation, QuarterTurns)
  | toss
  | put(Target)
  | lift(PieceId)
  | bow
  | open(Dance)
  | close
  | invite(Name)
  | uninvite(Name)

pub type Request =
  | view(View)
  | move(Move)
  | visit(Venue)
  | dance
  | replay(SculptureId)
  | sign_up(name: Name, password: Text)
  | log_in(name: Name, password: Text)
  | help
  | quit

table Verb | arguments: Str  | purpose: Str {
  signup   | "NAME PASSWORD" | "become a player"
  login    | "NAME PASSWORD" | "come back as one"
  look     | ""              | "see the three walls and the score"
  dance    | ""              | "watch the shadows dance"
  why      | "COLUMN LEVEL"  | "find what casts a wall square, as in: why e 3"
  plan     | "[LEVEL]"       | "see the yard from above, and where a cube would help"
  cart     | ""              | "see what the cart has brought"
  pick     | "[NUMBER]"      | "pick that piece from the cart, or the lowest-numbered"
  hand     | ""              | "see the piece that you hold"
  turn     | "[1-3]"         | "turn it clockwise, by that many quarters"
  tip      | "[1-3]"         | "tip its top to the north"
  roll     | "[1-3]"         | "roll its top to the east"
  toss     | ""              | "throw it away"
  preview  | "SPOT [LEVEL]"  | "see what put would do"
  put      | "SPOT [LEVEL]"  | "lower it onto a spot, or fit it in at a level"
  lift     | "NUMBER"        | "take a piece back out of the yard"
  bow      | ""              | "finish; when all builders have, the next dance begins"
  yards    | ""              | "list the common yard, and those that were used last"
  visit    | "[NAME]"        | "go to that player's yard, or to the common one"
  open     | "DANCE"         | "go and begin disco, ballet or sand in your own yard"
  close    | ""              | "close your yard, and scrap its pieces"
  invite   | "NAME"          | "let that player build in your yard"
  uninvite | "NAME"          | "stop letting them"
  best     | ""              | "list the best performances of each dance"
  replay   | "NUMBER"        | "watch one of them"
  help     | ""              | "show this list"
  quit     | ""              | "leave"
}

fn Verb.form(self) -> Text { "{@name} {@arguments}".trim() }

const how_to_play = """
  Three lamps shine across the yard in turn, and each wall bears a dancer's pose.
  A dark square gains a point inside its outline, and loses one outside it.
  Spots run from a to i going east, and 1 to 9 going north, so e5 is the middle.
  Level 1 is on the ground. A piece needs the ground or another piece under at
  least one of its cubes. To begin: signup, look, plan 1, cart, pick, put.

  """

pub fn help() -> List<Text> {
  [how_to_play] + Verb.all.map(verb => "  {verb.form().pad_end(22)}{verb.purpose}")
}

// Returns none if the line doesn't begin with a command's name.
pub fn parse(line: [u8]) -> Request? {
  words = (try line.utf8()).words().list()
  verb = try Verb.from_name((try words.first()).lower_ascii())
  request = parse_arguments(verb, words[1..]) else fail Refusal.usage(verb.form())
  request
}

fn parse_arguments(verb: Verb, arguments: [Str]) -> Request? {
  match (verb, arguments) {
    (:signup, [name, password]) => :sign_up(parse_name(name), password)
    (:login, [name, password]) => :log_in(parse_name(name), password)
    (:look, []) => :view(:look)
    (:why, [column, level]) => :view(:why(try shadows.parse_square(column.lower_ascii(), level)))
    (:plan, []) => :view(:plan(none))
    (:plan, [level]) => :view(:plan(try grid.parse_level(level)))
    (:cart, []) => :view(:cart)
    (:pick, []) => :move(:pick(none))
    (:pick, [number]) => :move(:pick(try parse_id(number)))
    (:hand, []) => :view(:hand)
    (:turn, _) => :move(:rotate(:turn, try parse_turns(arguments)))
    (:tip, _) => :move(:rotate(:tip, try parse_turns(arguments)))
    (:roll, _) => :move(:rotate(:roll, try parse_turns(arguments)))
    (:toss, []) => :move(:toss)
    (:preview, _) => :view(:preview(try parse_target(arguments)))
    (:put, _) => :move(:put(try parse_target(arguments)))
    (:lift, [number]) => :move(:lift(try parse_id(number)))
    (:bow, []) => :move(:bow)
    (:yards, []) => :view(:yards)
    (:visit, []) => :visit(:common)
    (:visit, [name]) => :visit(:hosted(parse_name(name)))
    (:open, _) => :move(:open(parse_dance(arguments) else fail Refusal.no_such_dance))
    (:close, []) => :move(:close)
    (:invite, [name]) => :move(:invite(parse_name(name)))
    (:uninvite, [name]) => :move(:uninvite(parse_name(name)))
    (:best, []) => :view(:best)
    (:dance, []) => :dance
    (:replay, [number]) => :replay(try SculptureId.of(try number.to_int()))
    (:help, []) => :help
    (:quit, []) => :quit
    else => none
  }
}

fn parse_name(word: Str) -> Name { Name.of(word.lower_ascii()) else fail Refusal.bad_name }

fn parse_id(word: Str) -> PieceId? { PieceId.of(try word.to_int()) }

fn parse_dance(arguments: [Str]) -> Dance? {
  [word] = arguments else return none
  Dance.from_name(word.lower_ascii())
}

fn parse_turns(arguments: [Str]) -> QuarterTurns? {
  match arguments {
    [] => 1
    [count] => QuarterTurns.of(try count.to_int())
    else => none
  }
}

fn parse_target(arguments: [Str]) -> Target? {
  spot = try grid.parse_spot((try arguments.first()).lower_ascii())
  match arguments[1..] {
    [] => Target { spot, level: none }
    [level] => Target { spot, level: try grid.parse_level(level) }
    else => none
  }
}
