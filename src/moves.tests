// Plays random games, and checks what the players see against a plain model of the spec.
import random
import ./dances { Dance }
import ./grid { Spot }
import ./heaps { Piece }
import ./junk { Junk, Kind, Rotation }
import ./players { Account }
import ./replies
import ./shadows { Wall }
import ./views

type Player = ann | bo | cy
type Near = Int where -2 <= it <= 2  // Pieces near the middle often meet.
type Low = Int where 0 <= it <= 4

// A builder is away after 30 minutes, which these add up to exactly, or just miss.
table Pause | length: Duration {
  instant   | 1ms
  quarter   | 15m
  nearly    | 30m - 1ms
  half_hour | 30m
}

type Step =
  | lower(Player, Kind, List<Rotation>, x: Near, y: Near)
  | fit(Player, Kind, List<Rotation>, x: Near, y: Near, level: Low)
  | lift(Player, oldest_but: Low)
  | bow(Player)
  | pause(Pause)
  | visit(host: Player?)
  | open(Player, Dance)
  | close(Player)
  | invite(host: Player, guest: Player)
  | uninvite(host: Player, guest: Player)

type Steps = List<Step> where it.size <= 30

// A sculpture's best moment so far, which came at the game's `step`th step.
data Peak {
  dance: Dance,
  step: Int,
  sculpture: Int,
  score: Int,
  at: Moment,
  pieces: List<Piece>,
  names: List<Text>,
}

// What the model remembers of one yard's stage. `nth` is its dance's place in the program.
data ModelStage { sculpture: Int, nth: Int, building_until: Map<Text, Moment> = Map() }

// The real game, and what the model remembers beside it. Every player is in the yard `venue`.
type Trial {
  game: State = game_with_players(),
  now: Moment = Moment.epoch(),
  step: Int = 0,
  venue: Venue = :common,
  stages: Map<Venue, ModelStage> =
    Map.of_pairs([(Venue.common, ModelStage { sculpture: 1, nth: 0 })]),
  invitations: Set<(Text, Text)> = Set(),
  latest_first: List<Venue> = [],
  sculpture: Int = 1,  // The latest in any yard.
  peaks: Map<Int, Peak> = Map(),
  lifts_for_others: Int = 0,
  moves_by_guests: Int = 0,
  moves_by_strangers: Int = 0,
  closes_with_pieces: Int = 0,
  closes_held_up: Int = 0,
}

fn game_with_players() -> State {
  var game = State.new()
  for player in Player.all {
    game.add_account(player.name, Account { password_hash: "" }) catch _ {
      panic("a name is taken")
    }
  }

  game
}

// Makes a move as the store does, on a draft. Returns whether it was allowed.
fn Trial.attempt(edit self, player: Player, move: Move) -> Bool {
  var draft = copy @game
  _ = play(edit draft, player.name, @venue, move, @now, :tin) catch _ { return false }
  for other in Player.all {
    if other != player { expect hand_of(draft, other) == hand_of(@game, other) }
  }

  changed = if move is :open(_) | :close { Venue.hosted(player.name) } else { @venue }
  for other, _ in @stages {
    if other != changed { expect draft.stage_in(other) == @game.stage_in(other) }
  }

  is_news = move is :open(_) | :close | :put(_) | :lift(_) | :bow
  for place in [Venue.common] + Player.all.map(host => Venue.hosted(host.name)) {
    heard = draft.news.catch_up(@game.news.bookmark(place), none, place).owed
    expect heard.lines().map(line => line.starts_with("* {player.name} "))
      == if is_news and place == changed { [true] } else { [] }
  }

  if move is :open(_) | :put(_) | :lift(_) | :bow and changed != :common {
    @latest_first = [changed] + @latest_first.filter(other => other != changed)
  }

  @game = draft
  true
}

fn Trial.pieces(self) -> List<Piece> { @game.stage_in(@venue).heap.pieces }

fn hand_of(game: State, player: Player) -> Junk? {
  some(game.held_by(player.name) catch _ { return none })
}

fn Trial.fetch(edit self, player: Player, kind: Kind, rotations: [Rotation]) -> Junk {
  _ = @attempt(player, :toss)
  _ = @game.cart.hand_out(@game.cart.load[0].id)
  @game.cart.deliver(kind)
  expect @attempt(player, :pick(@game.cart.load[@game.cart.load.size - 1].id))
  @game.cart.deliver(:tin)
  for rotation in rotations { expect @attempt(player, :rotate(rotation, 1)) }
  @game.held_by(player.name)
}

// ## The model

type Point = (Int, Int, Int)

fn points_of(pieces: [Piece]) -> List<Point> {
  pieces.flat_map(piece => piece.cells).map(cell => (Int(cell.x), Int(cell.y), Int(cell.z)))
}

fn moved(held: Junk, x: Int, y: Int, z: Int) -> List<Point> {
  held.cubes.map(cube => (x + cube.x, y + cube.y, z + cube.z))
}

fn is_free(points: [Point], filled: [Point]) -> Bool {
  points.all(point => point.2 >= 0 and not filled.has(point))
}

fn is_in_yard(point: Point) -> Bool {
  (x, y, z) = point
  x.abs() <= 4 and y.abs() <= 4 and (x - y).abs() <= 4 and z < 12
}

fn has_footing(points: [Point], filled: [Point]) -> Bool {
  points.any(((x, y, z)) => z == 0 or filled.has((x, y, z - 1)))
}

// Returns the numbers of the pieces that have support leading down to the ground.
fn supported(pieces: [Piece]) -> List<PieceId> {
  var found = List<Piece>()
  for _ in pieces {
    filled = points_of(found)
    found = pieces.filter(piece => has_footing(points_of([piece]), filled))
  }

  found.map(piece => piece.id).sorted()
}

// Walks from the lamp to a wall's nth column, counted from 0 at its left.
fn is_blocked(filled: Set<Point>, wall: Wall, nth: Int, z: Int) -> Bool {
  (x, y, east, north) = match wall {
    :north => (nth - 4, -9, 0, 1)
    :east => (-9, 4 - nth, 1, 0)
    :corner => (9, 5 + nth, -1, -1)
  }

  for step in 0..20 {
    if filled.has((x + step * east, y + step * north, z)) { return true }
  }

  false
}

// The dances in their order, each with its title and its perfect score.
const program: List<(Dance, Text, Int)> = [
  (:disco, "The Dustbin Disco", 123),
  (:ballet, "Swan Landfill", 120),
  (:sand, "The Scrapyard Sand Dance", 122),
]

fn Trial.model_stage(self) -> edit ModelStage {
  @stages.get(@venue) else panic("they only go to yards that exist")
}

fn Trial.may_build(edit self, player: Player) -> Bool {
  :hosted(host) = @venue else return true
  if host == player.name { return true }
  is_guest = @invitations.has((host, player.name))
  if is_guest { @moves_by_guests += 1 } else { @moves_by_strangers += 1 }
  is_guest
}

fn Trial.status(self, venue: Venue) -> Text {
  model = @stages.get(venue) else panic("there's no such yard")
  (dance, title, perfect) = program[model.nth]
  score = dance.score(@game.stage_in(venue).heap.pieces)
  whose = if venue is :hosted(host) { "{host}'s yard, " } else { "" }
  "{whose}sculpture {model.sculpture}, {title}: {score} of {perfect} points"
}

fn Trial.is_building(self, name: Str, venue: Venue) -> Bool {
  @stages.get(venue)?.building_until.get(name) is some(end) and @now < end
}

// Reads the walls from the reply to `look`, and returns the score that they show.
fn Trial.check_look(self) -> Int {
  reply = views.show(@game, none, @venue, :look)
  lines = reply.lines()
  filled = Set.of(points_of(@pieces()))
  var score = 0
  for z in 0..12 {
    for wall in Wall.all {
      for nth in 0..9 {
        mark = lines[12 - z][5 + 22 * Int(wall) + 2 * nth]
        expect (mark is '#' | 'X') == is_blocked(filled, wall, nth, z)
        if mark == '#' { score += 1 }
        if mark == 'X' { score -= 1 }
      }
    }
  }

  expect reply.ends_with("\nok {@status(@venue)}") and reply.contains(": {score} of ")
  score
}

// Each dance's hall has the ten highest peaks of its sculptures, and the earlier ones of a tie.
fn Trial.listed(self, dance: Dance) -> List<Peak> {
  peaks = @peaks.values().filter(peak => peak.dance == dance)
  peaks.sorted_by(peak => (-peak.score, peak.step)).first_items(10)
}

fn Trial.check_halls(self) {
  for dance in Dance.all {
    best = @listed(dance)
    expect @game.hall_of(dance).best
        .map(kept => (Int(kept.sculpture), kept.score, kept.at, kept.heap.pieces))
      == best.map(peak => (peak.sculpture, peak.score, peak.at, peak.pieces))
    for i, kept in @game.hall_of(dance).best {
      expect replies.credits(kept).ends_with(", by {best[i].names.join(", ")}")
    }
  }
}

fn Trial.check_yards(self) {
  hosted = @latest_first.map(venue => "  {@status(venue)}\n").join("")
  expect views.show(@game, none, @venue, :yards)
    .starts_with("  the common yard, {@status(:common)}\n{hosted}ok {@stages.size} yard")
}

fn Trial.check_no_piece_is_doubled(self) {
  ids = @game.cart.load.map(piece => piece.id)
    + Player.all.filter_map(player => hand_of(@game, player)?.id)
    + @stages.keys().flat_map(venue => @game.stage_in(venue).heap.pieces).map(piece => piece.id)
  expect Set.of(ids).size == ids.size
}

// ## The games

fn Trial.check_put(edit self, player: Player, target: Target, points: List<Point>) {
  held = hand_of(@game, player)
  filled = points_of(@pieces())
  is_allowed = @may_build(player)
    and points.all(is_in_yard)
    and is_free(points, filled)
    and has_footing(points, filled)
  expect @attempt(player, :put(target)) == is_allowed
  expect points_of(@pieces()) == if is_allowed { filled + points } else { filled }
  if not is_allowed { return }

  placed = @pieces().last()
  expect placed?.builder == player.name and placed?.as_junk() == held
  expect hand_of(@game, player) is none
  @model_stage().building_until[player.name] = @now + 30m
}

fn Trial.check_lift(edit self, player: Player, piece: Piece) {
  _ = @attempt(player, :toss)
  rest = @pieces().filter(other => other.id != piece.id)
  standing = supported(rest)
  is_allowed = @may_build(player)
    and (piece.builder == player.name or not @is_building(piece.builder, @venue))
    and rest.all(other => other.builder == player.name or standing.has(other.id))
  expect @attempt(player, :lift(piece.id)) == is_allowed
  if not is_allowed { return }

  expect @pieces().map(other => other.id).sorted() == standing
  handle = piece.cells[0]
  expect moved(@game.held_by(player.name), handle.x, handle.y, handle.z) == points_of([piece])
  @model_stage().building_until[player.name] = @now + 30m
  if piece.builder != player.name { @lifts_for_others += 1 }
}

fn Trial.begin(edit self, nth: Int) {
  @sculpture += 1
  @stages[@venue] = ModelStage { sculpture: @sculpture, nth }
}

fn Trial.check_open(edit self, host: Player, dance: Dance) {
  own = Venue.hosted(host.name)
  is_allowed = not @stages.has(own) or @game.stage_in(own).heap.pieces.is_empty()
  expect @attempt(host, :open(dance)) == is_allowed
  if not is_allowed { return }

  @venue = own
  @begin(program.find_where(entry => entry.0 == dance) else panic("an unknown dance"))
}

fn Trial.check_close(edit self, host: Player) {
  own = Venue.hosted(host.name)
  if not @stages.has(own) {
    expect not @attempt(host, :close)
    return
  }

  pieces = @game.stage_in(own).heap.pieces
  is_allowed =
    pieces.all(piece => piece.builder == host.name or not @is_building(piece.builder, own))
  held = hand_of(@game, host)
  expect @attempt(host, :close) == is_allowed
  if not is_allowed {
    @closes_held_up += 1
    return
  }

  expect @game.stage_in(own) fails :no_such_yard(_)
  expect hand_of(@game, host) == held
  @stages.swap_remove(own)
  @invitations.retain(((inviter, _)) => inviter != host.name)
  @latest_first.retain(venue => venue != own)
  if @venue == own { @venue = :common }
  if not pieces.is_empty() { @closes_with_pieces += 1 }
}

fn Trial.check_invite(edit self, host: Player, guest: Player, is_invited: Bool) {
  has_yard = @stages.has(:hosted(host.name))
  move: Move = if is_invited { :invite(guest.name) } else { :uninvite(guest.name) }
  expect @attempt(host, move) == has_yard
  @invitations.swap_remove((host.name, guest.name))
  if has_yard and is_invited { @invitations.add((host.name, guest.name)) }
}

fn Trial.check_bow(edit self, player: Player) {
  pieces = @pieces()
  held = hand_of(@game, player)
  is_allowed = @may_build(player) and not pieces.is_empty()
  expect @attempt(player, :bow) == is_allowed
  if not is_allowed { return }

  @model_stage().building_until.swap_remove(player.name)
  is_swept = not pieces.any(piece => @is_building(piece.builder, @venue))
  if is_swept { @begin((@model_stage().nth + 1) % 3) }
  expect @pieces() == if is_swept { [] } else { pieces }
  expect hand_of(@game, player) == held
}

fn Trial.check_step(edit self, step: Step) {
  match step {
    :lower(player, kind, rotations, x, y) => {
      held = @fetch(player, kind, rotations)
      filled = points_of(@pieces())
      var z = 20
      while is_free(moved(held, x, y, z - 1), filled) { z -= 1 }
      @check_put(player, Target { spot: Spot { x, y }, level: none }, moved(held, x, y, z))
    }
    :fit(player, kind, rotations, x, y, level) => {
      held = @fetch(player, kind, rotations)
      @check_put(player, Target { spot: Spot { x, y }, level }, moved(held, x, y, level))
    }
    :lift(player, nth) => if @pieces().get(nth) is some(piece) { @check_lift(player, piece) }
    :bow(player) => @check_bow(player)
    :pause(pause) => @now = @now + pause.length
    :visit(none) => @venue = :common
    :visit(some(host)) => if @stages.has(:hosted(host.name)) { @venue = :hosted(host.name) }
    :open(host, dance) => @check_open(host, dance)
    :close(host) => @check_close(host)
    :invite(host, guest) => @check_invite(host, guest, true)
    :uninvite(host, guest) => @check_invite(host, guest, false)
  }

  @step += 1
  score = @check_look()
  sculpture = @model_stage().sculpture
  if score > (@peaks.get(sculpture)?.score else 0) {
    dance = program[@model_stage().nth].0
    var names: List<Text> =
      @listed(dance).first_where(peak => peak.sculpture == sculpture)?.names else []
    pieces = @pieces()
    for piece in pieces { names.push_unique(piece.builder) }
    @peaks[sculpture] = Peak { dance, step: @step, sculpture, score, at: @now, pieces, names }
  }

  @check_halls()
  @check_yards()
  @check_no_piece_is_doubled()
}

test "a game agrees with the model, and its best moments are preserved" (steps: Steps) {
  var trial = Trial {}
  for step in steps { trial.check_step(step) }
}

test "a player's piece turns by as many quarters as they ask" {
  rotation = each(Rotation.all)
  times = each(1..=3)
  var trial = Trial {}
  var expected = trial.fetch(:ann, :spring, [])
  for _ in 0..times { expected = expected.rotated(rotation) }
  expect trial.attempt(:ann, :rotate(rotation, times))
  expect hand_of(trial.game, :ann) == expected
}

fn any_of<T: Copy>(edit rng: random.Rng, choices: [T]) -> T { choices[rng.below(choices.size)] }

// A sculpture is begun where an upright piece scores in its dance, so that the halls fill up.
fn next_step(edit rng: random.Rng, trial: Trial) -> Step {
  player = any_of(edit rng, Player.all)
  if trial.pieces().is_empty() {
    (x, y) = [(2, 0), (0, 0), (1, 2)][trial.model_stage().nth]
    return :lower(player, any_of(edit rng, [Kind.tin, :drainpipe, :boot]), [], x, y)
  }

  kind = any_of(edit rng, Kind.all)
  rotations = List.filled_by(rng.below(3), _ => any_of(edit rng, Rotation.all))
  match rng.below(10) {
    0..=2 => :lower(player, kind, rotations, rng.below(5) - 2, rng.below(3) - 1)
    3 => :fit(player, kind, rotations, rng.below(5) - 2, rng.below(3) - 1, rng.below(4))
    4..=5 => :lift(player, rng.below(2))
    6..=7 => :bow(player)
    else => :pause(any_of(edit rng, Pause.all))
  }
}

// Generated games are too short to get through the dances, or to fill a hall.
test "a long game agrees with the model, until every hall has turned sculptures away" {
  var rng = random.new(each(1, 2)), trial = Trial {}
  while trial.sculpture <= 45 { trial.check_step(next_step(edit rng, trial)) }

  expect trial.lifts_for_others >= 10
  for nth in 0..3 {
    expect trial.peaks.count((sculpture, _) => sculpture % 3 == nth) > 12
  }
}

fn next_hosting_step(edit rng: random.Rng) -> Step {
  (host, guest) = (any_of(edit rng, Player.all), any_of(edit rng, Player.all))
  match rng.below(8) {
    0 => :visit(none)
    1..=3 => :visit(host)
    4 => :open(host, any_of(edit rng, Dance.all))
    5..=6 => :invite(host, guest)
    else => :uninvite(host, guest)
  }
}

test "a long game in four yards agrees with the model, as they compete for the same halls" {
  var rng = random.new(each(1, 2)), trial = Trial {}
  while trial.sculpture <= 60 {
    trial.check_step(
      if rng.below(4) == 0 { next_hosting_step(edit rng) } else { next_step(edit rng, trial) }
    )
  }

  expect trial.stages.size == 4 and trial.moves_by_guests >= 20 and trial.moves_by_strangers >= 20
  for dance in Dance.all {
    expect trial.peaks.count((_, peak) => peak.dance == dance) > 12
  }
}

test "a long game agrees with the model, as yards are closed and opened again" {
  var rng = random.new(each(1, 2)), trial = Trial {}
  while trial.closes_with_pieces < 15 or trial.closes_held_up < 5 {
    expect trial.step < 5_000
    trial.check_step(match rng.below(12) {
      0 => :close(any_of(edit rng, Player.all))
      1..=6 => next_hosting_step(edit rng)
      else => next_step(edit rng, trial)
    })
  }
}

test "a yard that's packed with the smallest junk can be viewed, and a column lifted out" {
  var trial = Trial {}
  for _ in 0..6 {
    for x in -4..=4 {
      for y in max(-4, x - 4)..=min(4, x + 4) {
        _ = trial.fetch(:ann, :tin, [])
        expect trial.attempt(:ann, :put(Target { spot: Spot { x, y }, level: none }))
      }
    }
  }

  expect trial.pieces().size == 366
  _ = trial.check_look()
  expect views.show(trial.game, none, :common, :plan(none)).ends_with("ok the yard has 366 pieces")
  expect trial.attempt(:ann, :lift(trial.pieces()[0].id))
  expect trial.pieces().size == 360
}
