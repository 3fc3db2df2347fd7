// How a runner decides where to go, and how the chain gets in their way.
import math { tau }
import vectors { vec2 }
import ./body { Body, Vector, direction, distance, still, tick_seconds, tile_under, within_fence }
import ./layout { Layout }
import ./yard { Tile, TileSet }

const acceleration = 50.0
const strolling_speed = 2.0

// A runner sprints while one of the chain's ends is this close.
const alarm_distance = 3.5

// A runner can stand still, or run in any of 16 directions. The first wins a tie.
const headings: List<Vector> = [still] + List.filled_by(16, turn => {
  angle = tau * F64(turn) / 16.0
  vec2(angle.cos(), angle.sin())
})

// They look this many half tiles ahead.
const strolling_stride = 2
const sprinting_stride = 6

// A runner has joined their friends once they're this close to where they're meeting. They can
// then drift further out to make room, or those at a group's edge would keep pushing back in.
const joining_distance = 2.5
const parting_distance = 4.0

// A stride straight toward friends gains 0.8 in comfort. If none gains this much, the chain is in
// the way.
const min_headway = 0.25

// To get round others, a runner settles for this share of the best stride's gain.
const sidestep_share = 0.5

// Sprinting uses up breath, and with none left a runner has this share of their top speed.
const seconds_of_breath = 3.0
const winded_share = 0.65

// What a runner goes by. `hands` are the chain's two ends, and `hangout` is where their friends
// are meeting.
pub data Outlook {
  walls: TileSet,
  hands: [Vector; 2],
  others: [Vector],
  hangout: Vector,
  layout: Layout,
}

// `joined_at` is where their friends are meeting, for as long as they're with them.
pub type Runner {
  pub readonly heading: Vector = still,
  pub readonly is_alarmed: Bool = false,
  joined_at: Vector? = none,
  breath: F64 = 1.0,
}

pub fn Runner.new() -> Runner { Runner {} }

// Friends who are behind a fixture seem to be far off along the way round it, so a runner doesn't
// settle down at a corner as if they'd arrived.
fn apparent_hangout(position: Vector, hangout: Vector, waypoint: Vector) -> Vector {
  if waypoint == hangout { return hangout }
  position + direction(position, waypoint) * F64(yard.columns)
}

// Picks the most comfortable of the headings that are open to a runner.
pub fn Runner.think(edit self, position: Vector, outlook: Outlook) {
  @is_alarmed = outlook.hands.any(hand => distance(hand, position) < alarm_distance)
  waypoint = outlook.layout.waypoint(position, outlook.hangout)
  seen = Outlook { ..outlook, hangout: apparent_hangout(position, outlook.hangout, waypoint) }
  near_enough = if @joined_at == outlook.hangout { parting_distance } else { joining_distance }
  @joined_at = if distance(position, seen.hangout) < near_enough { outlook.hangout } else { none }
  @heading = if @is_alarmed {
    best_of(headings, position, sprinting_stride, seen)
  } else if @joined_at is not none {
    best_of(headings, position, strolling_stride, seen)
  } else {
    choices = ways_forward(position, waypoint, Outlook { ..seen, others: [] })
    best_of(choices, position, strolling_stride, seen)
  }
}

// A runner who has yet to join their friends has to make headway, unless the chain is in the way.
// That's judged as if they were `alone`, so other runners can turn them aside but never stop them.
fn ways_forward(position: Vector, waypoint: Vector, alone: Outlook) -> List<Vector> {
  direct = best_of(headings, position, strolling_stride, alone)
  headway = gain(position, direct, strolling_stride, alone)
  if headway < min_headway { return headings }

  // One who stepped aside and lost sight of their waypoint would turn back, and a crowd could make
  // them do that for ever.
  choices = headings.filter(
    heading => gain(position, heading, strolling_stride, alone) >= headway * sidestep_share
      and alone.layout.is_clear(position + heading, waypoint)
  )
  if choices.is_empty() { [direct] } else { choices }
}

fn best_of(choices: [Vector], position: Vector, stride: Size, outlook: Outlook) -> Vector {
  choices.max_by(heading => gain(position, heading, stride, outlook)) else panic("there's a choice")
}

// Returns how much more comfortable a runner would be after a stride of this many half tiles.
fn gain(position: Vector, heading: Vector, stride: Size, outlook: Outlook) -> F64 {
  spot = look_along(position, heading, stride, outlook.walls)

  // A safe spot is no good if the way there passes a hand.
  risk = danger(position.mix(spot, 0.4), outlook) - danger(position, outlook)
  comfort(spot, outlook) - comfort(position, outlook) - risk
}

// Returns how far a runner would get in this many half tiles.
fn look_along(from: Vector, heading: Vector, half_tiles: Size, walls: TileSet) -> Vector {
  var spot = from
  for _ in 0..half_tiles { spot = step(spot, heading * 0.5, walls) }
  spot
}

fn danger(spot: Vector, outlook: Outlook) -> F64 {
  var total = 0.0
  for hand in outlook.hands {
    total += max(alarm_distance + 0.7 - distance(spot, hand), 0.0).powi(2)
  }

  3.0 * total
}

// Runners like to be near their friends, but not on top of them, by the fence or near a hand.
fn comfort(spot: Vector, outlook: Outlook) -> F64 {
  var crowding = 0.0
  for other in outlook.others { crowding += max(1.6 - distance(spot, other), 0.0) }
  across = min(spot.x, F64(yard.columns) - spot.x)
  down = min(spot.y, F64(yard.rows) - spot.y)
  cornering = max(3.0 - across, 0.0).powi(2) + max(3.0 - down, 0.0).powi(2)
  loneliness = max(distance(spot, outlook.hangout) - 1.5, 0.0)
  -(danger(spot, outlook) + 3.0 * crowding + 0.8 * cornering + 0.8 * loneliness)
}

spec fn is_off(walls: TileSet, point: Vector) -> Bool {
  body.find_tile(point) is some(tile) and not walls[tile]
}

// Moves by less than a tile, first across and then down, and never onto a wall. Taking the two in
// turn means that a runner only ever passes between tiles that are side by side.
fn step(from: Vector, by: Vector, walls: TileSet) -> Vector {
  claim if is_off(walls, from) { is_off(walls, result) }

  var spot = from
  for part in [vec2(by.x, 0.0), vec2(0.0, by.y)] {
    next = within_fence(spot + part)
    if not walls[tile_under(next)] { spot = next }
  }

  spot
}

// Moves a runner by one tick.
pub fn Runner.run(edit self, edit own: Body, top_speed: F64, walls: TileSet) {
  claim if is_off(walls, old own.position) { is_off(walls, own.position) }

  change = tick_seconds / seconds_of_breath
  @breath = (@breath + (if @is_alarmed { -change } else { change })).clamp(0.0, 1.0)
  sprint = top_speed * (winded_share + (1.0 - winded_share) * @breath)
  own.accelerate(@heading * (if @is_alarmed { sprint } else { strolling_speed }), acceleration)

  position = step(own.position, own.velocity * tick_seconds, walls)
  own = Body { position, velocity: (position - own.position) / tick_seconds }
}

// If the chain has just moved onto a runner or over them, it shoves them to the nearest tile that
// it hasn't swept. So they stay ahead of it, or slip out sideways if they're squeezed.
pub fn shove(edit own: Body, swept: TileSet, previous_walls: TileSet, layout: Layout) {
  claim not swept[own.tile()]
  claim if not swept[(old own).tile()] { identical(own, old own) }

  // They end up where they could have walked before the chain moved, if there's any room there.
  claim every room: Tile {
    side = yard.patch_around((old own).tile(), previous_walls)
    if side[room] and not swept[room] { side[own.tile()] }
  }

  if not swept[own.tile()] { return }
  var exits = yard.nearest_exits(swept, own.tile(), previous_walls)

  // A broken chain can't catch those it has cut off, so they duck out if it leaves them no room.
  if exits.is_empty() {
    exits = yard.nearest_exits(swept, own.tile(), layout.solid_tiles())
  }

  nearest = exits.min_by(tile => distance(body.middle_of(tile), own.position))
  own.position = body.middle_of(nearest else panic("no chain is long enough to fill the yard"))
}
