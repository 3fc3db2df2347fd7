// How a runner decides where to go, and how the chain gets in their way.
import math { tau }
import vectors { vec2 }
import ./body { Body, Vector, direction, distance, still, tick_seconds, tile_under, within_fence }
import ./layout { Layout }
import ./yard { Tile, TileSet }

const acceleration = 50.0
const strolling_speed = 2.0

// A runner sprints while one of the chain's ends is this close.
const alarm_distance = 3.5

// A runner can stand still, or run in any of 16 directions. The first wins a tie.
const headings: List<Vector> = [still] + List.filled_by(16, turn => {
  angle = tau * F64(turn) / 16.0
  vec2(angle.cos(), angle.sin())
})

// They look ahead in steps of half a tile, and a stride is this many of those.
const look_step = 0.5
const strolling_stride = 2
const sprinting_stride = 6

// A runner is with their friends once they're this close to where they're meeting. They can then
// drift further out to make room, or those at a group's edge would keep pushing back in.
const arrival_distance = 2.5
const parting_distance = 4.0

// A runner likes to be this far from a hand, from each other runner and from the fence, and no
// further than this from their goal. They begin to avoid a hand before it's near enough to alarm
// them.
const hand_margin = alarm_distance + 0.7
const runner_margin = 1.6
const fence_margin = 3.0
const goal_radius = 1.5

// This is how much each of those counts against a spot. A hand or a crowd matters more than the
// fence or the way to their friends.
const danger_weight = 3.0
const crowding_weight = 3.0
const cornering_weight = 0.8
const loneliness_weight = 0.8

// The way to a spot is checked for danger at this share of its length.
const passing_share = 0.4

// A stroll straight toward friends gains `full_headway` in comfort with each stride. If no stride
// gains about a third of that, the chain is in the way.
const full_headway = loneliness_weight * look_step * F64(strolling_stride)
const min_headway = full_headway * 5.0 / 16.0

// To get round others, a runner settles for this share of the best stride's gain.
const sidestep_share = 0.5

// Sprinting uses up breath, and with none left a runner has this share of their top speed.
const seconds_of_breath = 3.0
const winded_share = 0.65

// What a runner goes by. `hands` are the chain's two ends, `others` are the other runners, and
// `hangout` is where their friends are meeting.
pub data Outlook {
  walls: TileSet,
  hands: [Vector; 2],
  others: [Vector],
  hangout: Vector,
  layout: Layout,
}

// How a runner is comparing headings: by a stride of this many half tiles `from` where they are,
// with their friends seeming to be at `goal`.
data Plan { from: Vector, goal: Vector, stride: Size, minds_others: Bool }

// `with_friends_at` is where their friends are meeting, for as long as they're with them.
pub type Runner {
  pub readonly heading: Vector = still,
  pub readonly is_alarmed: Bool = false,
  with_friends_at: Vector? = none,
  breath: F64 = 1.0,
}

pub fn Runner.new() -> Runner { Runner {} }

// Friends who are behind a fixture seem to be far off along the way round it, so a runner doesn't
// settle down at a corner as if they'd arrived.
fn apparent_hangout(position: Vector, hangout: Vector, waypoint: Vector) -> Vector {
  if waypoint == hangout { return hangout }
  position + direction(position, waypoint) * F64(yard.columns)
}

// Picks the most comfortable of the headings that are open to a runner.
pub fn Runner.think(edit self, position: Vector, outlook: Outlook) {
  @is_alarmed = outlook.hands.any(hand => distance(hand, position) < alarm_distance)
  waypoint = outlook.layout.waypoint(position, outlook.hangout)
  goal = apparent_hangout(position, outlook.hangout, waypoint)
  near_enough = if @with_friends_at == outlook.hangout {
    parting_distance
  } else {
    arrival_distance
  }

  @with_friends_at = if distance(position, goal) < near_enough { outlook.hangout } else { none }

  stride = if @is_alarmed { sprinting_stride } else { strolling_stride }
  plan = Plan { from: position, goal, stride, minds_others: true }
  @heading = if @is_alarmed or @with_friends_at is not none {
    best_of(headings, plan, outlook)
  } else {
    best_of(ways_forward(position, goal, waypoint, outlook), plan, outlook)
  }
}

// A runner who has yet to reach their friends has to make headway, unless the chain is in the way.
// That's judged as if they were alone, so other runners can turn them aside but never stop them.
fn ways_forward(from: Vector, goal: Vector, waypoint: Vector, outlook: Outlook) -> List<Vector> {
  alone = Plan { from, goal, stride: strolling_stride, minds_others: false }
  direct = best_of(headings, alone, outlook)
  headway = gain(direct, alone, outlook)
  if headway < min_headway { return headings }

  // One who stepped aside and lost sight of their waypoint would turn back, and a crowd could make
  // them do that for ever.
  choices = headings.filter(
    heading => gain(heading, alone, outlook) >= headway * sidestep_share
      and outlook.layout.is_clear(from + heading, waypoint)
  )
  if choices.is_empty() { [direct] } else { choices }
}

fn best_of(choices: [Vector], plan: Plan, outlook: Outlook) -> Vector {
  choices.max_by(heading => gain(heading, plan, outlook)) else panic("there's a choice")
}

// Returns how much more comfortable a runner would be after one stride.
fn gain(heading: Vector, plan: Plan, outlook: Outlook) -> F64 {
  spot = look_along(plan.from, heading, plan.stride, outlook.walls)

  // A safe spot is no good if the way there passes a hand.
  risk = danger(plan.from.mix(spot, passing_share), outlook) - danger(plan.from, outlook)
  comfort(spot, plan, outlook) - comfort(plan.from, plan, outlook) - risk
}

// Returns how far a runner would get in this many half tiles.
fn look_along(from: Vector, heading: Vector, half_tiles: Size, walls: TileSet) -> Vector {
  var spot = from
  for _ in 0..half_tiles { spot = step(spot, heading * look_step, walls) }
  spot
}

// Runners like to be near their friends, but not on top of them, by the fence or near a hand.
fn comfort(spot: Vector, plan: Plan, outlook: Outlook) -> F64 {
  crowded = if plan.minds_others { crowding(spot, outlook) } else { 0.0 }
  -(danger(spot, outlook) + crowded + cornering(spot) + loneliness(spot, plan.goal))
}

fn danger(spot: Vector, outlook: Outlook) -> F64 {
  var total = 0.0
  for hand in outlook.hands {
    total += max(hand_margin - distance(spot, hand), 0.0).powi(2)
  }

  danger_weight * total
}

fn crowding(spot: Vector, outlook: Outlook) -> F64 {
  var total = 0.0
  for other in outlook.others { total += max(runner_margin - distance(spot, other), 0.0) }
  crowding_weight * total
}

fn cornering(spot: Vector) -> F64 {
  across = max(fence_margin - min(spot.x, F64(yard.columns) - spot.x), 0.0)
  down = max(fence_margin - min(spot.y, F64(yard.rows) - spot.y), 0.0)
  cornering_weight * (across.powi(2) + down.powi(2))
}

fn loneliness(spot: Vector, goal: Vector) -> F64 {
  loneliness_weight * max(distance(spot, goal) - goal_radius, 0.0)
}

spec fn is_off(walls: TileSet, point: Vector) -> Bool {
  body.find_tile(point) is some(tile) and not walls[tile]
}

// Moves by less than a tile, first across and then down, and never onto a wall. Taking the two in
// turn means that a runner only ever passes between tiles that are side by side.
fn step(from: Vector, by: Vector, walls: TileSet) -> Vector {
  claim if is_off(walls, from) { is_off(walls, result) }

  var spot = from
  for part in [vec2(by.x, 0.0), vec2(0.0, by.y)] {
    next = within_fence(spot + part)
    if not walls[tile_under(next)] { spot = next }
  }

  spot
}

// Moves a runner by one tick.
pub fn Runner.run(edit self, edit own: Body, top_speed: F64, walls: TileSet) {
  claim if is_off(walls, old own.position) { is_off(walls, own.position) }

  change = tick_seconds / seconds_of_breath
  @breath = (@breath + (if @is_alarmed { -change } else { change })).clamp(0.0, 1.0)
  sprint = top_speed * (winded_share + (1.0 - winded_share) * @breath)
  own.accelerate(@heading * (if @is_alarmed { sprint } else { strolling_speed }), acceleration)

  position = step(own.position, own.velocity * tick_seconds, walls)
  own = Body { position, velocity: (position - own.position) / tick_seconds }
}

// If the chain has just moved onto a runner or over them, it shoves them to the nearest tile that
// it hasn't swept. So they stay ahead of it, or slip out sideways if they're squeezed.
pub fn shove(edit own: Body, swept: TileSet, previous_walls: TileSet, layout: Layout) {
  claim not swept[own.tile()]
  claim if not swept[(old own).tile()] { identical(own, old own) }

  // They end up where they could have walked before the chain moved, if there's any room there.
  claim every room: Tile {
    side = yard.patch_around((old own).tile(), previous_walls)
    if side[room] and not swept[room] { side[own.tile()] }
  }

  if not swept[own.tile()] { return }
  var exits = yard.nearest_exits(swept, own.tile(), previous_walls)

  // A broken chain can't catch those it has cut off, so they duck out if it leaves them no room.
  if exits.is_empty() {
    exits = yard.nearest_exits(swept, own.tile(), layout.solid_tiles())
  }

  nearest = exits.min_by(tile => distance(body.middle_of(tile), own.position))
  own.position = body.middle_of(nearest else panic("no chain is long enough to fill the yard"))
}
