// What each catch is worth, and how that adds up to the day's score.
part of recess

const points_per_runner = 100
const whip_points_per_child = 10
const max_whip_bonus = 90
pub const points_per_spare_second = 10

// A runner who was tagged by the whip.
pub data WhipTag { tick: Size, child: Child, bonus: Size }

// The points for catches so far, by what earned them.
pub data Points { runners: Size = 0, rings: Size = 0, whips: Size = 0 }

pub fn Points.total(self) -> Int { @runners + @rings + @whips }

// This is on top of the points for each runner.
pub fn ring_bonus(count: Size) -> Size {
  claim result == 100 * count * (count - 1)

  points_per_runner * count * (count - 1)
}

// It always pays to surround two groups at once, and not one after the other.
pub proof fn one_ring_beats_two(a: Size, b: Size) {
  require 1 <= a <= 1000 and 1 <= b <= 1000
  claim ring_bonus(a + b) > ring_bonus(a) + ring_bonus(b)
}

// This is on top of the points for the tag. It has a limit so that a ring of two beats two whips.
fn whip_bonus(chain_size: Size) -> Size {
  claim result == if chain_size <= 9 { 10 * chain_size } else { 90 }

  min(whip_points_per_child * chain_size, max_whip_bonus)
}

// It always pays to have one more runner in a ring, and not to whip them as well. And a ring of
// several beats whipping each of them.
pub proof fn ring_beats_whip(count: Size, chain_size: Size) {
  require 1 <= count <= 1000
  claim ring_bonus(count + 1) > ring_bonus(count) + whip_bonus(chain_size)
  claim if count >= 2 { ring_bonus(count) > count * whip_bonus(chain_size) }
}

// Take any two whips, on any days and after any others. The one with the longer chain never earns
// less, so two with chains of the same length earn the same.
pub proof fn longer_chain_never_earns_less(shorter: Recess, longer: Recess) {
  require shorter.catchers.chain.order.size <= longer.catchers.chain.order.size
  claim if shorter.next_whip_bonus() is some(first) and longer.next_whip_bonus() is some(second) {
    first <= second
  }
}

fn Recess.reward_whip(edit self, child: Child, chain_size: Size) {
  bonus = whip_bonus(chain_size)
  @points.whips += bonus
  @last_whip_tag = WhipTag { tick: @ticks, child, bonus }
}

pub fn Recess.time_bonus(self) -> Int {
  if @outcome() == :caught_everyone { @seconds_left() * points_per_spare_second } else { 0 }
}

pub fn Recess.score(self) -> Int {
  // Time only counts in a win, and never against me.
  claim if @outcome() == :caught_everyone {
    result == @points.total() + 10 * @seconds_left() and @seconds_left() >= 0
  } else {
    result == @points.total()
  }

  // The four lines of the tally make the day's score.
  claim result == @points.runners + @points.rings + @points.whips + @time_bonus()

  @points.total() + @time_bonus()
}
