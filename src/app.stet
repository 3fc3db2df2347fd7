// A school week of recesses, each harder than the last. This module knows nothing about the screen.
import ./body { Vector }
import ./layout { Layout }
import ./recess { Recess, Setup }

pub table Day | title: Str | runner_count: Size | runner_speed: F64 | seconds: Size
    | layout: Layout {
  monday    | "Monday"    | 10 | 6.5 | 90  | :blacktop
  tuesday   | "Tuesday"   | 13 | 7.3 | 90  | :shed
  wednesday | "Wednesday" | 16 | 7.8 | 100 | :bike_racks
  thursday  | "Thursday"  | 19 | 8.2 | 110 | :ball_court
  friday    | "Friday"    | 22 | 8.5 | 120 | :garden
}

pub fn Day.next(self) -> Day? { Day.all.get(Int(self) + 1) }

pub fn Day.setup(self) -> Setup {
  Setup {
    runner_count: @runner_count,
    runner_speed: @runner_speed,
    seconds: @seconds,
    layout: @layout,
  }
}

// Each day has more runners, and faster ones.
claim every day: Day {
  if day.next() is some(next) {
    next.runner_count > day.runner_count and next.runner_speed > day.runner_speed
  }
}

pub type Phase = ready | playing | paused | over(recess.Outcome)

// `banked` is the score from the days that have been won before this one. Practice stays on one
// day.
pub type App {
  pub readonly day: Day = :monday,
  pub readonly game: Recess,
  pub readonly banked: Int = 0,
  pub readonly is_practice: Bool = false,
  has_begun: Bool = false,
  is_paused: Bool = false,
  seed: Int,
}
  // The recess is the one that the day calls for.
  claim @game.setup.runner_count == @day.runner_count and @game.setup.seconds == @day.seconds
  claim @game.setup.runner_speed == @day.runner_speed and @game.setup.layout == @day.layout

  claim @has_begun or not @is_paused

  // Practice never carries points over.
  claim if @is_practice { @banked == 0 }

pub fn App.new(seed: Int) -> App { App { game: Recess.new(Day.monday.setup(), seed), seed } }

pub fn App.practice(day: Day, seed: Int) -> App {
  claim result.is_practice and result.day == day and result.game.points.total() == 0

  App { day, game: Recess.new(day.setup(), seed), is_practice: true, seed }
}

pub fn App.phase(self) -> Phase {
  claim every outcome: recess.Outcome { (result == :over(outcome)) == (@game.outcome() == outcome) }

  // Nothing but a pause stops play between the start and the end.
  claim (result is :playing) == (@has_begun and not @is_paused and @game.outcome() is none)

  if @game.outcome() is some(outcome) { return :over(outcome) }
  if not @has_begun { :ready } else if @is_paused { :paused } else { :playing }
}

pub fn App.score(self) -> Int { @banked + @game.score() }

spec fn after_one_tick(game: Recess) -> Recess {
  var next = game
  next.tick()
  next
}

pub fn App.tick(edit self) {
  // The clock only runs, and anyone only moves, during play.
  claim if (old self).phase() is :playing {
    @game.ticks == old @game.ticks + 1 and (@day, @banked) == old (@day, @banked)
  } else {
    identical(self, old self)
  }

  // Nothing else happens to the recess, so its own rules are the ones that I play by.
  claim if (old self).phase() is :playing { identical(@game, after_one_tick(old @game)) }

  if @phase() is :playing { @game.tick() }
}

pub fn App.steer(edit self, toward: Vector) {
  claim if (old self).phase() is not :playing { identical(self, old self) }

  if @phase() is :playing { @game.steer(toward) }
}

pub fn App.swap_ends(edit self) {
  // Nothing that happens in play, such as a break or a whip, can stop a swap.
  claim if (old self).phase() is :playing { @game.catchers.lead != old @game.catchers.lead }
  claim @game.catchers.chain == old @game.catchers.chain
  claim if (old self).phase() is not :playing { identical(self, old self) }

  if @phase() is :playing { @game.swap_ends() }
}

pub fn App.toggle_pause(edit self) {
  if @phase() is :playing | :paused { @is_paused = not @is_paused }
}

// Goes on from whichever message is showing.
pub fn App.proceed(edit self) {
  // I only reach the next day, or keep a day's points, by catching everyone, and not in practice.
  claim @is_practice == old @is_practice
  claim match (old @game).outcome() {
    some(:caught_everyone) if not @is_practice => if (old @day).next() is some(day) {
      @day == day and @banked == old @banked + (old @game).score()
    } else {
      @day == :monday and @banked == 0
    }
    else => @day == old @day and @banked == old @banked
  }

  claim if (old @game).outcome() is none {
    identical(@game, old @game) and @phase() is :playing
  } else {
    @game.ticks == 0
      and @game.points.total() == 0
      and @game.catchers.chain.order == [0, 1]
      and @game.catchers.hold_tight_left == 0
  }

  match @phase() {
    :ready => @has_begun = true
    :playing => {}
    :paused => @is_paused = false
    :over(:bell_rang) => @line_up(@day, @banked)
    :over(:caught_everyone) if @is_practice => @line_up(@day, 0)
    :over(:caught_everyone) => if @day.next() is some(day) {
      @line_up(day, @score())
    } else {
      @line_up(:monday, 0)
    }
  }
}

fn App.line_up(edit self, day: Day, banked: Int) {
  proved require banked == 0 or not @is_practice

  seed = @seed +% 1
  self = App { day, game: Recess.new(day.setup(), seed), banked, is_practice: @is_practice, seed }
}
