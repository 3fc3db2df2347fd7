import vectors { vec2 }
import ./app
import ./players
import ./yard { tile_at }

// The two characters that are drawn on a tile, and the style of the first.
data Mark { text: Text, style: Style }

// Reads each tile back from the picture, going only by what's drawn.
fn read_back(game: Recess) -> List<Mark> {
  var frame = Frame.new((80, 22)), drawn = List<Mark>()
  draw(edit frame, game)
  for runs in frame.runs()[1..21] {
    var cells = List<(Char, Style)>()
    for run in runs {
      for letter in run.text.chars { cells.push((letter, run.style)) }
    }

    for column in 0..39 {
      ((first, style), (second, _)) = (cells[1 + 2 * column], cells[2 + 2 * column])
      drawn.push(Mark { text: "{first}{second}", style })
    }
  }

  drawn
}

// What the player sees on a tile.
type Sight = ground | fixture(Kind) | arms | catcher(Text) | runner(Text) | huddle(Int)

table kind_drawn_as(text: Str) -> Kind? {
  "▒▒" => :shed
  "╫╫" => :railing
  "%%" => :bed
  else => none
}

fn Mark.sight(self) -> Sight {
  if @style.reverse {
    :catcher(@text)
  } else if @text[0] is 'A'..='Z' {
    :runner(@text)
  } else if @text.trim_prefix("×").to_int() is some(count) {
    :huddle(count)
  } else if ["━━", "▐▌", "▀▄", "▄▀"].has(@text) {
    :arms
  } else if kind_drawn_as(@text) is some(kind) {
    :fixture(kind)
  } else {
    :ground
  }
}

fn names_on(tile: Tile, children: [Child], game: Recess) -> List<Text> {
  children.filter(child => game.bodies[child].tile() == tile).map(child => name_of(child))
}

fn runners_shown(sight: Sight) -> Int {
  match sight {
    :runner(_) => 1
    :huddle(count) => count
    else => 0
  }
}

fn expect_true_picture(game: Recess) {
  (chain, runners, walls) = (game.catchers.chain, game.runners(), game.walls())
  leader = chain.child_from(game.catchers.lead)
  var has_runner = yard.no_tiles(), has_catcher = yard.no_tiles()
  for child in runners { has_runner[game.bodies[child].tile()] = true }
  for child in chain.order { has_catcher[game.bodies[child].tile()] = true }
  seen = read_back(game).map(mark => mark.sight())
  expect seen.sum(runners_shown) == runners.size
  for tile, sight in seen {
    if game.setup.layout.kind_at(tile) is some(kind) {
      expect sight == :fixture(kind)
        and walls[tile]
        and not has_runner[tile]
        and not has_catcher[tile]
    } else if has_runner[tile] {
      // Of several things on one tile, the runners are on top, and then the leader.
      names = names_on(tile, runners, game)
      expect sight == if names.size == 1 { :runner(names[0]) } else { :huddle(names.size) }
    } else if tile == game.bodies[leader].tile() {
      expect sight == :catcher(name_of(leader).upper_ascii())
    } else if has_catcher[tile] {
      expect sight is :catcher(name) and names_on(tile, chain.order, game).has(name)
    } else {
      expect sight == if walls[tile] { :arms } else { :ground }
    }
  }
}

// Returns whether the two ends have joined hands, and are far enough apart for their arms to show.
fn has_closing_arms(game: Recess) -> Bool {
  holds = game.holds()
  holds.size == game.catchers.chain.order.size
    and holds[holds.size - 1].tiles(game.bodies, game.setup.layout).size > 2
}

test "on every tick of a game, the picture has each child and each wall, and nothing else" {
  set_time_limit(120s)
  seed = each(players.wild_seeds)
  var has_broken = false, has_closed = false
  ending = players.play_wild_game(seed, :blacktop, (_, game) => {
    expect_true_picture(game)
    has_broken = has_broken or not game.catchers.chain.is_whole()
    has_closed = has_closed or has_closing_arms(game)
  })

  expect has_broken and has_closed and (ending.last_ring is not none) == players.has_ring(seed)
}

test "in every yard, the picture has each fixture on every tick, and nothing covers one" {
  set_time_limit(120s)
  layout = each(Layout.shed, Layout.bike_racks, Layout.ball_court, Layout.garden)
  ending = players.play_wild_game(1, layout, (_, game) => expect_true_picture(game))
  expect ending.catchers.chain.order.size > 12
}

test "a railing still shows between two ends that would otherwise join hands" {
  (layout, sight) =
    each((Layout.bike_racks, Sight.fixture(:railing)), (Layout.blacktop, Sight.arms))
  var game = recess.scene(recess.round_the_railing, [(36.5, 10.5)], layout)
  game.tick()
  expect read_back(game)[tile_at(13, 4)].sight() == sight
}

test "on Friday with seed 21, three tiles start with two runners each, and say so" {
  var friday = app.App.practice(:friday, 21)
  friday.proceed()
  friday.tick()
  drawn = read_back(friday.game)
  for (column, row) in [(33, 9), (30, 11), (16, 8)] {
    expect drawn[tile_at(column, row)].text == "×2"
  }

  expect drawn.count(mark => mark.sight() is :runner(_)) == 16
  expect friday.game.runners().size == 22
}

// This many runners stand on (20, 10).
fn huddle(count: Size) -> Recess {
  recess.scene(recess.starting_pair, List.filled(count, (20.5, 10.5)))
}

test "a tile that runners share shows how many are on it" {
  (count, text) = each((1, "Cy"), (2, "×2"), (3, "×3"), (9, "×9"), (10, "10"), (22, "22"))
  expect read_back(huddle(count))[tile_at(20, 10)].text == text
}

test "a runner who steps off a shared tile shows their name again" {
  var game = huddle(3)
  recess.put_at(edit game, 3, body.middle_of(tile_at(21, 10)))
  drawn = read_back(game)
  expect drawn[tile_at(20, 10)].text == "×2" and drawn[tile_at(21, 10)].text == "Di"
}

// A place on or beside the chain, or well away from it.
type Column = Int where 4 <= it <= 11

// The limit is Friday's. It has to be written out, or generated classes never reach it.
type Class = List<(Column, Bool)> where it.size <= 22

test "wherever runners stand, all are shown, and a tile is bright if any on it is sprinting" (
  class: Class,
) {
  var game =
    recess.scene(recess.starting_pair, class.map(((column, _)) => (F64(column) + 0.5, 10.5)))
  game.steer(vec2(1.0, 0.0))
  for i, (_, is_sprinting) in class {
    if is_sprinting { recess.startle(edit game, 2 + i) }
  }

  expect_true_picture(game)
  for (column, _) in class {
    expect_runner_colors(game, column, is_bright: class.has((column, true)))
  }
}

fn expect_runner_colors(game: Recess, column: Int, is_bright: Bool) {
  background: Color = :numbered(if is_bright { 33 } else { 25 })
  expect read_back(game)[tile_at(column, 10)].style
    == Style { color: white, background, bold: is_bright }
}

test "a shared tile has the brighter colors if just one of its two runners is sprinting" {
  var game = huddle(2)
  expect_runner_colors(game, 20, is_bright: false)
  recess.startle(edit game, each(2, 3))
  expect_runner_colors(game, 20, is_bright: true)
}

test "the two who have let go are red, and arms have the color of their strain" {
  var red_children = 0, red_arms = 0
  _ = players.play_wild_game(0, :blacktop, (_, game) => {
    chain = game.catchers.chain
    gap = chain.gap else return

    drawn = read_back(game)
    for place in 1..chain.order.size - 1 {
      tile = game.bodies[chain.order[place]].tile()
      if drawn[tile].sight() != :catcher(name_of(chain.order[place])) { continue }
      has_let_go = place == gap or place == gap + 1
      expect drawn[tile].style.color == if has_let_go { red } else { orange }
      if has_let_go { red_children += 1 }
    }

    holds = game.holds()
    for tile, mark in drawn {
      if mark.sight() is not :arms { continue }
      color = mark.style.color
      expect holds.any(
        hold => hold.tiles(game.bodies, game.setup.layout).has(tile)
          and strain_color(hold.strain) == color
      )
      if color == red { red_arms += 1 }
    }
  })

  expect red_children > 0 and red_arms > 0
}

test "the leader has color 231, and the other end 226" {
  game = recess.scene(recess.starting_pair, [(36.5, 10.5)], lead: each(chain.End.all))
  drawn = read_back(game)
  expect drawn[tile_at(6, 10)].style.color == :numbered(231)
  expect drawn[tile_at(4, 10)].style.color == :numbered(226)
}

test "the ground in a ring sparkles for ten ticks, and then thins out until the 20th" {
  line = recess.line_from((6.5, 0.5), (-1.0, 1.0), 7)
  var game = recess.scene(line, [(1.5, 1.5), (36.5, 10.5)]), counts = List<Int>()
  corner = List.filled_by(780, tile => tile).filter(tile => tile % 39 + tile / 39 < 6)
  for _ in 0..30 {
    game.tick()
    expect game.runners() == [8]
    drawn = read_back(game)
    counts.push(corner.count(tile => ["* ", " +"].has(drawn[tile].text)))
  }

  expect counts[..10].all(count => count == 21) and counts[10] == 15
  expect counts[18] == 1 and counts[19..].all(count => count == 0)
}
