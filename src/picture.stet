// Draws the yard. It's drawn on the same tiles that the rules use, so a ring that looks closed is.
import extra/tui { Color, Frame, Style }
import ./body { Vector }
import ./catchers { Hold }
import ./chain { Child }
import ./layout { Kind, Layout }
import ./recess { Recess, name_of }
import ./yard { Tile, column_of, row_of }

// These include the fence.
pub const width = yard.columns * 2 + 2
pub const height = yard.rows + 2

const asphalt: Color = :numbered(235)
const orange: Color = :numbered(208)
pub const yellow: Color = :numbered(226)
const red: Color = :numbered(196)
pub const white: Color = :numbered(231)
pub const dark_green: Color = :numbered(22)

// All of a ring sparkles for `sparkle_ticks`, and each tile for less than `thinning_ticks` more.
const sparkle_ticks = 10
const thinning_ticks = 13

// A sparkle changes its look this often.
const twinkle_ticks = 3

pub fn draw(edit frame: Frame, game: Recess) {
  draw_ground(edit frame)
  draw_ring(edit frame, game)
  draw_pointer(edit frame, game)
  draw_fixtures(edit frame, game.setup.layout)
  for hold in game.holds() { draw_arms(edit frame, game, hold) }
  draw_catchers(edit frame, game)
  draw_runners(edit frame, game)
}

fn put(edit frame: Frame, tile: Tile, text: Str, style: Style) {
  frame.put(1 + 2 * column_of(tile), 1 + row_of(tile), text, style)
}

fn on_ground(color: Color) -> Style { Style { color, background: asphalt } }

fn draw_ground(edit frame: Frame) {
  fence = on_ground(:numbered(66))
  for row in [0, height - 1] { frame.put(0, row, "╬" + "╪".repeat(width - 2) + "╬", fence) }
  for row in 1..height - 1 {
    for column in [0, width - 1] { frame.put(column, row, "╫", fence) }
  }

  for tile in 0..yard.tile_count {
    has_pebble = (column_of(tile) + 2 * row_of(tile)) % 6 == 0 and row_of(tile) % 2 == 1
    put(edit frame, tile, if has_pebble { "· " } else { "  " }, on_ground(:numbered(239)))
  }
}

table fixture_look(kind: Kind) -> (Str, Style) {
  :shed    => ("▒▒", Style { color: :numbered(137), background: :numbered(52) })
  :railing => ("╫╫", on_ground(:numbered(109)))
  :bed     => ("%%", Style { color: :numbered(213), background: dark_green })
}

fn draw_fixtures(edit frame: Frame, layout: Layout) {
  for tile in 0..yard.tile_count {
    (glyph, style) = fixture_look(layout.kind_at(tile) else continue)
    put(edit frame, tile, glyph, style)
  }
}

// The ground inside a ring sparkles for a moment, and thins out.
fn draw_ring(edit frame: Frame, game: Recess) {
  ring = game.last_ring else return
  age = game.ticks - ring.tick
  for tile, is_inside in ring.tiles {
    if is_inside and age < sparkle_ticks + lingering_ticks(tile) {
      glyph = if (tile + age / twinkle_ticks) % 2 == 0 { "* " } else { " +" }
      put(edit frame, tile, glyph, Style { color: yellow, background: :numbered(28) })
    }
  }
}

// Each tile lingers about half the thinning time more or less than the one beside it. So the
// sparkles go out in a scattered order, with no need for random numbers. Since a row is a multiple
// of 13 tiles, each column goes out all at once.
fn lingering_ticks(tile: Tile) -> Size { tile * thinning_ticks.ceil_div(2) % thinning_ticks }

table arm_glyph(across: Int, down: Int) -> Str {
  _  | 0  => "━━"
  0  | _  => "▐▌"
  1  | 1  => "▀▄"
  -1 | -1 => "▀▄"
  _  | _  => "▄▀"
}

// Arms turn red as they near the breaking strain.
pub fn strain_color(strain: Size) -> Color {
  match strain * 100 / chain.breaking_strain {
    0..=29 => :numbered(223)
    30..=59 => yellow
    else => red
  }
}

fn draw_arms(edit frame: Frame, game: Recess, hold: Hold) {
  tiles = hold.tiles(game.bodies, game.setup.layout)
  for i in 1..tiles.size - 1 {
    across = (column_of(tiles[i + 1]) - column_of(tiles[i - 1])).sign()
    down = (row_of(tiles[i + 1]) - row_of(tiles[i - 1])).sign()
    put(edit frame, tiles[i], arm_glyph(across, down), on_ground(strain_color(hold.strain)))
  }
}

// Reverse video and the leader's capitals tell the children apart on a terminal with no colors.
fn draw_catchers(edit frame: Frame, game: Recess) {
  chain = game.catchers.chain
  for place, child in chain.order {
    has_let_go = chain.gap == place or chain.gap is some(gap) and gap + 1 == place
    draw_catcher(edit frame, game, child, name_of(child), if has_let_go { red } else { orange })
  }

  leader = chain.child_from(game.catchers.lead)
  tail = chain.child_from(game.catchers.lead.other())
  draw_catcher(edit frame, game, tail, name_of(tail), yellow)
  draw_catcher(edit frame, game, leader, name_of(leader).upper_ascii(), white)
}

fn draw_catcher(edit frame: Frame, game: Recess, child: Child, name: Str, color: Color) {
  style = Style { color, background: :numbered(16), reverse: true }
  put(edit frame, game.bodies[child].tile(), name, style)
}

// A tile is brighter while any runner on it sprints.
fn draw_runners(edit frame: Frame, game: Recess) {
  for tile, children in game.runners().group_by(child => game.bodies[child].tile()) {
    is_alarmed = children.any(child => game.minds[child].is_alarmed)
    style = Style {
      color: white,
      background: :numbered(if is_alarmed { 33 } else { 25 }),
      bold: is_alarmed,
    }

    put(edit frame, tile, label_for(children), style)
  }
}

// A tile only has room for one name, so runners who share it are shown by their number.
fn label_for(children: [Child]) -> Text {
  match children.size {
    1 => name_of(children[0])
    2..=9 => "×{children.size}"
    else => "{children.size}"
  }
}

table pointer_glyph(across: Int, down: Int) -> Str {
  1  | 0  => "→ "
  -1 | 0  => " ←"
  0  | -1 => "↑ "
  0  | 1  => "↓ "
  1  | -1 => "↗ "
  -1 | -1 => " ↖"
  1  | 1  => "↘ "
  _  | _  => " ↙"
}

fn sign(x: F64) -> Int {
  if x > 0.0 { 1 } else if x < 0.0 { -1 } else { 0 }
}

// An arrow just ahead of the leader shows which way they've been told to run.
fn draw_pointer(edit frame: Frame, game: Recess) {
  heading: Vector = game.catchers.heading
  (across, down) = (sign(heading.x), sign(heading.y))
  leader = game.end_body(game.catchers.lead).tile()
  (column, row) = (column_of(leader) + across, row_of(leader) + down)
  if heading != body.still and 0 <= column < yard.columns and 0 <= row < yard.rows {
    put(edit frame, yard.tile_at(column, row), pointer_glyph(across, down), on_ground(white))
  }
}

expect strain_color(0) != yellow and strain_color(300) == yellow and strain_color(999) == red
