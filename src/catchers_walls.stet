// Whose hands are joined, and the walls that the chain makes for runners.
part of catchers

const smallest_ring = 4

// Two children whose hands are joined.
pub data Hold { from: Child, to: Child, strain: Size }

// Neighbors hold hands unless their grip has broken. The two ends of a whole chain of four or more
// take each other's free hand when they can reach it, which closes a ring.
spec fn Catchers.is_holding(self, hold: Hold, bodies: [Body], layout: Layout) -> Bool {
  order = @chain.order
  is_grip = any grip in 0..order.size - 1 {
    @chain.gap != grip
      and hold.from == order[grip]
      and hold.to == order[grip + 1]
      and hold.strain == @chain.strains[grip]
  }

  closes_ring = @chain.gap is none
    and order.size >= 4
    and hold == Hold { from: order[order.size - 1], to: order[0], strain: 0 }
    and distance(bodies[hold.to].position, bodies[hold.from].position) <= 2.0 * reach
    and layout.is_clear(bodies[hold.from].position, bodies[hold.to].position)

  is_grip or closes_ring
}

// Returns every pair of joined hands.
pub fn Catchers.holds(self, bodies: [Body], layout: Layout) -> List<Hold> {
  claim every hold: Hold { result.has(hold) == @is_holding(hold, bodies, layout) }

  var holds = List<Hold>()
  for grip, strain in @chain.strains {
    if @chain.gap == grip { continue }
    holds.push(Hold { from: @chain.order[grip], to: @chain.order[grip + 1], strain })
  }

  // This step keeps the search short.
  prove every grip, strain in @chain.strains {
    @chain.gap == grip
      or holds.has(Hold { from: @chain.order[grip], to: @chain.order[grip + 1], strain })
  }

  (front, back) = (@chain.child_from(:front), @chain.child_from(:back))
  can_reach = distance(bodies[front].position, bodies[back].position) <= 2.0 * reach
    and layout.is_clear(bodies[back].position, bodies[front].position)
  if can_reach and @chain.is_whole() and @chain.order.size >= smallest_ring {
    holds.push(Hold { from: back, to: front, strain: 0 })
  }

  holds
}

// Returns the tiles under the arms, including the two that the children stand on.
pub fn Hold.tiles(self, bodies: [Body], layout: Layout) -> List<Tile> {
  claim yard.is_straight_wall(result, bodies[@from].tile(), bodies[@to].tile())
  claim every tile in result { not layout.is_solid(tile) }

  layout.wall_between(bodies[@from].tile(), bodies[@to].tile())
    else panic("nobody holds hands through a fixture")
}

// Returns the tiles that the arms were on, are on or have passed over. They can skip a tile in one
// move, if they slant or are whipped.
pub fn Hold.tiles_swept(self, before: [Body], after: [Body], layout: Layout) -> List<Tile> {
  var outline = @tiles(before, layout)

  // The two ends let go of each other if a fixture comes between them.
  if layout.wall_between(after[@from].tile(), after[@to].tile()) is some(wall) { outline += wall }
  for child in [@from, @to] {
    outline += yard.tiles_between(before[child].tile(), after[child].tile())
  }

  yard.filled_in(outline)
}

// Returns the tiles that runners can't enter, which are those with a fixture, a catcher or arms.
pub fn Catchers.walls(self, bodies: [Body], layout: Layout) -> TileSet {
  claim every tile: Tile {
    result[tile]
      == (layout.is_solid(tile)
        or (any child in @chain.order { bodies[child].tile() == tile })
        or any hold in @holds(bodies, layout) { hold.tiles(bodies, layout).has(tile) })
  }

  // The invariants show the walls growing from the fixtures, by the children and then their arms.
  var walls = layout.solid_tiles()
  for at, child in @chain.order {
    invariant every tile: Tile {
      walls[tile]
        == (layout.is_solid(tile) or any each in @chain.order[..at] { bodies[each].tile() == tile })
    }

    walls[bodies[child].tile()] = true
  }

  spec stood_on = walls
  holds = @holds(bodies, layout)
  for at, hold in holds {
    invariant every tile: Tile {
      walls[tile]
        == (stood_on[tile] or any each in holds[..at] { each.tiles(bodies, layout).has(tile) })
    }

    yard.add_tiles(edit walls, hold.tiles(bodies, layout))
  }

  walls
}
