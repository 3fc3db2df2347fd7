// The fixtures that stand in each day's yard, and what they get in the way of.
import ./yard { Tile, TileSet, column_of, row_of }

pub type Kind = shed | railing | bed

// A block of tiles. Its columns and rows include both ends.
pub data Fixture { kind: Kind, left: Size, right: Size, top: Size, bottom: Size }

pub type Layout = blacktop | shed | bike_racks | ball_court | garden

table fixtures_in(layout: Layout) -> [Fixture] {
  :blacktop   => []
  :shed       => shed
  :bike_racks => bike_racks
  :ball_court => ball_court
  :garden     => garden
}

const shed: List<Fixture> = [Fixture { kind: :shed, left: 18, right: 22, top: 8, bottom: 11 }]

const bike_racks: List<Fixture> = [
  Fixture { kind: :railing, left: 13, right: 13, top: 0, bottom: 7 },
  Fixture { kind: :railing, left: 26, right: 26, top: 12, bottom: 19 },
]

const ball_court: List<Fixture> = [
  Fixture { kind: :railing, left: 26, right: 26, top: 0, bottom: 2 },
  Fixture { kind: :railing, left: 26, right: 26, top: 7, bottom: 12 },
  Fixture { kind: :railing, left: 26, right: 26, top: 17, bottom: 19 },
]

const garden: List<Fixture> = [
  Fixture { kind: :railing, left: 24, right: 32, top: 5, bottom: 5 },
  Fixture { kind: :railing, left: 24, right: 32, top: 14, bottom: 14 },
  Fixture { kind: :railing, left: 32, right: 32, top: 6, bottom: 13 },
  Fixture { kind: :bed, left: 11, right: 14, top: 4, bottom: 6 },
  Fixture { kind: :bed, left: 11, right: 14, top: 13, bottom: 15 },
]

fn Fixture.covers(self, tile: Tile) -> Bool {
  @left <= column_of(tile) <= @right and @top <= row_of(tile) <= @bottom
}

pub fn Layout.kind_at(self, tile: Tile) -> Kind? {
  fixtures_in(self).first_where(fixture => fixture.covers(tile))?.kind
}

pub fn Layout.is_solid(self, tile: Tile) -> Bool { @kind_at(tile) is not none }

pub fn Layout.solid_tiles(self) -> TileSet {
  claim every tile: Tile { result[tile] == @is_solid(tile) }

  var tiles = yard.no_tiles()
  for tile in 0..yard.tile_count { tiles[tile] = @is_solid(tile) }
  tiles
}
