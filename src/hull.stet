// The ship's constants, in the form that the inner loops use.
import ./rows { Row, any_lane, lanes, moved, zeros }
import ./ship { Ship }

// A table of this size fits in two registers, and one shuffle reads it for every lane.
const table_size = 32

pub data Hull {
  stiffness: F32,  // the natural frequency squared
  linear_damping: F32,
  quadratic_damping: F32,
  end: F32,
  pieces: PieceTable,
  later_pieces: List<Piece>,  // any that don't fit in the table
  grid: Grid?,
  // the greatest size of slope up to the end of each of `pieces`' cells
  steepest: [F32; table_size],
  places: List<Place>,
}

// A segment of the righting curve, which gives the angular acceleration in place of the lever.
pub data Piece { start: F32, intercept: F32, slope: F32 }

// Where a piece of cargo is stowed.
pub data Place { height: F32, offset: F32 }

// Tilts are divided into equal cells. A lookup starts at the first piece of the tilt's cell, and
// moves on once for each piece that starts inside the cell and below the tilt.
pub data PieceTable {
  cells_a_radian: F32,
  most_starts: Int,  // in any one cell
  first_pieces: [u32; table_size],
  ends: [F32; table_size],  // NaN for the last piece, so that no tilt is past it
  intercepts: [F32; table_size],
  slopes: [F32; table_size],
}

pub fn Hull.new(ship: Ship) -> Hull {
  claim identical(result.end, F32(ship.curve.end().to_radians()))

  stiffness = ship.frequency() * ship.frequency()
  scale = stiffness / ship.curve.metacentric_height()
  pieces = ship.curve.segments().map(segment => Piece {
    start: F32(segment.start),
    intercept: F32(scale * segment.intercept),
    slope: F32(scale * segment.slope),
  })

  table = PieceTable.new(pieces.first_items(table_size))
  Hull {
    stiffness: F32(stiffness),
    linear_damping: F32(2.0 * ship.linear_damping * ship.frequency()),
    quadratic_damping: F32(ship.quadratic_damping),
    end: F32(ship.curve.end().to_radians()),
    pieces: table,
    later_pieces: copy pieces[min(table_size, pieces.size)..],
    grid: Grid.of(pieces),
    steepest: table.steepest_by_cell(pieces),
    places: ship.cargo.map(cargo => Place { height: F32(cargo.height), offset: F32(cargo.offset) }),
  }
}

fn PieceTable.new(pieces: [Piece]) -> PieceTable {
  require 1 <= pieces.size <= table_size

  last_start = pieces[pieces.size - 1].start
  var table = PieceTable {
    cells_a_radian: if pieces.size == 1 { 0.0 } else { (F32(table_size) - 0.5) / last_start },
    most_starts: 0,
    first_pieces: [0; table_size],
    ends: [F32.nan(); table_size],
    intercepts: [0.0; table_size],
    slopes: [0.0; table_size],
  }

  for i, piece in pieces {
    table.intercepts[i] = piece.intercept
    table.slopes[i] = piece.slope
    if i > 0 { table.ends[i - 1] = piece.start }
  }

  start_cells = pieces[1..].map(piece => table.cell(piece.start))
  for cell in 0..table_size {
    table.first_pieces[cell] = u32(start_cells.count(start => start < cell))
    table.most_starts = max(table.most_starts, start_cells.count(start => start == cell))
  }

  table
}

inline fn PieceTable.cell(self, size: F32) -> Int {
  (size * @cells_a_radian).to_int_clamped(0, table_size - 1)
}

fn PieceTable.steepest_by_cell(self, pieces: [Piece]) -> [F32; table_size] {
  var steepest = [F32(0); table_size]
  for piece in pieces {
    for edit most in steepest[@cell(piece.start)..] { most = max(most, piece.slope.abs()) }
  }

  steepest
}

// No piece from upright to a tilt of this size has a slope that's any steeper.
pub inline fn Hull.steepest_within(self, size: F32) -> F32 { @steepest[@pieces.cell(size)] }

// Returns the intercept and the slope of the piece that each tilt is on.
inline fn Hull.pieces_at(self, tilt: Row) -> (Row, Row) {
  (first_pieces, ends) = (@pieces.first_pieces, @pieces.ends)
  (intercepts, slopes) = (@pieces.intercepts, @pieces.slopes)
  var size = zeros, index = [u32(0); lanes], intercept = zeros, slope = zeros
  for k in 0..lanes {
    size[k] = tilt[k].abs()
    index[k] = first_pieces[@pieces.cell(size[k])]
  }

  // No index passes the last piece's. The masks only tell the compiler so.
  for _ in 0..@pieces.most_starts {
    for k in 0..lanes {
      index[k] = if size[k] >= ends[index[k] & (table_size - 1)] { index[k] +% 1 } else { index[k] }
    }
  }

  for k in 0..lanes {
    intercept[k] = intercepts[index[k] & (table_size - 1)]
    slope[k] = slopes[index[k] & (table_size - 1)]
  }

  for piece in @later_pieces {
    if not any_lane(k => size[k] >= piece.start) { break }
    for k in 0..lanes {
      intercept[k] = if size[k] >= piece.start { piece.intercept } else { intercept[k] }
      slope[k] = if size[k] >= piece.start { piece.slope } else { slope[k] }
    }
  }

  (intercept, slope)
}

// The still-water righting acceleration.
pub inline fn Hull.righting(self, tilt: Row) -> Row {
  (intercept, slope) = @pieces_at(tilt)
  var found = zeros
  for k in 0..lanes {
    size = slope[k].mul_add(tilt[k].abs(), intercept[k])
    found[k] = if tilt[k] < 0.0 { -size } else { size }
  }

  found
}

// The straight line that the righting acceleration follows at each lane's tilt, to that side.
pub data Tangent { intercept: Row, slope: Row }

pub inline fn Hull.tangent_at(self, tilt: Row) -> Tangent {
  (intercept, slope) = @pieces_at(tilt)
  Tangent.on_side_of(tilt, intercept, slope)
}

inline fn Tangent.on_side_of(tilt: Row, to_starboard: Row, slope: Row) -> Tangent {
  var intercept = zeros
  for k in 0..lanes {
    intercept[k] = if tilt[k] < 0.0 { -to_starboard[k] } else { to_starboard[k] }
  }

  Tangent { intercept, slope }
}

// Most curves are entered at multiples of some angle. Then each cell of that width has one piece,
// and a lookup is quicker. Within a rounding of a corner it may give the neighbouring piece.
pub data Grid { cells_a_radian: F32, intercepts: [F32; table_size], slopes: [F32; table_size] }

fn Grid.of(pieces: [Piece]) -> Grid? {
  require pieces.size > 0

  last_start = pieces[pieces.size - 1].start
  scales = List.filled_by(table_size - 1, i => if pieces.size == 1 {
    1.0
  } else {
    F32(i + 1) / last_start
  })

  scale = try scales.first_where(scale => pieces.all(piece => is_whole(piece.start * scale)))
  var grid = Grid {
    cells_a_radian: scale,
    intercepts: [0.0; table_size],
    slopes: [0.0; table_size],
  }

  for cell in 0..table_size {
    piece = pieces.last_where(piece => piece.start * scale < F32(cell) + 0.5) else pieces[0]
    (grid.intercepts[cell], grid.slopes[cell]) = (piece.intercept, piece.slope)
  }

  grid
}

fn is_whole(number: F32) -> Bool { number.is_near(number.round(), 1e-6 * number) }

pub inline fn Grid.tangent_at(self, tilt: Row) -> Tangent {
  (intercepts, slopes) = (@intercepts, @slopes)
  var intercept = zeros, slope = zeros
  for k in 0..lanes {
    cell = (tilt[k].abs() * @cells_a_radian).to_int_clamped(0, table_size - 1)
    (intercept[k], slope[k]) = (intercepts[cell], slopes[cell])
  }

  Tangent.on_side_of(tilt, intercept, slope)
}

pub inline fn Tangent.at(self, tilt: Row) -> Row { moved(@intercept, @slope, tilt) }

// How much more the damping slows her for each bit more of this rate.
pub inline fn Hull.damping_slope(self, rate: F32) -> F32 {
  (2.0 * @quadratic_damping).mul_add(rate.abs(), @linear_damping)
}

// What the waves do to the ship at one moment, as in ship.stet's equation.
pub data Water { slope: Row = zeros, weakening: Row = zeros }

pub inline fn Hull.acceleration(self, water: Water, righting: Row, rate: Row) -> Row {
  var total = zeros
  for k in 0..lanes {
    undamped = (water.weakening[k] - 1.0).mul_add(righting[k], @stiffness * water.slope[k])
    damping = @quadratic_damping.mul_add(rate[k].abs(), @linear_damping)
    total[k] = (-damping).mul_add(rate[k], undamped)
  }

  total
}

// The size of the sideways force on each tonne. `downhill` is gravity's part of it, and `swing` is
// the square of the rate of roll.
pub inline fn Place.load(self, downhill: F32, acceleration: F32, swing: F32) -> F32 {
  @offset.mul_add(swing, (-@height).mul_add(acceleration, downhill)).abs()
}
