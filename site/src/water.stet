// The water, as seen from the city. It's worked out at nodes that are a few cells apart.
//
// Each node has a spin (its vorticity), which the water carries along with it. From the spins comes
// a stream function, a kind of hill whose contours are the paths that the water takes. It's zero at
// every wall, so the water goes around the towers.
import ./grid { Cell }
import ./terrain { Terrain }
import ./vector { Vector }

pub const spacing = 5
const row_size = grid.width.ceil_div(spacing)
const node_count = row_size * row_size

// The solver starts from its last answer, so it needs only a few sweeps.
const sweeps = 14
const over_relaxation = 1.86

// These are shares for each second. One is how fast all motion fades, and the other is how hard the
// glass and the buildings drag on the water beside them.
const fading = 0.22
const wall_drag = 14.0

// No shaking, however wild, spins the water faster than this many radians a second.
const fastest_spin = 90.0

// Rough handling also churns the water in ways that a flat grid can't hold. That scatters the
// flakes, and makes water well up out of the streets, as far as this row.
const top_of_upwelling = 40.0
const fastest_upwelling = 190.0
const churn_seconds = 1.4

type Node = i32 where row_size <= it < node_count - row_size
type Field = List<F64> where it.size == node_count

pub type Water {
  wet_nodes: List<Node>,
  // A wet node is listed here once for each wall that it's next to.
  shore_nodes: List<Node>,
  spin: Field = List.filled(node_count, 0.0),
  earlier_spin: Field = List.filled(node_count, 0.0),
  stream: Field = List.filled(node_count, 0.0),
  flow_x: Field = List.filled(node_count, 0.0),
  flow_y: Field = List.filled(node_count, 0.0),
  // This goes from 0 for calm water to 1.
  pub readonly churn: F64 = 0.0,
}

pub fn Water.new(terrain: Terrain) -> Water {
  var wet_nodes = List<Node>(), shore_nodes = List<Node>()
  for node in row_size..node_count - row_size {
    if not is_wet(node, terrain) { continue }
    wet_nodes.push(Node(node))
    for neighbor in [node - 1, node + 1, node - row_size, node + row_size] {
      if not is_wet(neighbor, terrain) { shore_nodes.push(Node(node)) }
    }
  }

  // Solving in the order of a checkerboard is quicker, and favors no direction.
  wet_nodes.sort_by(node => node % 2)
  Water { wet_nodes, shore_nodes }
}

// The water's velocity, in cells a second.
pub fn Water.current_at(self, place: Vector) -> Vector {
  depth = max(place.y - top_of_upwelling, 0.0) / (F64(grid.ground_row) - top_of_upwelling)
  Vector {
    x: sample(@flow_x, place.x, place.y),
    y: sample(@flow_y, place.x, place.y) - fastest_upwelling * @churn * @churn * depth,
  }
}

pub fn Water.stream_at(self, place: Vector) -> F64 { sample(@stream, place.x, place.y) }

// Nothing that's left of the flow could move a flake or be seen.
pub fn Water.is_calm(self) -> Bool { @churn < 0.01 and @stream.all(height => height.abs() < 0.5) }

// The glass has begun to turn faster, by this many radians a second. The water is left behind, so
// from the city it seems to turn the other way, until the walls have dragged it up to speed.
pub fn Water.twist(edit self, change: F64) {
  for node in @wet_nodes { @spin[node] -= 2.0 * change }
}

// Kicks the water at `place`, and less and less out to `radius`. That makes a jet between two
// eddies.
pub fn Water.push(edit self, place: Vector, radius: F64, kick: Vector) {
  for node in @wet_nodes {
    (x, y) = ((x_of(node) - place.x) / radius, (y_of(node) - place.y) / radius)
    nearness = 1.0 - x * x - y * y
    if nearness > 0.0 {
      @spin[node] += 4.0 * nearness * (kick.x * y - kick.y * x) / radius
    }
  }
}

pub fn Water.churn_up(edit self, amount: F64) { @churn = min(@churn + amount, 1.0) }

pub fn Water.advance(edit self, seconds: F64) {
  @churn *= 1.0 - seconds / churn_seconds
  @carry_spin(seconds)
  @rub_on_walls(seconds)
  @solve_stream()
  @follow_stream()
}

// Each node takes the spin from where its water was a moment ago.
fn Water.carry_spin(edit self, seconds: F64) {
  swap(edit @spin, edit @earlier_spin)
  kept = 1.0 - fading * seconds
  for node in @wet_nodes {
    x = x_of(node) - @flow_x[node] * seconds
    y = y_of(node) - @flow_y[node] * seconds
    @spin[node] = (kept * sample(@earlier_spin, x, y)).clamp(-fastest_spin, fastest_spin)
  }
}

// Water that slips along a wall is set rolling. When that roll is carried off a corner, it becomes
// the eddy behind a tower.
fn Water.rub_on_walls(edit self, seconds: F64) {
  for node in @shore_nodes { @spin[node] -= wall_drag * seconds * @stream[node] }
}

fn Water.solve_stream(edit self) {
  for _ in 0..sweeps {
    for node in @wet_nodes {
      around =
        @stream[node - 1] + @stream[node + 1] + @stream[node - row_size] + @stream[node + row_size]
      @stream[node] += over_relaxation * ((around + @spin[node]) / 4.0 - @stream[node])
    }
  }
}

fn Water.follow_stream(edit self) {
  scale = F64(spacing) / 2.0
  for node in @wet_nodes {
    @flow_x[node] = (@stream[node + row_size] - @stream[node - row_size]) * scale
    @flow_y[node] = (@stream[node - 1] - @stream[node + 1]) * scale
  }
}

// This looks to each side too, so that a thin spire can't slip between two nodes.
fn is_wet(node: Int, terrain: Terrain) -> Bool {
  (column, row) = (node % row_size * spacing, node / row_size * spacing)
  [-2, -1, 0, 1, 2].all(step => terrain.is_water(Cell {
    column: (column + step).clamp(0, grid.width - 1),
    row,
  }))
}

fn x_of(node: Node) -> F64 { F64(node % row_size * spacing) }
fn y_of(node: Node) -> F64 { F64(node / row_size * spacing) }

// Blends the values of the four nodes around a place.
fn sample(values: Field, x: F64, y: F64) -> F64 {
  across = (x / F64(spacing)).clamp(0.0, F64(row_size - 1))
  down = (y / F64(spacing)).clamp(0.0, F64(row_size - 1))
  (column, row) = (across.to_int_clamped(0, row_size - 2), down.to_int_clamped(0, row_size - 2))
  node = row * row_size + column
  upper = blend(values[node], values[node + 1], across - F64(column))
  lower = blend(values[node + row_size], values[node + row_size + 1], across - F64(column))
  blend(upper, lower, down - F64(row))
}

fn blend(from: F64, to: F64, share: F64) -> F64 { from + (to - from) * share }
