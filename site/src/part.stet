// A building is a pile of parts, such as a block of floors, a cornice or a dome. The same outline
// is used to paint a part and to keep the snow out of it.
import ./grid { Cell }

pub type Outline = block | taper | gable | spire | eaves | dome | onion | ball
pub type Material = masonry | stone | tile | copper | gold | needles
pub type Facade = blank | windows | ribbons | arches | clock

// A part takes up the rows from `top` to just before `top + height`.
pub data Part {
  outline: Outline,
  column: Int,
  top: Int,
  half_width: Int,
  height: Int,
  material: Material = :masonry,
  facade: Facade = :blank,
  // This chooses among the theme's colors for masonry.
  tint: Int = 0,
}

// How wide the outline is, as a share of its widest, at a depth from 0 (its top) to 1 (its foot).
// There are no sines or powers here, so that every browser works out the very same shape.
fn Outline.spread(self, depth: F64) -> F64 {
  match self {
    :block => 1.0
    :taper => 0.45 + 0.55 * depth
    :gable => depth
    :spire => depth * (0.45 + 0.55 * depth)
    :eaves => 0.55 + 0.45 * depth * depth
    :dome => (depth * (2.0 - depth)).sqrt()
    :ball => 2.0 * (depth * (1.0 - depth)).sqrt()
    :onion => depth * depth * (5.33 - 4.74 * depth)
  }
}

pub fn Part.half_width_at(self, depth: F64) -> F64 { F64(@half_width) * @outline.spread(depth) }

pub fn Part.covers(self, cell: Cell) -> Bool {
  across = (cell.column - @column).abs()
  down = cell.row - @top
  0 <= down < @height
    and across <= @half_width
    and F64(across) <= @half_width_at((F64(down) + 0.5) / F64(@height))
}

pub fn Part.is_rounded(self) -> Bool { @outline is :dome | :onion | :ball }
