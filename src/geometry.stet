// Sizes and positions, in pixels. x grows to the right, and y grows downward.

// Anything smaller leaves too little to align once the filters have trimmed its edges.
pub const min_side = 64
pub const max_side = 65_535

pub type Side = Int where min_side <= it <= max_side

// One of the camera's pixels. (0, 0) is the first of a frame.
pub data Pixel { x: Int, y: Int }

// A frame didn't have width times height pixels.
pub data WrongSize { expected: Int, given: Int }

// How far the sample has moved across the camera. What was at (0, 0) is now at (x, y).
pub data Shift { x: Int = 0, y: Int = 0 }

// Returns the larger of the distances along x and along y.
pub fn Shift.distance_to(self, other: Shift) -> Int {
  max((@x - other.x).abs(), (@y - other.y).abs())
}

// A shift that needn't be whole.
pub data Offset { x: F64 = 0.0, y: F64 = 0.0 }

pub fn Offset.of(shift: Shift) -> Offset { Offset { x: F64(shift.x), y: F64(shift.y) } }

pub fn Offset.plus(self, other: Offset) -> Offset { Offset { x: @x + other.x, y: @y + other.y } }

pub fn Offset.minus(self, other: Offset) -> Offset { Offset { x: @x - other.x, y: @y - other.y } }

pub fn Offset.times(self, factor: F64) -> Offset { Offset { x: factor * @x, y: factor * @y } }

// Turns camera pixels into cells that are `cell` pixels each way, as a band's are.
pub fn Offset.in_cells(self, cell: Int) -> Offset { @times(1.0 / F64(cell)) }

// Turns such cells back into camera pixels.
pub fn Offset.in_pixels(self, cell: Int) -> Offset { @times(F64(cell)) }

// Returns the larger of its lengths along x and along y.
pub fn Offset.longest_side(self) -> F64 { max(@x.abs(), @y.abs()) }

pub fn Offset.rounded(self) -> Shift { Shift { x: nearest(@x), y: nearest(@y) } }

fn nearest(x: F64) -> Int {
  x.round().to_int() else panic("an offset is smaller than a frame")
}
