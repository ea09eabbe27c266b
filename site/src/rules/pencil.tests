import ./draft { Direction, Stroke }

// A figure is written, "<" erases, "!" starts over, and d, p and r move to a box.
pub fn strokes(keys: Str, direction: Direction = :from_left) -> List<Stroke> {
  keys.bytes.map(key => match key {
    '<' => Stroke.erase
    '!' => :start_over
    'd' => :move_to(:digit)
    'p' => :move_to(:product)
    'r' => :move_to(:remainder)
    else => :write(Int(key - '0'), direction)
  })
}
