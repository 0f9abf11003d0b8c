fn dotted() -> Canvas {
  Canvas.new((_, _) => Tile { glyph: '.', ink: :white, paper: :blue })
}

fn corner(canvas: Canvas) -> List<Text> {
  var frame = tui.Frame.new((8, 2))
  canvas.put_on(edit frame)
  frame.text().lines().map(line => "{line}")
}

test "a sprite's blanks are transparent, and it's clipped at the edge" {
  sprite = Sprite { top: " ab ", top_ink: :red, bottom: "cdef", bottom_ink: :red }
  var canvas = dotted()
  canvas.stamp(Point { x: 1.0, y: 0.0 }, sprite)
  canvas.stamp(Point { x: -0.5, y: -0.5 }, sprite)
  expect corner(canvas) == ["ef...ab.", "....cdef"]
}

test "dots of one color join into a line" {
  var canvas = dotted()
  canvas.line(Point { x: -0.45, y: -0.45 }, Point { x: 0.55, y: -0.45 }, :red)
  expect corner(canvas) == ["⠉⠉⠉⠉....", "........"]
}

test "a positive angle turns clockwise on the screen" {
  east = Point { x: 3.0, y: 2.0 }
  expect east.turned(Point { x: 2.0, y: 2.0 }, 1.57).spot() == Spot { x: 2, y: 3 }
}
