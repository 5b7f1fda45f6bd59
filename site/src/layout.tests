test "a window of any shape shows the pig and the shelf, and stretches nothing" {
  for aspect in [F32(0.4), 0.5, 0.94, 0.95, 1.6, 3] {
    layout = Layout.new(aspect)
    expect (layout.view.size.x / layout.view.size.y).is_near(aspect, 0.001)
    for at in [vec2(-120, 20), vec2(120, -250), layout.shelf() + vec2(148, -50)] {
      uv = layout.to_window(at)
      expect 0 < uv.x < 1 and 0 < uv.y < 1
      expect (layout.from_window(uv) - at).length() < 0.01
    }
  }
}
