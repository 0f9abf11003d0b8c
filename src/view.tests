// The view's tests are in screen_tests/. This gives them the one private thing that they need.
pub fn color_of(mood: Mood) -> tui.Color? { style_of(mood).color }
