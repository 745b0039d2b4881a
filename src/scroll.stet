// How far a list has scrolled. This module knows nothing about the screen.

// The list's top row and its selection, as they were when that last changed. Resizing the window
// leaves these alone, so the list comes back as she left it.
pub data Scroll { top: Size = 0, selected: Size = 0 }

pub type Height = Size where it > 0

// The first of `count` rows to show, with room for `height` of them.
pub fn Scroll.first_shown(self, count: Size, height: Height) -> Size {
  claim if @selected < count { result <= @selected < result + height }

  // No row is hidden above while there's room to spare below.
  claim result == 0 or result + height <= count

  min(@top.clamp(@selected - height + 1, @selected), max(count - height, 0))
}

// Brings the selected row into view.
pub fn Scroll.follow(edit self, selected: Size, count: Size, height: Height) {
  require selected < count
  claim @first_shown(count, height) <= selected < @first_shown(count, height) + height

  // The list moves only until that row is at its edge, so never for a row that's in view already.
  spec before = (old self).first_shown(count, height)
  claim if @first_shown(count, height) < before { @first_shown(count, height) == selected }
  claim if @first_shown(count, height) > before {
    @first_shown(count, height) + height - 1 == selected
  }

  if selected == @selected { return }
  self = Scroll { top: @first_shown(count, height), selected }
  @top = @first_shown(count, height)
}
