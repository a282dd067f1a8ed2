// Where the stage is in the window. The stage is the picture's frame and the buttons below it.
import browser

pub const stage_id = "stage"

pub fn scroll_to_stage() { Window.scroll_into_view(stage_id) }

// A scroll may leave a fraction of a pixel outside.
pub fn is_frame_in_window() -> Bool {
  frame = frame_box() else return false
  frame.top > -1 and frame.bottom < F64(window.inner_height) + 1
}

// Whether a row of the frame is out of a short window. Its top is 0, and its bottom is 1.
pub fn is_scrolled_away(share: F64) -> Bool {
  frame = frame_box() else return false
  not (0 <= frame.top + share * frame.height <= F64(window.inner_height))
}

// The buttons hang below the stage's element, so its box is just the frame's.
fn frame_box() -> DOMRect? {
  document.get_element_by_id(stage_id)?.get_bounding_client_rect()
}
