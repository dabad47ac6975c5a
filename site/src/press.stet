// The press of a mouse or a finger that's under way. Whatever it sets off by moving the focus has
// to wait for its click, or the control would move or change while it's being pressed.

pub fn begin() { follow() }

// The page calls this for a click, once the control that was clicked has acted.
pub fn end() { follow.stop() }

pub fn wait_out() { await until not follow.running }

action follow() {
  restart if running

  // Not every press ends in a click. One that does has it before the next frame.
  await Window.wait_for(["pointerup", "mouseup", "dragend", "contextmenu", "blur"])
  _ = await Window.next_frame()
}
