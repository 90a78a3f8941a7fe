// The keys go to whatever has the focus.

pub const floor_id = "floor"

pub fn give_to_floor() { Window.focus(floor_id) }
