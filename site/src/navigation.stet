// What the volunteer is looking at. None of it is saved.

// The address whose copies are open in a dialog.
pub var opened: Text? = none

pub fn open_file(address: Str) { @opened = address }

pub fn close_file() { @opened = none }
