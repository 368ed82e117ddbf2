// What the volunteer is looking at. None of it is saved.

pub table Section | title: Str {
  compare         | "Side by side"
  doubts          | "Doubts"
  pages           | "Pages"
  errors          | "Error pages"
  result          | "Result"
}

pub var section = Section.compare

// The address whose copies are open in a dialog.
pub var opened: Text? = none

pub fn show(chosen: Section) { @section = chosen }

pub fn open_file(address: Str) { @opened = address }

pub fn close_file() { @opened = none }
