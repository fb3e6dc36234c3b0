// The row that's selected in each section of the listing.
import ./listing { Listing, Section }

pub type Selection { rows: List<Size> }

pub fn Selection.new() -> Selection { Selection { rows: List.filled(Section.all.size, Size(0)) } }

pub fn Selection.row(self, section: Section) -> Size { @rows[Int(section)] }

pub fn Selection.select(edit self, section: Section, row: Size) { @rows[Int(section)] = row }

// Selects the row that an edit added, if it added one. That's always the last of its section.
pub fn Selection.select_added(edit self, before: Listing, after: Listing) {
  for section in Section.all {
    size = after.size_of(section)
    if size > before.size_of(section) { @select(section, size - 1) }
  }
}
