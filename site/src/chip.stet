import ./cabinet_view { Role }
import ./session
import ./wording

pub fn part_of(index: Size) -> Role {
  if session.current.room.wanted == index { return :wanted }
  if session.listing.shifted.has(index) { :shifted } else { :idle }
}

// A cabinet's letter, in the colour that it has on the floor.
pub view Chip(index: Size) {
  <span class="tag-chip" data-part={part_of(index)}>{wording.tag(index)}</span>
}
