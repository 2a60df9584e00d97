// Which cabinets are parked, and so where each one's home is. A tick parks a cabinet by leaving it
// away from its home, and it keeps that home however the drawing is corrected.
//
// Most parked cabinets can be told by where they stand. But a correction may land on the home,
// which doesn't put the cabinet back. So `parked_at_home` lists those that were on their homes, and
// parked, when the ticks were last cleared. A later tick overrules the list and doesn't change it,
// so that it's right again after an untick.
part of job

fn Job.is_parked(self, index: Size) -> Bool {
  cabinet = @room.cabinets.get(index) else return false
  cabinet.pose != cabinet.home
    or (@parked_at_home.has(index) and not @done.any(step => step.cabinet == index))
}

// A drawing moves cabinets and leaves their homes behind. This brings along the home of each that
// isn't parked.
fn Job.with_homes(self, drawing: Room) -> Room {
  cabinets = List.filled_by(drawing.cabinets.size, index => {
    drawn = drawing.cabinets[index]
    if @room.cabinets.get(index) is some(was) and drawn.pose != was.pose {
      Cabinet { ..drawn, home: if @is_parked(index) { was.home } else { drawn.pose } }
    } else {
      drawn
    }
  })

  Room { ..drawing, cabinets }
}

type Edit = clears_ticks | keeps_ticks | removes(Size) | chooses_next

// What `parked_at_home` becomes when an edit leads to this room.
fn Job.parked_at_home_after(self, kind: Edit, room: Room) -> List<Size> {
  match kind {
    :clears_ticks => {
      var found = List<Size>()
      for index, cabinet in room.cabinets {
        if @is_parked(index) and cabinet.pose == @room.cabinets[index].home { found.push(index) }
      }

      found
    }
    // One with a new home has been kept where it stands.
    :keeps_ticks =>
      @parked_at_home.filter(it => room.cabinets.get(it)?.home == @room.cabinets.get(it)?.home)
    :removes(gone) => @parked_at_home.filter(it => it != gone).map(it => renumbered(it, gone))
    // Any that's at home now counts as back.
    :chooses_next => @parked_at_home.filter(it => room.strays().has(it))
  }
}
