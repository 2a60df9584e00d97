// Which side panel is open.

pub table Pane | label: Str {
  plan         | "Plan"
  cabinets     | "Cabinets"
}

pub var pane = Pane.plan

pub fn show(pane: Pane) { @pane = pane }
