// The side panel that lists every cabinet, and says how much a helper can move.
import fields
import extra/data_table
import ./cabinet { Crew }
import ./chip { Chip }
import ./edits
import ./session

data Entry { index: Size, name: Text, weight: Int, helpers: Int, has_wheels: Bool, is_pinned: Bool }
Entry is fields.Fields

fn entries() -> List<Entry> {
  job = session.current
  List.filled_by(job.room.cabinets.size, index => {
    it = job.room.cabinets[index]
    helpers = job.crew.needed_for(it)
    Entry {
      index,
      name: it.name,
      weight: it.weight,
      helpers,
      has_wheels: it.has_wheels,
      is_pinned: it.is_pinned,
    }
  })
}

pub view Inventory() {
  live columns = [
    data_table.column("name", "Cabinet"),
    data_table.column("weight", "kg", width: 52, numeric: true),
    data_table.column("helpers", "Helpers", width: 76, numeric: true),
    data_table.column("has_wheels", "Wheels", sortable: false, width: 60),
    data_table.column("is_pinned", "Pin", sortable: false, width: 48),
  ]
  live table = data_table.table(entries(), entry => "{entry.index}", @columns, is_paged: false)

  <Strength/>
  <data_table.Table
    table={@table}
    label="Cabinets"
    empty="No cabinets are drawn yet."
    cards={false}
    class="inventory"
  >
    view cell(entry, field) {
      match field {
        "name" => <span class="named"><Chip index={entry.index}/>{entry.name}</span>
        "has_wheels" => <input
          type="checkbox"
          aria-label="{entry.name} has working wheels"
          checked={entry.has_wheels}
          on.change={edits.set_wheels(entry.index, checked)}
        />
        "is_pinned" => <input
          type="checkbox"
          aria-label="{entry.name} is pinned"
          checked={entry.is_pinned}
          on.change={edits.set_pinned(entry.index, checked)}
        />
        else => "{@table.cell_text(entry, field)}"
      }
    }
  </data_table.Table>
}

view Strength() {
  live crew = session.current.crew

  <div class="fields">
    <label>
      "Each helper rolls (kg)"
      <input
        type="number"
        min="1"
        value={@crew.rolls}
        on.change={session.set_crew(Crew { ..@crew, rolls: value })}
      />
    </label>
    <label>
      "Or drags, with no wheels"
      <input
        type="number"
        min="1"
        value={@crew.drags}
        on.change={session.set_crew(Crew { ..@crew, drags: value })}
      />
    </label>
  </div>
  <small class="muted">"These start as guesses. Set them for your floor and your people."</small>
}
