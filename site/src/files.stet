// Saving a job as a file, to pass it to another device or another volunteer, and opening one.
import browser
import json
import widgets/dialog
import widgets/toasts
import ./editor
import ./examples { Example }
import ./job { Job }
import ./session

// The biggest room is far smaller than this, so a larger file is a mistake.
const most_bytes = 2_000_000

pub fn save() {
  Files.download(File([json.encode(session.current)], "storeroom.json"))
}

// A file has its own helpers, but an example takes those who are there.
pub fn open_example(example: Example) {
  var fresh = Job(example.room())
  fresh.set_crew(session.current.crew)
  start_on(fresh)
}

// Only one room is saved, and Undo doesn't outlast the page, so any work is asked about first.
action start_on(fresh: Job) {
  restart if running

  has_work = not Example.all.any(example => example.room() == session.current.room)
  if has_work
      and not await dialog.confirm(
        "Replace the room that's open?",
        detail: "Undo brings it back only until this page is closed or reloaded. To keep it, save it as a file first.",
        accept: "Replace it",
        decline: "Keep this room",
        is_destructive: true,
      ) {
    return
  }

  session.open(fresh)
  editor.pick(none)
  editor.show(if fresh.room.cabinets.is_empty() { :draw } else { :plan })
}

pub action open(file: File) {
  restart if running

  text = if Files.size(file) <= most_bytes { await Files.read_text(file) } else { none }
  var found = json.try_decode<Job>(text else "") else return toasts.show(
    "“{Files.name(file)}” isn't a storeroom that this page saved.",
    kind: :error,
  )

  // A plan that finishes the job keeps its steps, since someone may be following it on paper. It's
  // checked like any other. A lesser one is kept only if the search does no better.
  is_whole = found.room.clashes().is_empty() and found.plan().end().strays().is_empty()
  if found.outlook == :stuck or not is_whole { found.outlook = :unsearched }
  start_on(found)
}
