// How cabinets, lengths and steps are put into words.
import ./room { Room }

// The letters on a cabinet, which tell apart two of the same name: A to Z, and then AA onward.
pub fn tag(index: Size) -> Text {
  letter = "{Char(u8('A' + index % 26))}"
  if index < 26 { letter } else { tag(index / 26 - 1) + letter }
}

pub fn title(room: Room, index: Size) -> Text { "{room.cabinets[index].name} ({tag(index)})" }

// Breaks a name into at most two lines of up to `width` characters, and cuts off what's left over.
pub fn wrapped(name: Str, width: Size) -> List<Text> {
  var lines = List<Text>()
  for word in name.words() {
    if lines.last() is some(line)
        and (lines.size == 2 or line.char_count() + word.char_count() < width) {
      lines[lines.size - 1].add(" {word}")
    } else {
      lines.push(word)
    }
  }

  lines.map(line => shortened(line, width))
}

fn shortened(line: Str, width: Size) -> Text {
  if line.char_count() <= width { return line }
  var kept = ""
  for char in line.chars {
    if kept.char_count() + 1 < width { kept.push_char(char) }
  }

  kept + "…"
}
