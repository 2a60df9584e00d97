// Rooms to start from. The machines are real ones, but their sizes and weights are only rough.
import ./cabinet { Cabinet, Length, Pose, Spot }
import ./floor { Door, Floor, Ground, Kg, Patch }
import ./geometry { Cm, Rect }
import ./room { Room }

pub table Example | label: Str {
  society         | "The society's store"
  cellar          | "A narrow cellar"
  barn            | "A very full barn"
  empty           | "An empty room"
}

pub fn Example.room(self) -> Room {
  match self {
    :society => Room { ..society_store(), person: 40, margin: 5 }
    :cellar => Room { ..cellar(), margin: 5 }
    :barn => Room { ..barn(), margin: 5 }
    :empty => Room {
      floor: Floor { width: 600, depth: 400, door: Door { side: :west, start: 150, width: 100 } },
      person: 40,
      margin: 5,
    }
  }
}

fn machine(name: Str, width: Length, depth: Length, weight: Kg, x: Spot, y: Spot) -> Cabinet {
  Cabinet { name, width, depth, weight, pose: Pose { x, y }, home: Pose { x, y } }
}

fn no_wheels(it: Cabinet) -> Cabinet { Cabinet { ..it, has_wheels: false } }
fn pinned(it: Cabinet) -> Cabinet { Cabinet { ..it, is_pinned: true } }

fn sideways(it: Cabinet) -> Cabinet {
  pose = Pose { ..it.pose, is_turned: true }
  Cabinet { ..it, pose, home: pose }
}

fn patch(ground: Ground, left: Cm, top: Cm, right: Cm, bottom: Cm) -> Patch {
  Patch { rect: Rect { left, top, right, bottom }, ground }
}

fn society_store() -> Room {
  patches: List<Patch> = [patch(:wall, 280, 170, 320, 210), patch(:weak(250), 160, 360, 360, 480)]
  cabinets: List<Cabinet> = [
    sideways(machine("PDP-11/70", 120, 76, 450, 560, 60)),
    pinned(no_wheels(machine("Elliott 803", 170, 60, 320, 90, 30))),
    machine("Nova 1200", 56, 76, 140, 210, 40),
    machine("HP 2100", 60, 76, 180, 280, 40),
    machine("Prime 300", 60, 76, 210, 350, 40),
    no_wheels(machine("Modular One", 120, 76, 330, 450, 40)),
    sideways(machine("TU16 tapes", 56, 76, 220, 560, 160)),
    machine("PDP-8/E", 56, 76, 130, 480, 130),
    no_wheels(machine("LP05 printer", 84, 66, 150, 300, 130)),
    no_wheels(machine("RP06 discs", 80, 80, 270, 300, 300)),
    sideways(machine("VAX-11/780", 118, 76, 500, 560, 330)),
    pinned(no_wheels(machine("IBM 1130", 150, 74, 360, 520, 440))),
    machine("Argus 700", 60, 70, 170, 200, 130),
    machine("GEC 4080", 60, 76, 200, 400, 440),
    sideways(machine("PDP-12", 80, 76, 310, 40, 110)),
    sideways(machine("RK05 rack", 56, 76, 160, 40, 190)),
    machine("ASR 33", 56, 52, 25, 50, 290),
    machine("Eclipse S/130", 60, 76, 190, 40, 440),
    machine("Varian 620", 60, 76, 180, 110, 440),
    machine("Interdata 70", 64, 70, 150, 480, 360),
  ]
  door = Door { side: :west, start: 240, width: 90 }
  Room { floor: Floor { width: 600, depth: 480, door, patches }, cabinets, wanted: 0 }
}

// The only spare floor is in one bay, so the wanted cabinet has to wait there for others to pass.
fn cellar() -> Room {
  patches: List<Patch> = [
    patch(:wall, 0, 0, 300, 100),
    patch(:wall, 380, 0, 620, 100),
    patch(:weak(200), 100, 190, 240, 280),
    patch(:wall, 0, 190, 100, 280),
    patch(:wall, 240, 190, 620, 280),
  ]
  cabinets: List<Cabinet> = [
    machine("PDP-11/45", 60, 76, 340, 580, 140),
    machine("LINC-8", 76, 80, 290, 440, 140),
    machine("Nova 800", 56, 76, 140, 260, 150),
    machine("HP 3000", 80, 76, 380, 150, 140),
    no_wheels(machine("Honeywell 316", 60, 76, 115, 50, 150)),
  ]
  door = Door { side: :west, start: 100, width: 90 }
  Room { floor: Floor { width: 620, depth: 280, door, patches }, cabinets, wanted: 0 }
}

// Each letter is a rack in a row, a dot is a gap, and a star is a rack that's pinned.
fn barn() -> Room {
  rows = ["ntp*hnpt.", "h..tp.hnt", "pt*..tp.h", ".np.t.n.t", "t.hnp*.nh"]
  var cabinets: List<Cabinet> = [machine("PDP-15", 60, 76, 380, 600, 40)]
  for row, letters in rows {
    for column, letter in letters.bytes {
      (x, y) = (40 + 70 * column, 40 + 80 * row)
      match letter {
        'n' => cabinets.push(machine("Nova", 56, 76, 140, x, y))
        't' => cabinets.push(machine("Tape drive", 60, 70, 220, x, y))
        'p' => cabinets.push(machine("PDP-8", 56, 60, 130, x, y))
        'h' => cabinets.push(no_wheels(machine("HP 1000", 60, 76, 190, x, y)))
        '*' => cabinets.push(pinned(machine("Core store", 60, 70, 160, x, y)))
        else => {}
      }
    }
  }

  door = Door { side: :west, start: 230, width: 100 }
  Room { floor: Floor { width: 640, depth: 400, door }, cabinets, wanted: 0 }
}
