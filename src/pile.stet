// What really happened on the desk, including all that a reader can't see.
import ./geometry { Point, Polygon, oval, point, rectangle }

pub const desk_width = 186.0
pub const desk_height = 170.0

pub fn desk() -> Polygon {
  rectangle(point(desk_width, desk_height) / 2.0, desk_width, desk_height)
}

pub type Pattern =
  | dots
  | stripes
  | squares
  | waves
  | stars
  | zigzags
  | hearts
  | checks
  | rings
  | triangles
  | crosses
  | scales

pub data Sheet {
  letter: Char,
  pattern: Pattern,
  center: Point,
  width: F64,
  height: F64,
  angle: F64,
}

pub fn Sheet.outline(self) -> Polygon { rectangle(@center, @width, @height, @angle) }

// A paw print, whose toes point along `angle`.
pub data Print { center: Point, angle: F64 }

// All of a print's ink is within this distance of its center.
pub const print_radius = 6.2

// The heel comes first, and then the four toes.
const paw: List<Polygon> = [
  oval(point(-2.1, 0.0), 5.0, 6.4),
  oval(point(1.3, -4.1), 3.3, 2.3, -0.55),
  oval(point(3.5, -1.55), 3.5, 2.4, -0.15),
  oval(point(3.5, 1.55), 3.5, 2.4, 0.15),
  oval(point(1.3, 4.1), 3.3, 2.3, 0.55),
]

pub fn Print.pads(self) -> List<Polygon> { paw.map(pad => pad.placed(@center, @angle)) }

pub fn Print.toes(self) -> List<Polygon> { @pads()[1..] }

pub type Event = sheet(Char) | cat

// The sheets are in the order that they fell, and the cat walked after the first `cat_turn`.
pub data Pile { sheets: List<Sheet>, cat_turn: Size, spill: Point, prints: List<Print> }

// The events are the sheets from the bottom up, with the cat at its turn if it has walked.
pub spec fn is_history(events: [Event], pile: Pile) -> Bool {
  falls = pile.sheets.map(sheet => Event.sheet(sheet.letter))
  if pile.prints.is_empty() { return events == falls }
  pile.cat_turn <= falls.size
    and events == falls[..pile.cat_turn] + [Event.cat] + falls[pile.cat_turn..]
}

pub fn Pile.events(self) -> List<Event> {
  claim is_history(result, self)

  var events = @sheets.map(sheet => Event.sheet(sheet.letter))
  if not @prints.is_empty() { events.insert(@cat_turn, :cat) }
  events
}

// Returns the pile as it was after its first `count` events.
pub fn Pile.stage(self, count: Size) -> Pile {
  claim if @events() returns events {
    if not @prints.is_empty() { is_history(events[..count], result) }
  }

  if count <= @cat_turn { return Pile { ..self, sheets: @sheets[..count], prints: [] } }

  Pile { ..self, sheets: @sheets[..count - 1] }
}
