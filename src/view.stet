// The pieces of a pile that show from above. The pictures and the evidence both come from these.
import ./geometry { Point, Polygon, Segment, total_area }
import ./pile { Pile, Print, Sheet, desk }
import ./sticker { Sticker }

// What shows of one sheet's paper and of its outline.
pub data SheetView { sheet: Sheet, pieces: List<Polygon>, edges: List<Segment> }

// `step` is the print's place in the whole walk, from 0.
pub data PrintView { print: Print, step: Size, pieces: List<Polygon> }

// The sheets run from the bottom up. Prints that are wholly buried are left out.
pub data View { sheets: List<SheetView>, prints: List<PrintView>, spill: Point, sticker: Sticker? }

pub fn View.new(pile: Pile, sticker: Sticker? = none) -> View {
  claim result.sheets.size == pile.sheets.size
  claim every layer, shown in result.sheets { identical(shown.sheet, pile.sheets[layer]) }
  claim identical(result.spill, pile.spill) and identical(result.sticker, sticker)
  claim every shown in result.prints {
    shown.step < pile.prints.size and identical(shown.print, pile.prints[shown.step])
  }

  var outlines = pile.sheets.map(sheet => sheet.outline())
  if sticker is some(top) { outlines.push(top.outline()) }

  var sheets = List<SheetView>(), prints = List<PrintView>()
  for layer, sheet in pile.sheets {
    covers = outlines[layer + 1..]
    var edges = outlines[layer].edges()
    for cover in covers { edges = edges.flat_map(edge => edge.outside(cover)) }
    sheets.push(SheetView { sheet, pieces: uncovered([outlines[layer]], covers), edges })
  }

  for step, print in pile.prints {
    pads = print.pads().filter_map(pad => pad.inside(desk()))
    pieces = uncovered(pads, outlines[pile.cat_turn..])
    if not pieces.is_empty() { prints.push(PrintView { print, step, pieces }) }
  }

  View { sheets, prints, spill: pile.spill, sticker }
}

pub fn uncovered(take shapes: List<Polygon>, covers: [Polygon]) -> List<Polygon> {
  var pieces = shapes
  for cover in covers { pieces = pieces.flat_map(piece => piece.outside(cover)) }
  pieces
}

pub fn SheetView.shows_at(self, spot: Point) -> Bool { @pieces.any(piece => piece.contains(spot)) }

// Returns the parts of `shapes` that lie where this sheet shows.
pub fn SheetView.parts_shown_of(self, shapes: [Polygon]) -> List<Polygon> {
  @pieces.flat_map(piece => shapes.filter_map(shape => shape.inside(piece)))
}

pub fn SheetView.area_shown_of(self, shapes: [Polygon]) -> F64 {
  total_area(@parts_shown_of(shapes))
}
