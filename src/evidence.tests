import random
import ./geometry { heading, point }
import ./pile { Pile, Print }
import ./probe { around, clean_paper, clearance, covers, ink_spots, is_ink, look, share, sunflower }
import ./samples { any_labels, any_pile, any_spot, mid_walk, square, with_print, without_cat }

const base = square('A', 50.0, 50.0)
const offset = square('B', 80.0, 80.0)  // Its corner is on A, at (60, 60).

fn name(event: Event) -> Text {
  if event is :sheet(letter) { "{letter}" } else { "cat" }
}

fn seen(pile: Pile, labels: [Label] = []) -> Text {
  clues = gather(View(pile), labels, :finished)
  clues.map(clue => "{name(clue.earlier)}<{name(clue.later)} {clue.sign.name}").join(", ")
}

test "a corner well inside a sheet counts, and one that barely laps doesn't" {
  expect seen(without_cat([base, offset])) == "A<B corner"
  expect seen(without_cat([base, square('B', 85.0, 85.0)])) == ""
  expect seen(without_cat([base, square('B', 120.0, 120.0)])) == ""
}

test "edges count where they cross at a slant, well away from their corners" {
  expect seen(without_cat([base, square('B', 88.0, 50.0, degrees: 45.0)]))
    == "A<B corner, A<B crossing, A<B crossing"
  expect seen(without_cat([base, square('B', 96.0, 50.0, degrees: 45.0)])) == ""
  expect seen(without_cat([base, square('B', 50.0, 50.0, degrees: 10.0)])) == ""
}

test "the very tip of a sheet doesn't count, though its edges cross cleanly" {
  expect seen(without_cat([base, square('B', 93.0, 50.0, degrees: 45.0)])) == ""
}

test "an overlap doesn't count when it's buried, or crowded by a third sheet" {
  center = each(60.0, 50.0)
  third = square('C', center, center, 16.0)
  expect not seen(without_cat([base, offset, third])).contains("A<B")
  expect not seen(without_cat([base, third, offset])).contains("A<B")
}

test "a sheet below both doesn't get in the way" {
  expect seen(without_cat([square('C', 60.0, 60.0, 16.0), base, offset])) == "A<B corner"
}

test "an overlap doesn't count beside a label or a print" {
  expect seen(without_cat([base, offset]), [Label { letter: 'A', at: point(53.0, 55.0) }]) == ""
  expect seen(with_print([base, offset], 2, 52.0, 55.0)) == "A<cat print_on"
}

test "a print that a sheet cuts in half dates the cat from both sides" {
  expect seen(with_print([base, square('B', 80.0, 50.0)], 1, 61.0, 50.0))
    == "A<cat print_on, cat<B print_under"
}

test "a print across an edge counts, unless only its heel is on the sheet" {
  expect seen(with_print([base], 1, 70.0, 50.0)) == "A<cat print_on"
  expect seen(with_print([base], 1, 73.0, 50.0)) == ""
}

test "a print doesn't count when it's buried, barely peeps out or is barely nicked" {
  expect seen(with_print([base], 0, 31.0, 50.0)) == "cat<A print_under"
  expect seen(with_print([base], 0, each(50.0, 33.5, 26.0), 50.0)) == ""
}

test "a print says nothing of a sheet that it can't be seen to touch" {
  expect seen(with_print([base, square('B', 50.0, 50.0, 44.0)], 2, 50.0, 50.0)) == "B<cat print_on"
  expect seen(with_print([base, square('B', 50.5, 50.0)], 0, 31.5, 50.0)) == ""
}

test "a corner doesn't count if too little of its sheet shows there to know it by" {
  // C leaves a triangle of B showing, which is 7 mm from base to tip at first, and then 14 mm.
  expect not seen(without_cat([base, offset, square('C', 79.0, 79.0, degrees: 45.0)]))
    .contains("A<B")
  expect seen(without_cat([base, offset, square('C', 84.0, 84.0, degrees: 45.0)])).contains("A<B")
}

test "a print that runs off the desk doesn't count" {
  expect seen(with_print([square('A', 23.0, 50.0)], 1, 3.5, 50.0)) == ""
}

test "the first print is no clue, on a sheet or under one, but the second is" {
  (cat_turn, clue) = each((1, "A<cat print_on"), (0, "cat<A print_under"))
  print = Print { center: point(31.0, 50.0), angle: 0.0 }
  pile = Pile { ..without_cat([base, square('B', 120.0, 120.0)]), cat_turn, prints: [print] }
  expect seen(pile) == ""

  // It makes no difference whether the first shows or is buried under B.
  first = Print { center: point(each(50.0, 120.0), 120.0), angle: 0.0 }
  expect seen(Pile { ..pile, prints: [first, print] }) == clue
}

// The next tests try each size in NOTES.md from just above and just below.

test "an overlap needs 80 square millimeters" {
  expect seen(without_cat([base, square('B', 81.0, 81.0)])) == "A<B corner"  // 9 by 9
  expect seen(without_cat([base, square('B', 81.1, 81.1)])) == ""
}

test "a corner has to be 6 mm inside the lower sheet" {
  expect seen(without_cat([base, square('B', 83.9, 70.0)])) == "A<B corner"
  expect seen(without_cat([base, square('B', 84.1, 70.0)])) == ""
}

// Whether an edge along the x axis is crossed boldly by one that ends `past` beyond it.
fn is_bold(degrees: F64, past: F64) -> Bool {
  level = Segment { from: point(-20.0, 0.0), to: point(20.0, 0.0) }
  way = heading(degrees.to_radians())
  slanted = Segment { from: way * -20.0, to: way * past }
  backward = Segment { from: slanted.to, to: slanted.from }
  answers = [(level, slanted), (slanted, level), (level, backward), (backward, level)].map(
    ((a, b)) => bold_crossing(a, b) is not none
  )
  expect answers.all(answer => answer == answers[0])
  answers[0]
}

test is_bold {
  29.9, 20.0 => false
  30.1, 20.0 => true
  79.9, 20.0 => true
  80.1, 20.0 => false
  45.0, 5.9  => false
  45.0, 6.1  => true
}

test "a label, ink or a higher sheet has to stay 6 mm from an overlap" {
  (gap, is_clear) = each((5.9, false), (6.1, true))
  label = Label { letter: 'A', at: point(60.0 - gap - 4.5, 60.0) }
  expect seen(without_cat([base, offset]), [label]).contains("A<B") == is_clear

  // The heel ends 4.6 mm behind the print's middle.
  print = Print { center: point(60.0 - gap - 4.6, 60.0), angle: F64(180).to_radians() }
  expect seen(Pile { ..without_cat([base, offset]), prints: [print] }).contains("A<B") == is_clear

  third = square('C', 60.0 - gap - 5.0, 60.0, 10.0)
  expect seen(without_cat([base, offset, third])).contains("A<B") == is_clear
  expect seen(without_cat([base, third, offset])).contains("A<B") == is_clear
}

test "an overlap has to be 20 mm from the middle of the spill" {
  (gap, expected) = each((19.0, ""), (19.9, ""), (20.0, "A<B corner"), (21.0, "A<B corner"))
  expect seen(Pile { ..without_cat([base, offset]), spill: point(60.0 - gap, 60.0) }) == expected
}

test "the spill rules out a crossing too, but only the one that it's near" {
  pile = without_cat([base, square('B', 88.0, 50.0, degrees: 45.0)])  // They cross at (70, 39.7).
  (y, crossings) = each((18.7, 2), (20.7, 1))
  expect seen(Pile { ..pile, spill: point(70.0, y) }).count("crossing") == crossings
}

test "a sheet is known by 90 square millimeters within 12 mm" {
  (width, height, is_known) =
    each((9.4, 9.4, false), (9.6, 9.6, true), (3.7, 60.0, false), (3.9, 60.0, true))
  view = View(without_cat([Sheet { ..base, width, height }]))
  expect is_recognizable(view, [], view.sheets[0], base.center) == is_known
}

test "the lower sheet has to be known too, and so does one with a print on it" {
  // B leaves only a corner of A showing, which narrows to 45° where their edges cross.
  expect seen(without_cat([base, square('B', 75.0, 75.0, 100.0, degrees: 45.0)])) == ""

  // A print's ink takes 49.4 square millimeters, of 139.2 and then of 141.6.
  expect seen(with_print([square('A', 50.0, 50.0, 11.8)], 1, 50.0, 50.0)) == ""
  expect seen(with_print([square('A', 50.0, 50.0, 11.9)], 1, 50.0, 50.0)) == "A<cat print_on"
}

test "a label or a print that's well clear of a corner can still hide too much of its sheet" {
  // B shows 113 square millimeters at its corner, so it can spare 23.
  (label_gap, print_gap, is_known) = each((12.6, 12.25, false), (12.9, 15.5, true))
  (corner, inward) = (point(60.0, 60.0), F64(45).to_radians())
  bare = without_cat([base, offset])
  label = Label { letter: 'B', at: corner + heading(inward) * label_gap }
  expect seen(bare, [label]).contains("A<B") == is_known

  prints = [-0.53, 0.53].map(turn => {
    Print { center: corner + heading(inward + turn) * print_gap, angle: inward }
  })

  expect seen(Pile { ..bare, prints }).contains("A<B") == is_known
}

test "a sheet that hides part of a print has to be known in spite of its label" {
  // The strip shows 126 square millimeters near the print.
  pile = with_print([Sheet { ..base, height: 10.0 }], 0, 31.0, 50.0)
  (x, expected) = each((41.5, ""), (42.5, "cat<A print_under"))
  expect seen(pile, [Label { letter: 'A', at: point(x, 50.0) }]) == expected
}

test "a print counts only if it's wholly on the desk" {
  expect seen(with_print([square('A', 23.0, 50.0)], 1, 6.3, 50.0)) == "A<cat print_on"
  expect seen(with_print([square('A', 23.0, 50.0)], 1, 6.1, 50.0)) == ""
}

test "an edge that slips between a print's heel and toes doesn't count" {
  // About half of the print is hidden both times, but the edge cuts 4.1 mm of ink and then 3.95 mm.
  (x, expected) = each((29.2, "cat<A print_under"), (29.3, ""))
  print = Print { center: point(x, 50.0), angle: F64(10).to_radians() }
  expect seen(Pile { ..without_cat([base]), cat_turn: 0, prints: mid_walk([print]) }) == expected
}

test "a print doesn't count as under a sheet if another one nicks it too" {
  // The heel ends at x = 26.4, and B's edge is just short of that and then just over it.
  expect seen(with_print([base, square('B', 16.3, 50.0, 20.0)], 0, 31.0, 50.0))
    == "cat<A print_under"
  expect seen(with_print([base, square('B', 16.8, 50.0, 20.0)], 0, 31.0, 50.0)) == ""
}

test "a print that slides over an edge counts for just the shares and the cut in NOTES.md" {
  set_time_limit(120s)
  print = Print { center: point(70.0, 50.0), angle: F64(each(0, 40, 90, 180)).to_radians() }
  (pads, spots) = (print.pads(), ink_spots(print))
  for step in -16..=16 {
    sheet = square('A', 50.0 + F64(step) / 4.0, 50.0)
    on_sheet = share(spots, spot => covers(sheet, spot))
    cut = F64(around(sheet, 400).count(spot => is_ink(pads, spot))) / 10.0

    // Counting spots is too rough to judge a case that's this close to a limit.
    if [1.0, 2.0].any(thirds => (on_sheet - thirds / 3.0).abs() < 0.015) { continue }
    if (cut - 4.0).abs() < 0.2 { continue }

    is_cut_boldly = 1.0 / 3.0 < on_sheet < 2.0 / 3.0 and cut > 4.0
    pile = Pile { ..without_cat([sheet]), prints: mid_walk([print]) }
    expect seen(pile) == if on_sheet > 1.0 / 3.0 { "A<cat print_on" } else { "" }
    expect seen(Pile { ..pile, cat_turn: 0 })
      == if is_cut_boldly { "cat<A print_under" } else { "" }
  }
}

fn layer_of(pile: Pile, event: Event) -> Size {
  pile.sheets.find_where(sheet => event == :sheet(sheet.letter)) else panic("no such sheet")
}

// For 6 mm around the clue, the two sheets show as they would if they were alone.
fn expect_plain_overlap(pile: Pile, clue: Clue) {
  (lower, upper) =
    (pile.sheets[layer_of(pile, clue.earlier)], pile.sheets[layer_of(pile, clue.later)])
  if clue.sign is :corner {
    expect around(upper, 1).any(corner => distance(corner, clue.at) < 1e-9)
    expect covers(lower, clue.at)
  } else {
    expect [lower, upper].all(sheet => clearance(sheet, clue.at).abs() < 1e-9)
  }

  expect distance(pile.spill, clue.at) >= 20.0
  for spot in sunflower(clue.at, 6.0, 60) {
    found = look(pile, spot)
    expect not found.is_inky
    if look(without_cat([lower, upper]), spot).letter is some(letter) {
      expect found.letter == letter
    }
  }
}

fn expect_plain_print(pile: Pile, clue: Clue) {
  print = pile.prints[1..].first_where(print => print.center == clue.at) else panic("no such print")
  found = ink_spots(print).map(spot => look(Pile { ..pile, prints: [print] }, spot))
  noticeable = found.size * 31 / 100  // A third, less what counting spots may miss.
  if clue.sign is :print_on {
    letter = pile.sheets[layer_of(pile, clue.earlier)].letter
    expect found.count(spot => spot.is_inky and spot.letter == letter) >= noticeable
  } else {
    letter = pile.sheets[layer_of(pile, clue.later)].letter
    expect found.count(spot => spot.is_inky) >= noticeable
    expect found.count(spot => not spot.is_inky and spot.letter == letter) >= noticeable
  }
}

test "every clue is true, and a replay finds it in plain sight" (seed: u32) {
  set_time_limit(120s)
  var rng = random.new(seed)
  pile = Pile { ..any_pile(edit rng), spill: any_spot(edit rng) }
  events = pile.events()
  for clue in gather(View(pile), [], :finished) {
    expect (events.find(clue.earlier), events.find(clue.later)) is (some(a), some(b)) and a < b
    match clue.sign {
      :corner | :crossing => expect_plain_overlap(pile, clue)
      :print_on | :print_under => expect_plain_print(pile, clue)
    }
  }
}

test "a print spoils an overlap just when a replay finds its ink within 6 mm" (seed: u32) {
  set_time_limit(120s)
  var rng = random.new(seed)
  sheets = [square('A', 50.0, 50.0), square('B', 82.0, 50.0, degrees: 35.0 + 20.0 * rng.float())]
  overlap =
    rng.choice(gather(View(without_cat(sheets)), [], :finished)) else panic("they don't overlap")

  // The print may be on top, or partly or wholly under either sheet.
  center = overlap.at + heading(7.0 * rng.float()) * (13.0 * rng.float().sqrt())
  prints = [Print { center, angle: 7.0 * rng.float() }]
  pile = Pile { ..without_cat(sheets), cat_turn: rng.below(3), prints }
  showing = (ink_spots(prints[0]) + rim_spots(prints[0])).filter(
    spot => not sheets[pile.cat_turn..].any(sheet => covers(sheet, spot))
  )
  nearest = showing.map(spot => distance(spot, overlap.at)).min() else F64.infinity()
  clean = min(clean_paper(pile, [], 'A', overlap.at), clean_paper(pile, [], 'B', overlap.at))

  // Counting spots is too rough to judge a case that's this close to a limit.
  counts = gather(View(pile), [], :finished).has(overlap)
  if nearest < 6.0 { expect not counts }
  if nearest > 6.3 and clean > 92.0 { expect counts }
}

// Returns spots all around each pad, since the merest sliver of one may show.
fn rim_spots(print: Print) -> List<Point> {
  sides = print.pads().flat_map(pad => pad.edges())
  sides.flat_map(side => List.filled_by(50, i => side.from.mix(side.to, F64(i) / 50.0)))
}

test "coming first costs a print its own clues, and changes no other clue" (seed: u32) {
  set_time_limit(120s)
  var rng = random.new(seed)
  pile = any_pile(edit rng)
  if_not_first = gather(View(Pile { ..pile, prints: mid_walk(pile.prints) }), [], :finished)
  expect gather(View(pile), [], :finished)
    == if_not_first.filter(clue => clue.at != pile.prints[0].center)
}

test "a replay finds 90 square millimeters of clean paper on each sheet of every clue" (seed: u32) {
  set_time_limit(120s)
  var rng = random.new(seed)
  var pile = any_pile(edit rng)

  // Narrow sheets put many more clues near the limit.
  for edit sheet in pile.sheets { sheet.width *= 0.1 + 0.9 * rng.float() }
  labels = any_labels(edit rng, pile)
  for clue in gather(View(pile), labels, :finished) {
    for event in [clue.earlier, clue.later] {
      :sheet(letter) = event else continue
      expect clean_paper(pile, labels, letter, clue.at) > 88.0
    }
  }
}

test "clean paper measures what a replay finds" (seed: u32) {
  set_time_limit(120s)
  var rng = random.new(seed)
  var pile = any_pile(edit rng)

  // The cat never treads on its own prints.
  for print in replace(edit pile.prints, []) {
    if pile.prints.all(other => distance(other.center, print.center) > 12.4) {
      pile.prints.push(print)
    }
  }

  (view, labels) = (View(pile), any_labels(edit rng, pile))
  for paper in view.sheets {
    patch = Disc { center: paper.sheet.center.mix(any_spot(edit rng), 0.3), radius: 12.0 }
    replayed = clean_paper(pile, labels, paper.sheet.letter, patch.center)
    expect (clean_area(view, labels, paper, patch) - replayed).abs() < 2.0
  }
}
