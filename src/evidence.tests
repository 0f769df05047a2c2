import ./geometry { point }
import ./pile { Pile }
import ./samples { square, with_print, without_cat }

const base = square('A', 50.0, 50.0)
const offset = square('B', 80.0, 80.0)  // Its corner is on A, at (60, 60).

fn name(event: Event) -> Text {
  if event is :sheet(letter) { "{letter}" } else { "cat" }
}

fn seen(pile: Pile, labels: [Label] = []) -> Text {
  clues = gather(View(pile), labels)
  clues.map(clue => "{name(clue.earlier)}<{name(clue.later)} {clue.sign.name}").join(", ")
}

test "a corner well inside a sheet counts, and one that barely laps doesn't" {
  expect seen(without_cat([base, offset])) == "A<B corner"
  expect seen(without_cat([base, square('B', 85.0, 85.0)])) == ""
  expect seen(without_cat([base, square('B', 120.0, 120.0)])) == ""
}

test "edges count where they cross at a slant, well away from their corners" {
  expect seen(without_cat([base, square('B', 88.0, 50.0, degrees: 45.0)]))
    == "A<B corner, A<B crossing, A<B crossing"
  expect seen(without_cat([base, square('B', 96.0, 50.0, degrees: 45.0)])) == ""
  expect seen(without_cat([base, square('B', 50.0, 50.0, degrees: 10.0)])) == ""
}

test "the very tip of a sheet doesn't count, though its edges cross cleanly" {
  expect seen(without_cat([base, square('B', 93.0, 50.0, degrees: 45.0)])) == ""
}

test "an overlap doesn't count when it's buried, or crowded by a third sheet" {
  center = each(60.0, 50.0)
  third = square('C', center, center, 16.0)
  expect not seen(without_cat([base, offset, third])).contains("A<B")
  expect not seen(without_cat([base, third, offset])).contains("A<B")
}

test "a sheet below both doesn't get in the way" {
  expect seen(without_cat([square('C', 60.0, 60.0, 16.0), base, offset])) == "A<B corner"
}

test "an overlap doesn't count beside a label or a print" {
  expect seen(without_cat([base, offset]), [Label { letter: 'A', at: point(53.0, 55.0) }]) == ""
  expect seen(with_print([base, offset], 2, 52.0, 55.0)) == "A<cat print_on"
}

test "a print that a sheet cuts in half dates the cat from both sides" {
  expect seen(with_print([base, square('B', 80.0, 50.0)], 1, 61.0, 50.0))
    == "A<cat print_on, cat<B print_under"
}

test "a print across an edge counts, unless only its heel is on the sheet" {
  expect seen(with_print([base], 1, 70.0, 50.0)) == "A<cat print_on"
  expect seen(with_print([base], 1, 73.0, 50.0)) == ""
}

test "a print doesn't count when it's buried, barely peeps out or is barely nicked" {
  expect seen(with_print([base], 0, 31.0, 50.0)) == "cat<A print_under"
  expect seen(with_print([base], 0, each(50.0, 33.5, 26.0), 50.0)) == ""
}

test "a print says nothing of a sheet that it can't be seen to touch" {
  expect seen(with_print([base, square('B', 50.0, 50.0, 44.0)], 2, 50.0, 50.0)) == "B<cat print_on"
  expect seen(with_print([base, square('B', 50.5, 50.0)], 0, 31.5, 50.0)) == ""
}

test "a corner doesn't count if too little of its sheet shows there to know it by" {
  // C leaves a triangle of B showing, which is 7 mm from base to tip at first, and then 14 mm.
  expect not seen(without_cat([base, offset, square('C', 79.0, 79.0, degrees: 45.0)]))
    .contains("A<B")
  expect seen(without_cat([base, offset, square('C', 84.0, 84.0, degrees: 45.0)])).contains("A<B")
}

test "a print that runs off the desk doesn't count" {
  expect seen(with_print([square('A', 23.0, 50.0)], 1, 3.5, 50.0)) == ""
}
