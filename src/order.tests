import ./geometry { point }

const events: List<Event> = [:sheet('C'), :sheet('A'), :cat, :sheet('B')]

type Turn = Int where 0 <= it < 4

fn clues_of(pairs: [(Turn, Turn)]) -> List<Clue> {
  at = point(0.0, 0.0)
  pairs.map(((a, b)) => Clue { earlier: events[a], later: events[b], sign: :corner, at })
}

fn arrangements(size: Size) -> List<List<Int>> {
  if size == 0 { return [[]] }
  arrangements(size - 1).flat_map(rest => {
    List.filled_by(size, at => rest[..at] + [size - 1] + rest[at..])
  })
}

test "the sheets' order isn't enough while the cat's turn is open" {
  expect is_only_order(events, clues_of([(0, 1), (1, 2), (2, 3)]))
  expect not is_only_order(events, clues_of([(0, 1), (1, 3), (0, 2), (2, 3)]))
  expect not is_only_order(events, [])
}

test "agrees with trying every order, for every set of clues between four events" {
  var possible = List<(Turn, Turn)>()
  for earlier in 0..4 {
    for later in 0..4 {
      if earlier != later { possible.push((earlier, later)) }
    }
  }

  orders = arrangements(4)
  for chosen in 0..4096 {
    var pairs = List<(Turn, Turn)>()
    for bit, pair in possible {
      if ((chosen >> bit) & 1) == 1 { pairs.push(pair) }
    }

    fitting = orders.filter(turns => pairs.all(((a, b)) => turns[a] < turns[b]))
    expect is_only_order(events, clues_of(pairs)) == (fitting == [[0, 1, 2, 3]])
  }
}
