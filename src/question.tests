import ./pile { Event }
import ./probe { covers, look }
import ./samples { ready_sandwich }

fn says(hint: Hint) -> Text { "{hint.seen} {hint.meaning}" }

// Returns the middle of each pad of the example's print.
fn pad_middles(pile: Pile) -> List<Point> {
  pile.prints[0].pads().map(pad => pad.corners[0].mix(pad.corners[10], 0.5))
}

test "the first hint shows a sheet on top, and says that it fell later" {
  pile = Hint.overlap.example()
  [first, later] = pile.sheets else panic("it needs two sheets")
  expect covers(first, later.center) and look(pile, later.center).letter == later.letter
  expect first.pattern != later.pattern and pile.prints.is_empty()
  expect says(:overlap) == "A sheet on top? It fell later."
}

test "the second hint shows a print on a sheet, and says that the sheet came first" {
  pile = Hint.print_on.example()
  expect pad_middles(pile).map(spot => look(pile, spot)).all(at => at.is_inky and at.letter == 'A')
  expect pile.events() == [Event.sheet('A'), :cat]
  expect says(:print_on) == "A print on a sheet? The sheet came first."
}

test "the third hint shows a sheet over part of a print, and says that the cat came first" {
  pile = Hint.print_under.example()
  found = pad_middles(pile).map(spot => look(pile, spot))
  expect found.any(at => at.is_inky) and found.any(at => not at.is_inky and at.letter == 'B')
  expect pile.events() == [Event.cat, :sheet('B')]
  expect says(:print_under) == "A sheet over a print? Smudge came first."
}

fn sample_page() -> Text { page(ready_sandwich()) }

test "the page has each hint's words beside its own picture" {
  hint = each(Hint.all)
  drawn = draw_hint(hint).into_text()
  expect drawn.contains(draw_view(View(hint.example())).text())
  expect (drawn.find_bytes(hint.seen), drawn.find_bytes(hint.meaning)) is (some(a), some(b))
    and a < b
  expect sample_page().contains(drawn)
}

test "the page counts its sheets, and its boxes run from first to last" {
  expect sample_page().contains("These 2 sheets fell")

  boxes = answer_boxes(3).map(box => box.text())
  for turn, (x, caption) in [(86, "first"), (105, "2"), (124, "last")] {
    expect boxes[turn].contains("translate({x} ") and boxes[turn].contains(">{caption}<")
  }
}

test "the page shows its level, and only a hard one warns of scraps" {
  level = each(Level.all)
  expect draw_level(level).text().contains(">Level: {level.name}<")
  tip = ">A sheet may peep out in more than one place. Match the patterns!<"
  expect draw_story(7, level).text().contains(tip) == (level is :hard)
  expect not sample_page().contains("Level") and not sample_page().contains(tip)
}
