import ./band { Band }
import ./examples { band_knowing, plain_tune }
import ./playing { performance }

fn perfect(note: Note) -> Stroke {
  Stroke { by: :player(0), note, cents: 0, late_ms: 0, force: 100 }
}

fn judged(strokes: List<Stroke>) -> Card { judge(plain_tune(), [Pass { phrase: :intro, strokes }]) }

fn whole_arrangement() -> List<Stroke> { plain_tune().notes(:intro).map(perfect) }

expect judge(plain_tune(), performance(Band(), plain_tune())).total() == 0
expect judge(plain_tune(), []).total() == 0

test "three perfect players on each part score 100, and a fourth adds nothing" {
  once = whole_arrangement()
  expect judged(once) == Card { arrangement: 300, power: 100, rhythm: 200, tone: 200, penalty: 0 }
  expect judged(once + once + once).total() == 1000
  expect judged(once + once + once + once).total() == 1000
}

test "one part alone earns a quarter of each mark but power, however many play it" {
  tenor = plain_tune().part(:intro, :tenor).map(perfect)
  expect judged(tenor + tenor)
    == Card { arrangement: 75, power: 50, rhythm: 50, tone: 50, penalty: 0 }
  expect judged(List.filled(12, tenor).flat_map(part => part))
    == Card { arrangement: 75, power: 300, rhythm: 50, tone: 50, penalty: 0 }
}

test "late notes cost rhythm and sour ones cost tone" {
  var strokes = whole_arrangement()
  for at in 0..8 { strokes[at].late_ms = 26 }
  for at in 8..24 {
    strokes[at].cents = if at % 2 == 0 { 13 } else { -13 }
  }

  strokes[30].late_ms = 25
  strokes[31].cents = -12
  expect judged(strokes)
    == Card { arrangement: 300, power: 100, rhythm: 150, tone: 100, penalty: 0 }
}

test "a mistake is charged for each player who makes it" {
  // The bass has all 8 notes right, and both tenors have the same one wrong.
  band = band_knowing(["........", "...+....", "...+...."])
  heard = tally(plain_tune(), performance(band, plain_tune()))
  expect (heard.written, heard.covered, heard.right, heard.wrong) == (64, 30, 44, 4)
  expect mark(heard).penalty == 37
}

test "a band that plays only wrong notes scores nothing, and no less" {
  expect judge(plain_tune(), performance(band_knowing(["++++++++"]), plain_tune())).total() == 0
}
