import ./examples { band_knowing, knowing, plain_tune, remember }

fn pitches(pass: Pass, id: Int) -> List<Int> {
  pass.strokes.filter(stroke => stroke.by == :player(id)).map(stroke => stroke.note.pitch)
}

test "a band that's been taught nothing is silent" {
  expect performance(Band(), plain_tune()) == List.filled(2, Pass { phrase: :intro, strokes: [] })
}

test "each player plays their own part as far as they know it, with their mistakes" {
  band = band_knowing(["..", "..+.", "", "+", "........"])
  pass = together(band, band.ids(), plain_tune(), :intro)
  expect band.ids().map(id => pitches(pass, id)) == [[36, 37], [72, 73, 75, 75], [], [61], [], []]
  expect together(band, band.ids(), plain_tune(), :verse).strokes == []
}

test "in a lesson everyone plays the melody, and the arranger never slips" {
  band = band_knowing([".+"])
  expect pitches(alone(band, :player(0), plain_tune(), :intro), 0) == [48, 50]
  shown = alone(band, :arranger, plain_tune(), :intro).strokes
  expect shown.map(stroke => stroke.note.pitch) == [72, 73, 74, 75, 76, 77, 78, 79]
  expect shown.all(stroke => stroke.cents == 0)
}

test "a shaky phrase is played softer and later than a steady one" {
  var band = band_knowing(["", "........"])
  steady = together(band, [1], plain_tune(), :intro).strokes
  remember(edit band, 1, :intro, Memory { ..knowing("........"), grip: :shaky })
  shaky = together(band, [1], plain_tune(), :intro).strokes
  expect steady.all(stroke => stroke.late_ms <= 12 and stroke.force == 100)
  expect shaky.any(stroke => stroke.late_ms > 50) and shaky.all(stroke => stroke.force == 55)
}

test "a pan rings as far out of tune as it has drifted, and no further" {
  strokes = together(band_knowing(["", "", "........"]), [2], plain_tune(), :intro).strokes
  expect strokes.all(stroke => stroke.cents.abs() <= 38)
  expect strokes.any(stroke => stroke.cents > 19) or strokes.any(stroke => stroke.cents < -19)
}
