import ./examples { band_knowing, remember }
import ./memory { Memory }

expect mistakes_in(band_knowing(["........"])) == []

test "a shared mistake is listed once with all who play it, and a separate slip on that beat apart" {
  var band = band_knowing(["+...", "..+", "", "..+."])
  remember(edit band, 2, :intro, Memory {
    beats: [:right, :right, :wrong(Slip { shift: 1, by: 2, evening: 5 })],
  })

  found = mistakes_in(band).map(
    mistake => "{mistake.beat} by {mistake.slip.by}: {mistake.carriers.map(id => band.name(id)).join(" ")}"
  )
  expect found == ["2 by 0: Asha Marva", "0 by 0: Boysie", "2 by 2: Kerwin"]
}
