import ./examples { band_knowing, from_arranger, from_player, remember }

test "the arranger takes one pupil, and a player as many as they have seats for" {
  band = band_knowing(["", "...."])
  expect rebuilt(band, [], [from_arranger(0), from_arranger(2)]).pairings == [from_arranger(0)]
  plan = rebuilt(band, [], [from_player(1, 0), from_player(1, 2), from_player(1, 3)])
  expect plan.pairings == [from_player(1, 0), from_player(1, 2)]
  expect plan.teacher_objection(band, :player(1), :intro) == :full
}

test "each objection is given for its own reason" {
  var band = band_knowing(["....", "....", "....", "....", "...."])
  remember(edit band, 0, :verse, band.players[0].memory(:intro))
  plan = rebuilt(band, [3], [from_player(0, 1)])
  as_pupils = band.ids().map(id => plan.pupil_objection(band, id)?.name else "free")
  expect as_pupils == ["teaching", "learning", "free", "at_gig", "no_pan", "no_pan"]
  as_teachers =
    band.ids().map(id => plan.teacher_objection(band, :player(id), :intro)?.name else "free")
  expect as_teachers == ["free", "learning", "free", "at_gig", "no_pan", "no_pan"]
  expect plan.teacher_objection(band, :player(0), :verse) == :teaching
  expect plan.teacher_objection(band, :player(2), :verse) == :nothing_to_teach
}

test "nobody teaches themselves, or someone who isn't in the band" {
  band = band_knowing(["...."])
  expect rebuilt(band, [], [from_player(0, 0), from_player(0, 6), from_player(-1, 1)]).pairings
    == []
}

test "a gig ends the lessons of those who go, and leaves the rest" {
  band = band_knowing(["....", "...."])
  lessons = [from_player(0, 2), from_arranger(1), from_player(0, 3)]
  expect rebuilt(band, [0], lessons).pairings == [from_arranger(1)]
  expect rebuilt(band, [1, 3], lessons).pairings == [from_player(0, 2)]
}

test "a place takes a pan, a wrong beat in that phrase, and a player who's free" {
  band = band_knowing(["+", "+", "+", "+", "+"])
  plan = rebuilt(band, [3], [from_player(0, 1)])
  reasons = band.ids().map(id => plan.objection_to(band, place(id, :intro))?.name else "free")
  expect reasons == ["teaching", "learning", "free", "at_gig", "no_pan", "no_pan"]
  expect plan.objection_to(band, place(2, :verse)) == :nothing_to_mend
  expect plan.objection_to(band_knowing(["+", "", "...."]), place(2, :intro)) == :nothing_to_mend
}

test "a sectional has one phrase and six places, and its players neither teach nor learn" {
  var band = band_knowing(["+", "+", "+", "+", "+", "+"])
  band.welcome(:ravi)
  for id in 4..7 { band.give_new_pan(id, :tenor) }
  for phrase in [Phrase.intro, :verse] {
    remember(edit band, 6, phrase, band.players[0].memory(:intro))
  }

  var plan = Plan()
  for wanted in [place(0, :intro), place(6, :verse), from_player(0, 1), from_arranger(0)] {
    plan.add(band, wanted)
  }

  expect plan.pairings == [place(0, :intro)]
  expect plan.teacher_objection(band, :drillmaster, :verse) == :other_sectional
  expect plan.teacher_objection(band, :player(0), :intro) == :in_sectional
  expect plan.pupil_objection(band, 0) == :in_sectional
  for id in band.ids() { plan.add(band, place(id, :intro)) }
  expect plan.places().map(held => held.pupil) == [0, 1, 2, 3, 4, 5]
  expect plan.teacher_objection(band, :drillmaster, :intro) == :sectional_full
}
