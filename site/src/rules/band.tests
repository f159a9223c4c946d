import ./memory { flawless }

test "the band begins with six players, two of them without a pan" {
  band = Band()
  expect band.ids().map(id => band.has_pan(id)) == [true, true, true, true, false, false]
  expect band.best_teachers() == []
}

test "a pan that's handed over leaves its first player empty-handed" {
  var band = Band()
  band.swap_pans(1, 5)
  band.give_new_pan(4, :guitar)
  expect band.players.map(player => player.pan?.number else 0) == [1, 0, 3, 4, 5, 2]
}

test "chrome halves a knock, and a pan can get only so bad" {
  pan = Pan { number: 1, voice: :tenor, drift: 50 }
  expect pan.knocked(6).drift == 56 and pan.knocked(20).drift == 60
  expect Pan { ..pan, is_chromed: true }.knocked(6).drift == 53
}

test "teachers are ranked by right beats and then by seats, if they have a pan" {
  var band = Band()
  for id in [0, 2, 3, 5] { band.players[id].memories[0] = flawless }
  band.players[3].memories[1] = Memory { beats: [:right] }
  band.players[1].memories[0] = Memory { beats: [:right, :right] }
  expect band.best_teachers() == [3, 0, 2, 1]
}
