import ./examples { band_knowing, from_player, knowing, remember }
import ./plan { place, rebuilt }

fn evening(band: Band, crew: [Int], pairings: [Pairing], seed: Int = 1) -> Evening {
  Evening { seed, number: 3, band, plan: rebuilt(band, crew, pairings, budget: 600) }
}

fn intro_sizes(band: Band) -> List<Int> {
  band.players.map(player => player.memory(:intro).beats.size)
}

test "a pupil catches what their ear allows, and two beats more if they're taught alone" {
  band = band_knowing(["........"])
  circle = evening(band, [], [from_player(0, 1), from_player(0, 2), from_player(0, 3)])
  expect intro_sizes(circle.band_after()) == [8, 8, 4, 6, 0, 0]
  expect intro_sizes(evening(band, [], [from_player(0, 2)]).band_after()) == [8, 0, 6, 0, 0, 0]
}

test "every pupil inherits the teacher's mistake" (seed: u32) {
  after = evening(
    band_knowing([".+......"]),
    [],
    [from_player(0, 1), from_player(0, 2)],
    seed: seed,
  ).band_after()
  for id in [1, 2] {
    expect after.players[id].memory(:intro).beats[1] == knowing("+").beats[0]
  }
}

test "a beat is misheard about as often as the ear and the tuning say" {
  // Kerwin's ear gives 10%, and the two pans are 22 and 38 cents out, which adds 6%.
  band = band_knowing(["........"])
  expect slip_percent(band, from_player(0, 2)) == 16
  var slips = 0
  for seed in 0..500 {
    heard = evening(band, [], [from_player(0, 2)], seed: seed).outcome(from_player(0, 2))
    expect heard.beats.all(beat => beat is :right | :wrong(Slip { by: 2, evening: 3, .. }))
    slips += heard.wrong_count()
  }

  expect 420 < slips < 540
}

test "someone left alone drills three phrases, and someone in a lesson that one and one more" {
  var band = Band()
  for id in 0..6 {
    remember(edit band, id, :intro, Memory { beats: [:right], grip: :settling })
    for phrase in [Phrase.verse, :chorus, :jam] {
      remember(edit band, id, phrase, Memory { beats: [:right] })
    }
  }

  after = evening(band, [3], [from_player(0, 1)]).band_after()
  grips = after.players.map(player => player.memories[..4].map(memory => Int(memory.grip)))
  expect grips[..5] == [[2, 1, 0, 0], [2, 1, 0, 0], [1, 1, 1, 1], [1, 0, 0, 0], [1, 0, 0, 0]]
}

test "the road to a gig is harder on a pan than the yard is" {
  tonight = evening(band_knowing(["...."]), [0], [])
  expect tonight.in_yard() == [1, 2, 3]
  expect tonight.band_after().players.filter_map(player => player.pan?.drift) == [30, 12, 40, 18]
}

test "a sectional mends three beats, or one on a pan that's over 30 cents out, and only for its own" {
  var band = band_knowing(["+.++.+", "+.++.+", "+.++.+", "+.++.+"])
  band = band.after_playing(band.players.map(player => player.memories), [8, 21, 0, 0, 0, 0])
  expect band.pan(0)?.drift == 30 and band.pan(1)?.drift == 31
  expect [0, 1].map(id => mended_by(band, place(id, :intro))) == [[0, 2, 3], [0]]
  after = evening(band, [], [place(0, :intro), place(1, :intro)]).band_after()
  expect after.players[..3].map(player => player.memory(:intro))
    == [knowing(".....+"), knowing("..++.+"), knowing("+.++.+")]
}

test "a player in the sectional drills, and wears their pan, as in a lesson" {
  var band = Band()
  for phrase in [Phrase.intro, :verse, :chorus, :jam] {
    remember(edit band, 1, phrase, Memory { ..knowing("+"), grip: :shaky })
  }

  after = evening(band, [], [place(1, :jam)]).band_after()
  expect after.players[1].memories[..4].map(memory => Int(memory.grip)) == [1, 0, 0, 1]
  expect after.pan(1)?.drift == 12
}
