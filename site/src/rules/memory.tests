const sharp = Beat.wrong(Slip { shift: 1, by: 2, evening: 0 })
const flat = Beat.wrong(Slip { shift: -1, by: 4, evening: 3 })

fn right_but(at: Int, take beat: Beat) -> List<Beat> {
  var beats = copy flawless.beats
  beats[at] = beat
  beats
}

test "a phrase comes in fragments, and the next lesson goes on from there" {
  first = Memory {}.taught(flawless, 5, flawless.beats)
  expect first == Memory { beats: List.filled(5, Beat.right), grip: :shaky }
  expect first.taught(flawless, 5, flawless.beats) == Memory { ..flawless, grip: :settling }
}

test "a mistake passes down a chain of pupils, still naming who began it" {
  first = Memory {}.taught(flawless, 8, right_but(2, sharp))
  second = Memory {}.taught(first, 8, right_but(2, flat))
  third = Memory {}.taught(second, 8, flawless.beats)
  expect third.beats == right_but(2, sharp)
  expect (third.right_count(), third.wrong_count()) == (7, 1)
}

test "a teacher with a fragment passes on only that" {
  teacher = Memory { beats: [:right, :right, sharp] }
  expect Memory {}.taught(teacher, 8, flawless.beats).beats == teacher.beats
}

test "a good teacher mends a mistake, and a bad one spoils a right beat" {
  mistaken = Memory { beats: right_but(6, sharp) }
  expect mistaken.taught(flawless, 4, right_but(6, flat)).beats == flawless.beats
  expect flawless.taught(mistaken, 4, flawless.beats).beats == mistaken.beats
}

test "mending takes attention from new beats, and more once the mistake is drilled in" {
  fresh = Memory { beats: [sharp, :right] }
  expect fresh.taught(flawless, 5, flawless.beats).beats == List.filled(5, Beat.right)
  drilled = fresh.drilled().drilled()
  expect drilled == Memory { beats: fresh.beats, grip: :steady }
  expect drilled.taught(flawless, 5, flawless.beats).beats == List.filled(4, Beat.right)
}

test "two players who made the same slip don't notice it in each other" {
  own = Memory { beats: [:wrong(Slip { shift: 1, by: 5, evening: 1 })] }
  expect own.taught(Memory { beats: [sharp] }, 8, flawless.beats).beats == own.beats
}

expect Memory {}.drilled() == Memory {}

test "mending puts the first few wrong beats right, drills the phrase, and adds no beat" {
  had = Memory { beats: [sharp, :right, flat, sharp, flat] }
  expect had.mended(3) == Memory { beats: [:right, :right, :right, :right, flat], grip: :settling }
  expect had.mended(1).beats == [:right, :right, flat, sharp, flat]
  expect Memory { beats: [:right, sharp] }.mended(3).beats == [:right, :right]
}
