test "the standings go by score, and a tie shares the higher placing and its prize" {
  others = [500, 900, 700, 100, 800].map(score => Entry { name: "{score}", score })
  rows = standings(700, others).map(row => "{row.placing} {row.name} {row.prize}")
  expect rows
    == ["1 900 3000", "2 800 2200", "3 {band_name} 1600", "3 700 1600", "5 500 750", "6 100 500"]
}

test "the rivals improve, but can always be beaten" (seed: u32) {
  for at, first in rivals(seed, 1) {
    expect first.score < rivals(seed, 2)[at].score
    expect rivals(seed, 500)[at].score < 970
  }
}
