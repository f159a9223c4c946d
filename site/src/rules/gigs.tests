test "a season has six gigs on different evenings, starting with a duo on the third" (seed: u32) {
  gigs = gigs_offered(seed)
  expect Set.of(gigs.map(gig => gig.evening)).size == 6
  expect gigs[0].evening == 2 and gigs[0].players == 2
  expect gigs.all(gig => 2 <= gig.evening < 12 and gig.players <= 4)
}
