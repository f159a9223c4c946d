# Reviews

## 2027-01-09, of 82b2abc

I read the rules and the page, and played the built site in Chromium from 320 to 1280 px. I tried
loans with gigs and sectionals, double clicks and taps, a held Enter, two tabs, full storage, a killed
browser, and 68 saves from three earlier releases. After each of 9,000 random presses I checked the
tin, who's pictured and the page's width, with the owners and the mark after a loan, and the wear
after an evening. No money, pan or saved season went astray. I didn't judge the sound by ear.

"Evening 8" below is seed 6 after seven evenings of suggested lessons (`eighth_evening()`).

### Bugs, worst first

All four are small.

1. **A player goes on playing a pan that's been lent or sold.** On evening 8, press "Hear the band",
   and during the intro lend Marva's pan to Keisha.
   - Right: Marva falls silent and Keisha is pictured at the pan, or the music stops, as it does when
     someone is sent to the gig. README.md says that the owner makes no sound that evening, and that
     the borrower is pictured at the pan.
   - Seen: the Pans tab says "lent to Keisha", but Marva plays to the end of the tune, with 30 strokes
     in the chorus and the jam. She's pictured at the seconds, and Keisha has no pan. She plays on if
     the pan is sold, too.
2. **A press for a place cancels a lesson.** On evening 8, have Asha teach Marva the intro. Press the
   drillmaster's intro, and then Marva's intro.
   - Right: "Marva is already in a lesson.", and the lesson stays. README.md says that once his phrase
     is pressed, a press on a cell under it that isn't green says why. It does for a lesson on any
     other phrase.
   - Seen: the lesson is canceled, and the prompt still asks who mends the intro. The cell does show
     "from Asha ✕", so the owner may prefer to change README.md.
3. **The opening line is printed over recruits' names.** In a new game of seed 6, recruit Ravi and
   Camille before planning a lesson.
   - Right: every name can be read, as the drillmaster's ticket asks.
   - Seen: at 390 px, "Six players, twelve evenings…" covers both names, and neither can be read. At
     1280 px it runs across their heads. It stays until a lesson is planned or the evening starts.
4. **The board promises a phrase that it doesn't play.** In a new game of seed 6, lend Marva's pan to
   Keisha, have Miss Pearl teach her the intro, and hold all twelve evenings. Press Keisha's intro.
   - Right: "Keisha has no pan.", as on any earlier evening, since she can make no sound.
   - Seen: "The lessons are over, but any phrase can still be heard.", and silence.

### For the owner to decide

README.md allows each of these.

- **Should lending a pan and taking it straight back restore the plan?** The owner's lessons are gone
  for good, with no warning, and with a gig ticked it reaches other players and the tin:
  - On evening 8, tick the gig, suggest a sectional, lend Asha's pan and take it back. The crew is as
    it was, but Kerwin's place stays "set aside for the gig", though he isn't going. It's forgotten
    if the evening starts.
  - On evening 8, suggest a sectional and tick the gig, which leaves $500. Lend Asha's and Kerwin's
    pans, and take both back. The gig is off, Marva's and Boysie's places have come back, and the tin
    has $400.
- **Should a phone on its side get the larger tags?** At 844 px the tags' words are 7.8 px and the
  names 8.8 px. Upright, at 390 px, both are 8.2 px. In a font as wide as DejaVu Sans, "w/Winston"
  is also 12% wider than its tag.
- **Should the page offer a refused save back?** A season with a sectional, opened in the release
  before the drillmaster, gives a new band. After a rollback like that, a player's next move would
  leave their own band only under "panyard.unread".

The late opening strokes that README.md mentions came only with the processor slowed twenty times
(11 strokes, by up to 0.34 s), and not at six times.

## 2027-01-09, of 8c2729f

The code is as it was for the review above, so I looked where that one didn't, in Chromium:

- **Later years.** I played 28 seasons of three bands through the page, as far as year 12. The preview
  and the diary's line for 1,614 lessons, the diary's for 426 places, and the Mistakes tab after each
  evening all agreed with the save. Gig fees, forecasts, placings and prizes added up.
- **The largest sound.** I recorded twelve players in a six-phrase Panorama, and again with the save
  edited to all tenors, all guitars and all basses. Nothing clipped or came late. I didn't judge it
  by ear.
- **Other ways to play.** I tried an emulated touch screen at 15 widths from 320 to 1024 px, the
  keyboard, forced colors, and year 12 with the processor slowed six times.
- **Saves.** I tried blocked storage, starting over on a save that was cut short, the Back button, a
  prize collected in one tab during Panorama in another, and a move in the instant before a killed
  browser's season comes back. No saved season was lost.

### Bugs, worst first

Both are small.

1. **"Suggest lessons" gives up while there are still beats to teach.** In a new game of seed 6, hold
   ten evenings of suggested lessons (`after_evenings(6, 10)`). Marva has six beats of the intro,
   Boysie has all eight, and nothing is planned.
   - Right: it suggests a lesson that gives Marva the rest. README.md says that it "fills in the rest
     of the plan, but is deaf to mistakes", and this lesson does more than mend them. Planned by hand,
     Boysie's is listed as "+2 beats, 2 mended", and she gets both beats.
   - Seen: the button is disabled on evenings 11 and 12, as if nobody had anything left to teach.
     Marva goes to Panorama with six beats, and the band scores 37.5, against 40.3 with that one
     lesson. Over the first seasons of seeds 1 to 8, it missed such a lesson on one other evening:
     Boysie's jam, on seed 7's eleventh.
2. **On a touch screen, picking a teacher moves the board's rows.** Open evening 8 (as above) at 390 by
   844 px with touch emulated, scroll down 150 px, and tap Miss Pearl's intro.
   - Right: the rows hold still, as they do with a mouse at that size. README.md says that "Planning
     never moves the board's rows".
   - Seen: the board jumps up 12 px, and drops back by itself four seconds later, when her solo ends.
     A tap where the top edge of Asha's green cell had just been then planned Boysie's lesson. The
     jump is 12 px from 320 to 390 px wide, and 3 px the other way from 412 to 768 px. There was none
     from 800 px up, or with the picture and its buttons scrolled out of sight.

### For the owner to decide

- **Should the notice of a failed save leave the evening's button clear?** With storage blocked, at
  390 px, "Your changes couldn't be saved on this device" covers nearly all of "Start the evening",
  and a tap on its middle does nothing. The game goes on once the notice is dismissed.
- **Should the keyboard's focus be kept through Panorama?** After Enter on the twelfth evening's
  button, "Take the stage", "Skip to the results" or "Collect", nothing has the focus. It's the same
  after "Suggest lessons", "Tune" and canceling the only lesson. README.md promises nothing here.
