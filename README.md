# The Panyard Year

The Panyard Year is a game about a neighborhood steel band in Trinidad. You have twelve evenings to
get a newly made-up calypso out of the arranger's head and into the players' hands before Panorama,
the Carnival contest. Nobody reads music, so each phrase travels by ear, and so does each mistake.
Gigs pay for pans and recruits, but they take your best teachers away. You hear every lesson, the
judges mark the very notes that you hear, and the prize funds next year.

It's a web page that synthesizes all of its own sound. It's written in Stet, whose web pages are
experimental, and it has been tried only in Chromium.

## Play a first evening

Run `stet run --watch` in this folder, and open http://127.0.0.1:8080. If you've played before,
press "How to play", "Start a new band" and "Start over". Every new band has its own tune, but the
same six players, four pans and $600.

1. Find the board under the picture, and press the intro in Miss Pearl's row. She's the arranger,
   and she plays it. The board asks "Who learns the intro from Miss Pearl? Press a green cell."
2. Press the green cell in Boysie's row. Tonight's plan now says "Miss Pearl teaches Boysie the
   intro", with "+8 beats · 8% slip risk per beat".
3. Press "Start the evening". The captions say "Miss Pearl shows Boysie the intro", "Boysie plays it
   back" and "The yard runs through the intro".
4. It's now "Evening 2 of 12", and the diary says "Boysie got 8 beats of the intro from Miss Pearl".
   His cell has a bead for each beat, or a pink diamond for any that he misheard.

From now on Boysie can teach the intro to others, while Miss Pearl teaches the next phrase.

## What's proved, and what's only tested

These promises are proved, so they hold of every game that could be played:

- Players perform only the phrases that they've been taught, with any mistakes that they inherited.
- Nobody rehearses and plays a gig on the same evening.
- The score is the judges' mark for the very notes that the band is given to play at Panorama.
- No pan is ever in two players' hands, and a player without one makes no sound and learns nothing.
- The tin, which is the band's money, never goes below zero, and a deal is charged once and
  delivered.
- "Start a new band" throws your band away only after you've said yes.

All but the last are about the game's rules, in site/src/rules. It's only tested that those rules
never crash, and that the page follows them in what it shows and in what reaches your ear. The
tune's composition, how fast people learn, the prices, the prizes and the layout are only tested
too. Nobody has yet judged the sound by ear.

    stet prove             # proves the claims
    stet test              # runs the tests, some of which need Chromium
    stet test --scripts    # also listens to the built page, and kills its browser in mid-season
    stet release           # writes the site to site/dist

## The rules

A rule that's marked **Proved** is proved as a whole. The others are only tested.

### Lessons

- The tune comes from Miss Pearl, who takes one pupil an evening and isn't in the band.
- To plan a lesson, press a phrase that someone knows, and then a green cell to choose their pupil.
  A press on a cell that shows ✕ cancels its lesson or place, and leaves the others.
- A phrase is taught as its melody, so that you can hear a mistake being copied.
- **Proved:** Tonight's plan never gives a teacher more pupils than they can take, or has a phrase
  that isn't in this year's tune.
- **Proved:** A pupil gains only beats that their teacher knows, and if the teacher has one of those
  wrong, the pupil gets that same mistake. A beat that they already had stays, or becomes the
  teacher's. A first lesson always teaches something.
- How many beats a lesson gives, how often one is misheard and what it takes for a lesson to mend
  one are only tested.
- **Proved:** During a season, a player's beats change only by a lesson or a sectional in that
  phrase, and only a lesson gives them a beat or a mistake. A recruit knows nothing, and nor does
  anyone when a new year begins.
- **Proved:** Any phrase that a player knows has their lesson in this season's diary, and any
  mistake goes back to a lesson of the player who's said to have misheard it.
- The Mistakes tab traces each wrong beat to whoever first misheard it. It lists all who have it,
  and its "Hear it" plays Miss Pearl and then those of them who hold a pan.
- "Suggest lessons" fills in the rest of the plan, and is disabled just when it has nothing to add.
  It's deaf to mistakes, so it never suggests a lesson that only mends. Those that give a new beat
  only because the pupil is taught alone, by a teacher who has room for more, come last, with the
  most beats first.
- **Proved:** Each lesson that "Suggest lessons" picks would be listed with a new beat, and
  afterward no such lesson can be added by hand. It leaves the tin and the sectional as they were.
- That the listed beats are those that the evening gives is only tested.

### The drillmaster's sectional

- To plan a place in a sectional, press a phrase in the drillmaster's row, and then green cells.
  Once his phrase is pressed, a press on any other cell under it says why it isn't green, until
  "Done" or another phrase is pressed. But a cell that shows ✕ still cancels, and he stays picked.
- **Proved:** An evening has six places at most, all on one phrase. A player with a place has a pan
  and a wrong beat in that phrase, and doesn't teach, take a lesson or play the gig that evening.
- **Proved:** A place is planned when it's asked for, if the game finds no objection and the tin can
  pay.
- That the game never objects without cause is only tested.
- **Proved:** A place costs $100, which leaves the tin when it's planned, so tonight's gig fee can't
  pay for it. The money returns as soon as the place is canceled, set aside or lost with a pan.
- **Proved:** He mends each player's first three wrong beats in that phrase, or only the first if
  their pan is over 30 cents out as the evening starts, and he changes no other beat. So nobody
  mishears him, and whoever copied a mistake earlier keeps it.
- His players drill, and their pans wear, as in a lesson on that phrase.
- "Suggest a sectional" picks the phrase and the free players that mend the most beats, with as many
  places as the tin can pay for. A tie goes to the earlier phrase. Players are added with the most
  beats mended first, and then in the board's order. If it plans nothing it says why, as it does
  when a sectional is planned already. Places that are set aside don't count as planned.

### Gigs

- **Proved:** A gig takes the best teachers who hold a pan tonight: nobody else who could have gone
  has more beats right. Every move keeps that so.
- Between equals, it takes whoever can teach more pupils.
- **Proved:** Nobody is both in a lesson and at the gig, and the crew learn and drill nothing. They
  bring home that very gig's fee.
- **Proved:** A deal, a swap or a loan calls the gig off only if too few are left to play it.

A gig sets aside what it cancels. In the rest of this section, what's said of lessons holds of
places too.

- A lesson that the gig cancels, on ticking or because its crew changes, is set aside, and the page
  says how many are. They outlast a reload, teach nothing, and are forgotten when the evening
  starts.
- When the gig is unticked or called off, lessons and places go back on the end of the plan, in the
  one order in which they were set aside. Each comes back only if it could be added by hand, so one
  that's been planned meanwhile wins. A place comes back only if the tin can pay again, once any
  deal that called the gig off is settled. The page names the pupils of the rest, until the gig is
  ticked again or the evening starts.
- A lesson that you plan again by hand is no longer set aside.
- **Proved:** A lesson that you cancel is left neither planned nor set aside, so it never comes
  back. Nothing is set aside once the evening has started.
- **Proved:** Ticking a gig and unticking it, with nothing in between, leaves the same lessons and
  tin.
- **Proved:** Ticking, unticking, deals, swaps and loans never invent a lesson. They lose one only
  if its teacher or pupil is left without a pan, or if the gig is off and it couldn't be added by
  hand. If it had been set aside, its pupil is listed as dropped. A plan with lessons that have come
  back keeps the same rules as any other.

### Pans, recruits and money

- The Pans and Recruits tabs are where the money goes: new pans, tuning, chrome and up to twelve
  players. A deal is any of those, or a sale.
- **Proved:** The tin never goes below zero, and a deal is charged once and delivered. During a
  season, only places, deals and gig fees change the tin.
- The prices, which deals are on offer, that a deal does nothing more to the pans, and that a swap
  exchanges them are only tested.
- **Proved:** No pan is ever in two players' hands. A player without one makes no sound, learns
  nothing and is in no plan.
- **Proved:** An evening puts a pan 2 cents further out of tune, or 8 at a gig, or half that if it's
  chromed, up to the worst of 60.
- Selling, handing over or lending a pan cancels that player's lessons and place for good, including
  any that are set aside, even if they get another pan before the gig is unticked.

### Lending a pan

- A pan's "More" menu lends it for tonight, and the loan outlasts a reload.
- **Proved:** A pan can be lent if there's an evening left, it isn't lent already, and the borrower
  neither owns nor is borrowing one. The borrower then holds that very pan. Any other loan is
  refused.
- For that evening the borrower learns, teaches and plays like anyone else, in a sectional or at the
  gig too, and keeps what they learned. The owner has no pan, so they make no sound, and don't drill
  or go to the gig. That can change the crew or call the gig off.
- **Proved:** Lending and taking back are free, and don't change who owns which pan, what anyone
  knows, or what the judges would give. They can change tonight's plan, though, and the tin then
  moves by $100 for each place that goes or comes back.
- A lent pan stays in its owner's row on the Pans tab, where it can be tuned or chromed. It can't be
  sold, swapped or handed over, and the owner can't be bought, handed or lent another.
- **Proved:** No deal or swap takes a lent pan from its owner, or leaves its borrower without a pan.
  The loan ends if the borrower gets a pan of their own, and otherwise goes on.
- A borrower who's bought or handed a pan keeps their lessons and place.
- **Proved:** "Take it back" ends that loan alone, and leaves the borrower in no lesson or place,
  planned or set aside.
- Taking a pan back doesn't restore the plan. The owner's lessons stay canceled, a gig that was
  called off stays off, and whatever was set aside or came back meanwhile isn't undone.
- **Proved:** When an evening is over nothing is lent, and everyone has the pan that they own. One
  that was lent is just as it was but for that evening's wear, which is a gig's if its borrower
  played one.

### What you hear

What's proved of music holds of the band as it was when the music began.

- **Proved:** A player strikes exactly the written notes on the beats that they know, each once, and
  bent by their mistake on that beat if they have one. So a mistake can't be left out or covered up.
  With the band they play their pan's part, and alone they play the melody. That holds of a pressed
  phrase, a mistake's "Hear it", a lesson, a sectional, a gig, a run-through and Panorama.
- Each stroke's timing, force and tuning are only tested.
- An unpitched iron keeps time when players play together. It belongs to no player and isn't judged.
- A pressed phrase is played as a solo, even after the twelfth evening. If its player has no pan or
  hasn't been taught it, the board says so instead. A press on the drillmaster's row makes no sound.
- **Proved:** An evening's recording has every lesson, as the teacher's call and each pupil's
  answer. The teacher plays the beats that they came with, and the pupil those that the lesson left
  them. Then come any sectional, the first two phrases that the crew know, and each phrase that the
  yard knows. The crew are never heard in the yard, and nobody else is heard at the gig.
- One of the crew may go unheard, if they know neither of those two phrases.
- **Proved:** A sectional is heard as its players' parts as they came, the drillmaster's melody on a
  tenor with every beat right, and their parts as he left them.
- The drillmaster's tenor is his own, and Skip treats a sectional as one part.
- The calendar replays any evening of the season, with its own players, pans and crew, whatever is
  planned for tonight.
- **Proved:** "Hear the band" plays only those who stay in the yard tonight, and leaves out a phrase
  that none of them has begun.
- "Hear the band" isn't offered if they can play nothing.

### What stops the music

- The Stop button stops any music, and so does a button that starts other music.
- A pressed phrase cuts off "Hear the tune", a mistake's "Hear it" or another pressed phrase. It
  doesn't cut off "Hear the band", an evening, a replay or Panorama. It goes unheard then, but still
  picks its teacher.
- "Hear the band", a pressed phrase and a mistake's "Hear it" stop as soon as anyone who's heard in
  them no longer holds the pan that they're playing, even if their turn is over. "Hear the band"
  also stops if someone who's heard in it is sent to the gig. Both hold if another tab made the
  move.
- They go on through tuning, chrome and changes that touch nobody who's heard. Until they end, the
  sound and the picture have the pans as they were when the music began.
- An evening or a Panorama that's been held plays on as it happened, whatever becomes of its pans or
  of tonight's gig.

### Panorama, and the years after

- **Proved:** The judges are given the written tune and a list of strokes, and nothing else. The
  score is their mark for the very strokes that the players make at Panorama, which are each phrase
  twice, so the drillmaster is never judged. No later move changes that score, or changes the band
  before the next year.
- **Proved:** Each stroke is counted once, and is right just when the tune has that pitch for that
  kind of pan on that step. The counts of notes that are covered, in time and in tune are exact too.
- **Proved:** A mark is from 0 to 100. Three players on each part earn 100 if every note is right,
  in time and in tune. There's no penalty without a wrong note, and an extra wrong note never raises
  a mark.
- **Proved:** The band comes behind just those rivals who scored more.
- The marks in between, the rivals' marks and the prizes are only tested. A tie shares the higher
  placing and its prize.
- Power doesn't need all four parts. Twelve tenors can earn all of it, but lose on the other marks.
- Skipping or muting Panorama doesn't change the score.
- "Judges would give" and the Judges tab mark the whole band as it would be at Panorama today, with
  the gig's crew, and with every pan at its owner.
- The prize funds next year, which has a new tune, and the years go on for as long as you like. The
  tune grows to six phrases by the fifth, and the rivals improve until the fifth. A band that has
  bought everything still has tuning and sectionals to pay for.

### The picture

- **Proved:** A solo is set at the gig if its player is in the crew, and otherwise in the yard.
- The picture follows that, even if the gig changes as the music plays, and so it does for each turn
  in a mistake's "Hear it". The crew sound the same there as in the yard, and aren't pictured in
  "Hear the band".
- A borrower is pictured at the pan, that evening and in any replay of it.
- The drillmaster is pictured only on an evening that has a sectional, and only in the yard. Miss
  Pearl has no pan at Panorama.
- Everyone in a lesson wears a tag in their group's color that says who they're with. Arcs are drawn
  too, while all stand in one row. In a window under 800 px wide, the tags' words are as large as
  the names, and are shortened to fit, as in "w/Boysie".
- The opening line is shown on a new band's first evening, while no lesson is planned and nobody has
  been recruited.

### The layout

- From 320 px up, the page never scrolls sideways. From 390 px up, the board shows every phrase
  whole, and below that it alone may scroll.
- Under 1000 px, "Start the evening" stays at the foot of the window, and pressing it shows the
  picture. The line that says what to press, or why a press was refused, stays above the board's
  rows there.
- Planning never moves the board's rows, and nor does a solo as it starts, ends or is stopped,
  wherever the page is scrolled to.
- The keyboard's focus may be lost when its button goes or is disabled, and the notice of a failed
  save may cover the evening's button until it's dismissed. Those two are known limits, and have no
  test.

### Saving

- The game is saved in the browser after each move, and outlasts a browser that's killed. A move is
  dropped if another tab has gone on to a different evening.
- **Proved:** The page starts over only after a yes, and otherwise only a move changes the save.
- A save is checked each time that it's read. It's refused if it has a phrase or a mistake with no
  lesson in its diary, a person listed twice, a shared pan, a plan or a loan for tonight that a
  person couldn't have made, or a mark or a count that's out of range. The page then says so and
  starts a new band, and at the next move the old text is kept under the key "panyard.unread". The
  page offers no way to get it back.
- **Proved:** No move makes a game that fails those checks, short of a trillion dollars or pans.
- That a save reads back as it was written, and that an accepted one can't break the page, are only
  tested. Saves that are edited by hand don't matter, so the diary isn't replayed, and a score isn't
  judged again.

## The code

| In site/src | |
|-|-|
| rules/ | The tune, memory, plans, judging and money, with their claims. Start at game.stet. |
| rules/game/ | The moves, and in promises.stet what they promise to leave alone. |
| sound/ | The pan's timbre, and the port through which strokes reach Web Audio. |
| session.stet, picking.stet, playback.stet | The saved game, the teacher who's picked, and what's playing. |
| scene/, panels/, words.stet | The picture, the controls under it, and the sentences that they share. |

A `Pairing` is a pupil's evening with a teacher. It's a *place* if the teacher is the drillmaster,
and otherwise a *lesson*. A band's rank at Panorama is its *placing*.

A game's `band` has each pan with whoever plays it tonight, which is all that plans, evenings and
the picture need. `owners()` has each with its owner, for the judges, the deals and the Pans tab.

The page uses Stet's look, icons, tabs, menus, dialog and data_table. It leaves out toasts, since
the diary keeps an evening's news; tooltips, since a finger can't hover and each hint is on the
page; shortcuts, since Escape is its only key; and sortable, since a lesson pairs two players and
puts nothing in order.

### The tests

Tests sit beside the code, or in a file named for their subject. They share the page's helpers in
helpers.tests, played games in rules/seasons.tests, and generated moves in rules/moves.tests.

- Generated moves are compared with plain models of who has which pan, and of what's set aside.
  "Suggest a sectional" is compared with a plain search, over three seasons of three bands.
- stopping.tests tries each player's deals, swaps and loans on one evening against each kind of
  music.
- layout.tests uses the narrowest window of each layout, with a mouse and an emulated touch screen.
- session.tests changes each kind of number in a save, and plays on with any that's accepted.
- A page test collects what the speaker is sent at Panorama, and checks that it earns the score
  that's shown.
- site/test/speaker.mjs then plays one band's Panorama through the real speaker, in Chromium. Each
  judged stroke has to sound once, on its own kind of pan and at its own pitch, time and force, with
  nothing else but the iron. It records the output too, to check for clipping, and for silence after
  Stop and Mute. It also stalls the page, slows its timers and interrupts the sound. Each phrase
  still has to be heard whole, though there may be a gap before it, and the result has to wait for
  the music. Its clock is simulated, so it wouldn't notice a device that takes over 120 ms to line
  up the first phrase, whose opening strokes then come late. On a machine that's slowed twenty
  times, a sound may be 10 ms late.

### Changing what's saved

A save holds a seed and not the tune, so a change that alters the tune's strokes alters people's
saved seasons too. site/test/speaker/ has a save from the first release and the strokes that it
plays at Panorama, and a test in save.tests fails if they change. A saved plan is checked against
the gigs and the teachers' seats, so a change to those has to upgrade old saves.

The save is in Stet's `:unsent` area. One that an earlier release left in `:local` is read until the
next move, and is never changed, so a rollback would show the band as it was then. A rollback to a
release that didn't set lessons aside would forget any that are. One to a release without the
drillmaster would refuse a save whose season has a place in it, whether it's held, planned or set
aside. One to a release without loans would forget tonight's, and leave each pan as if it had been
handed over.
