# The Panyard Year

A game about a neighborhood steel band in Trinidad. You have twelve evenings to get a newly made-up
calypso out of the arranger's head and into the players' hands, by ear, before Panorama. You hear
every lesson, and the page synthesizes all of its own sound.

It's written in Stet, whose web pages are experimental. It has been tried only in Chromium.

    stet run --watch       # serves it at http://127.0.0.1:8080
    stet test              # runs the tests, some of which need Chromium
    stet test --scripts    # also listens to the built page, and kills its browser in mid-season
    stet prove             # proves the claims
    stet release           # writes the site to site/dist

## How to play

- **Lessons.** Press a phrase that someone knows, and then a green cell to choose their pupil. Each
  bead is a beat, and a pink diamond is a wrong one. "Suggest lessons" fills in the rest of the plan,
  for as long as any lesson would give a new beat. It's deaf to mistakes, so it never suggests a lesson
  that only mends. Those that give a new beat only because the pupil is taught alone, by a teacher who
  has room for more, come last, with the most beats first.
- **A phrase is heard** when it's pressed, even after the twelfth evening, but it cuts off only
  another solo. If its player has no pan or hasn't been taught it, the board says so instead.
- **A sectional** mends mistakes, for $100 a place. Press a phrase in the drillmaster's row, and then
  green cells, or press "Suggest a sectional".
- **Gigs** pay, and take your best teachers away for the evening.
- **Pans and Recruits** are where the money goes: new pans, tuning, chrome and up to twelve players.
  A pan's "More" menu also lends it for the evening, which is free.
- **Start the evening** to hear each teacher call and each pupil answer, and then the yard run
  through what it has. The calendar replays any evening of the season.
- **Mistakes** traces each wrong beat to whoever first misheard it, and **Judges** shows how the band
  would be marked today. The prize at Panorama funds next year, which has a new tune.

The game is saved in the browser after each move, and outlasts a browser that's killed. "How to play"
has the button to start over. If a save fails, its notice may cover the evening's button until it's
dismissed.

From 320 px up, the page never scrolls sideways. From 390 px up, the board shows every phrase whole,
and below that it alone may scroll. That's tested in the narrowest window of each layout.

On a screen under 1000 px, "Start the evening" stays at the foot of the window, and pressing it shows
the picture. The line that says what to press, or why a press was refused, stays above the board's
rows there.

Planning never moves the board's rows, and nor does a solo as it starts, ends or is stopped, wherever
the page is scrolled to. That's tested in each layout, with a mouse and an emulated touch screen.

In the picture, everyone in a lesson wears a tag in their group's color that says who they're with.
Arcs are drawn too, while all stand in one row. Under 800 px, the tags' words are as large as the
names, and are shortened to fit, as in "w/Boysie". That goes by the width alone, so a phone on its
side keeps the smaller tags from 800 px up. Miss Pearl has no pan at Panorama. The opening line is
shown on a new band's first evening, while no lesson is planned and nobody has been recruited.

The keyboard's focus may be lost when its button goes or is disabled.

## The drillmaster

- He holds at most one sectional an evening, on one phrase, for up to six players. A player can have a
  place only with a pan and a wrong beat in that phrase, and if they aren't teaching, learning or at
  the gig. Once his phrase is pressed, a press on a cell under it that isn't green says why, until
  "Done" or another phrase is pressed. But a press on a cell that shows ✕ cancels its lesson, even
  while he's picked.
- A place costs $100, which leaves the tin when it's planned, so tonight's gig fee can't pay for it.
  The money returns as soon as the place is canceled, set aside or lost with a pan.
- Places are set aside, come back and are dropped just as lessons are (see below), in one order with
  them. One comes back only if the tin can pay again, once any deal that called the gig off is settled.
- He mends each player's first three wrong beats in that phrase, or only the first if their pan is
  over 30 cents out as the evening starts. Nobody mishears him. They drill, and their pans wear, as in
  a lesson on that phrase. Whoever copied a mistake earlier keeps it.
- After the lessons and before the gig, the sectional plays its parts as the players came, he plays
  the melody on his own tenor, and they play again as he left them. Skip treats that as one part.
- He's pictured only on an evening that has a sectional, and only in the yard. So a press on his row
  makes no sound. He's never judged.
- "Suggest a sectional" picks the phrase and the free players that mend the most beats, with as many
  places as the tin can pay for. A tie goes to the earlier phrase. Players are added with the most
  beats mended first, and then in the board's order. If it plans nothing it says why, as it does when
  a sectional is planned already. Places that are set aside don't count as planned.
- "Suggest lessons" spends nothing, and leaves the sectional's players alone.

## Lending a pan

- A pan can be lent for tonight to any player who owns none and isn't borrowing one, but not after
  the twelfth evening. A loan outlasts a reload.
- For that evening the borrower learns, teaches and plays on it like anyone else, in a sectional or at
  the gig too. They're pictured at it, then and in any replay, and they keep what they learned.
- The owner has no pan for that evening, so they make no sound, and don't drill or go to the gig.
  Lending cancels their lessons and place, and can change or call off the gig, just as handing the pan
  over does. Taking it back doesn't restore the plan. Those lessons stay canceled, a gig that was called
  off stays off, and whatever was set aside or came back meanwhile isn't undone.
- The pan is back once the evening is over, with that evening's wear, which is a gig's if the borrower
  took it to one.
- It's still the owner's. It stays in their row on the Pans tab, where it can be tuned or chromed. It
  can't be sold, swapped, handed over or lent again, and the owner can't be bought, handed or lent
  another.
- "Take it back" ends the loan, and cancels the borrower's lessons and place, as selling a pan does.
  If the borrower is bought or handed a pan, the loan ends and their lessons and place stay.
- "Judges would give" and the Judges tab mark the band with every pan at its owner, as it would be at
  Panorama.

## When a pan changes hands in mid-tune

- "Hear the band", a player's solo and a mistake's "Hear it" stop as soon as anyone who's heard in them
  no longer holds the pan that they're playing, even if their turn is over or another tab made the move.
- They go on through tuning, chrome and changes that touch nobody who's heard. Until they end, the
  sound and the picture have the pans as they were when the music began.
- An evening or a Panorama that's been held plays on as it happened.

## While a gig is ticked

- "Hear the band" plays and pictures only those who stay in the yard. It leaves out a phrase that none
  of them has begun, and isn't offered if they can play nothing. It stops if someone who's heard in it
  is then sent to the gig.
- A press on a crew member's phrase, and their turn in a mistake's "Hear it", sound as they always do,
  but picture them at the gig.
- "Judges would give" and the Judges tab mark the whole band.
- A replayed evening has its own players and its own crew, whatever is planned for tonight.
- A lesson that the gig cancels, on ticking or because its crew changes, is set aside, and the page
  says how many are. They outlast a reload, teach nothing, and are forgotten when the evening starts.
- When the gig is unticked or called off, they go back on the end of the plan, in the order that they
  were set aside. Each comes back only if it could be added by hand, so a lesson that's been planned
  meanwhile wins. The page names the pupils of the rest, until the gig is ticked again or the evening
  starts.
- A lesson that you cancel never comes back. One that you plan again by hand is no longer set aside.
- Selling, handing over or lending a pan cancels that player's lessons for good, including any that
  are set aside, even if they get another pan before the gig is unticked.

## The rules that it keeps

The proofs are about the game's rules, in site/src/rules. That the rules never crash, and that the
page follows them in what it shows and sounds, is only tested. What's proved of music holds of the
band as it was when the music began.

**Players perform only phrases they've been taught, including inherited mistakes.** It's proved that:
- A player strikes exactly the written notes on the beats that they know, each once, and bent by
  their mistake on that beat if they have one. So a mistake can't be left out or covered up. That's
  their pan's part with the band, and the melody when they're alone. It holds of a solo, a mistake's
  "Hear it", a lesson, a sectional, a gig, a run-through and Panorama.
- An evening's recording has every lesson, as the teacher's call and the pupil's answer. The teacher
  plays the beats that they came with, and the pupil those that the lesson left them. Then come any
  sectional, the first two phrases that the crew know, and each phrase that the yard knows.
- Any phrase that a player knows has their lesson in this season's diary, and any mistake goes back
  to a lesson of the player who's said to have misheard it.
- During a season, a player's beats change only by a lesson or a sectional in that phrase. A recruit
  knows nothing, and nor does anyone when a new year begins.
- A pupil gains only beats that their teacher knows, and if the teacher has one of those wrong, the
  pupil gets that same mistake. A beat that they already had stays, or becomes the teacher's. A first
  lesson always teaches something.
- Tonight's plan never gives a teacher more pupils than they can take, or has a phrase that isn't in
  this year's tune.

How many beats a lesson gives, how often one is misheard and what it takes for a lesson to mend one
are only tested. So are how late, hard and sour each stroke is, the tune's composition, and the list
on the Mistakes tab.

**After "Suggest lessons", no lesson that would give a new beat can be added by hand.** It's proved
that each lesson that it picks would be listed with a new beat, and that it has none to pick only when
no such lesson could be added. That the listed beats are those that the evening gives, which lesson
comes first, and that the button is disabled just when there's none are only tested.

**The drillmaster only turns wrong beats right, and only in his sectional.** It's proved that:
- A place mends the first three wrong beats of its phrase, or the first alone if the pan is over 30
  cents out, and changes no other beat. Without a lesson in a phrase, nobody gains a beat of it or a
  mistake.
- A player with a place has a pan and a wrong beat in that phrase, and doesn't teach, take a lesson or
  play the gig that evening. There are six places at most, all on one phrase.
- In a sectional you hear the players' parts as they came, his melody with every beat right, and
  their parts as he left them. Only players' strokes are judged.
- Each place that's held costs exactly $100, and any other costs nothing. During a season, only places,
  deals and gig fees change the tin. A deal is a purchase, a sale, tuning, chrome or a recruit.
- A place is planned when it's asked for, if the game finds no objection and the tin can pay. That it
  never objects without cause is only tested.
- "Suggest lessons" leaves the tin and the places as they were.

How a sectional's players drill, where he's pictured and the beats that the page lists are only
tested. So is "Suggest a sectional", against a plain search over three seasons of three bands.

**Nobody rehearses and plays a gig on the same evening.** It's proved that no plan has someone both
in a lesson and at the gig, and that whoever is at the gig learns and drills nothing. In an evening's
recording the crew are never heard in the yard, and nobody else is heard at the gig. "Hear the band"
plays only those who stay, and a solo is set at the gig if its player is in the crew, and otherwise in
the yard. That the picture follows, even if the gig changes as the music plays, is only tested.

It's proved that booking a gig sends a crew who have at least as many beats right as anyone else who
could have gone, and that every move keeps it so. A deal, a swap or a loan calls the gig off only if
too few are left to play it, and the crew bring home that very gig's fee. How a tie is broken is only
tested.

**Trying a gig costs nothing.** It's proved that:
- Ticking a gig and unticking it, with nothing in between, leaves the same lessons, places and tin.
- Ticking, unticking, deals, swaps and loans never invent a lesson. They lose one only if its teacher
  or pupil is left without a pan, or if the gig is off and it couldn't be added to the plan by hand.
  If it had been set aside, its pupil is listed as dropped.
- A plan with lessons that have come back keeps all of the rules above, as any other does.
- A lesson that you cancel is left neither planned nor set aside, and nothing is set aside once the
  evening has started.

Those all hold of places too. It's only tested that canceling one lesson or place leaves the others.
So are which of two is kept when they clash or the tin can't pay for both, and what the page says.

**Judges score the very notes you hear.** The judges are given the written tune and a list of strokes,
and nothing else. It's proved that:
- The score is their mark for the very strokes that the band plays at Panorama, which are each phrase
  twice. No later move changes that score, or changes the band before the next year.
- Each stroke is counted once, and is right just when the tune has that pitch for that kind of pan on
  that step. The counts of notes that are covered, in time and in tune are exact too.
- A mark is from 0 to 100. Three players on each part earn 100 if every note is right, in time and in
  tune. There's no penalty without a wrong note, and an extra wrong note never raises a mark.
- The band is placed behind just those rivals who scored more.

The marks in between, the rivals' marks and the prizes are only tested. So is the way from the strokes
to your ear. A page test collects what the speaker is sent, and checks that it earns the score that's
shown. site/test/speaker.mjs then plays one band's Panorama through the real speaker, in Chromium.
Each judged stroke has to sound once, on its own kind of pan and at its own pitch, time and force,
with nothing else but the iron. It records the output too, to check for clipping, and for silence
after Stop and Mute. It also stalls the page, slows its timers and interrupts the sound. Each phrase
still has to be heard whole, though there may be a gap before it, and the result has to wait for the
music. Its clock is simulated, so it wouldn't notice a device that takes over 120 ms to line up the
first phrase, whose opening strokes then come late. On a machine that's slowed twenty times, a sound
may be 10 ms late, which is accepted. Nobody has yet judged the sound by ear.

**Each player needs an instrument of their own.** It's proved that no pan is ever in two players'
hands, and that a player without one makes no sound, learns nothing and is in no plan.

Except in an evening or a Panorama that's been held, nobody is heard on a pan that they no longer
hold. That's only tested, by trying each player's deals, swaps and loans on one evening, during the
band's run-through, solos, a mistake's "Hear it" and replays.

**A loan is free, and lasts one evening.** It's proved that:
- When an evening is over nothing is lent, and everyone has the pan that they own. One that was lent
  is just as it was, but for one evening's wear: 2 cents, or 8 if its borrower was at the gig, or half
  that if it's chromed, up to the worst of 60.
- Lending and taking back don't change who owns which pan, what anyone knows, or what the judges would
  give. There's no charge for either. They can change tonight's plan, though, and the tin then moves
  by $100 for each place that goes or comes back.
- A pan can be lent if there's an evening left, it isn't lent already, and the borrower neither owns
  nor is borrowing one. The borrower then holds that very pan. Any other loan is refused.
- Taking it back ends that loan alone, and leaves the borrower in no lesson or place, planned or set
  aside.
- No deal or swap takes a lent pan from its owner, or leaves its borrower without a pan. The loan ends
  if the borrower gets a pan of their own, and otherwise goes on.

What the menus offer, what the rows say, where the borrower is pictured, and that a lent pan can be
tuned and chromed are only tested. Generated moves are also compared with a plain model of who has
which pan.

**You get what you pay for.** It's proved that the tin never goes below zero, and that a deal is
charged once and delivered. The prices, which deals are on offer, that a deal does nothing more to the
pans, and that a swap exchanges them are only tested.

**A band is never thrown away without asking.** It's proved that the page starts over only after a
yes, and that otherwise only a move changes the save. That a move is dropped if another tab has gone
on to a different evening is only tested.

**A save is checked each time that it's read.** It's refused if it has a phrase or a mistake with no
lesson in its diary, a person listed twice, a shared pan, a plan or a loan for tonight that a person
couldn't have made, or a mark or a count that's out of range. The page then says so and starts a new
band, and at the next move the old text is kept under the key "panyard.unread". Saves that are edited
by hand don't matter, so the diary isn't replayed, a score isn't judged again, and the page offers no
way to get a refused save back.

It's proved that no move makes a game that fails those checks, short of a trillion dollars or pans.
That a save reads back as it was written is only tested. So is that an accepted save can't break the
page, by changing each kind of number in one.

## Where the brief was silent

- The tune comes from an arranger, Miss Pearl, who takes one pupil an evening and isn't in the band.
- A phrase is taught as its melody, so that you can hear a mistake being copied. With the band, each
  pan plays its own part of that phrase, and a wrong beat bends that part by the same amount.
- The "best teachers" are those with the most beats right, and then those who can take more pupils.
- A gig plays only the first two phrases that its crew know, even if one of the crew goes unheard.
- Power doesn't need all four parts. Twelve tenors can earn all of it, but lose on the other marks.
- An unpitched iron keeps time when players play together. It belongs to no player and isn't judged.
- Skipping or muting Panorama doesn't change the score. A tie shares the higher place and its prize.
- The years go on for as long as you like. The tune grows to six phrases by the fifth, and the rivals
  improve until the fifth. A band that has bought everything still has tuning and sectionals to pay for.

## The code

| In site/src | |
|-|-|
| rules/ | The tune, memory, plans, judging and money, with their claims. Start at game.stet. |
| sound/ | The pan's timbre, and the port through which strokes reach Web Audio. |
| session.stet, picking.stet, playback.stet | The saved game, the teacher who's picked, and what's playing. |
| scene/, panels/ | The picture, and the controls under it. |

site/test/speaker/ has a save from the first release, and the strokes that it plays at Panorama. A
save holds a seed and not the tune, so a change that alters those strokes alters people's saved
seasons too, and a test in game.tests fails to say so. A saved plan is checked against the gigs and
the teachers' seats, so a change to those has to upgrade old saves. A rollback to a release that
didn't set lessons aside would forget any that are. One to a release without the drillmaster would
refuse a save whose season has a place in it, whether it's held, planned or set aside. One to a
release without loans would forget tonight's, and leave each pan as if it had been handed over.

In the code, a place is a `Lesson` whose teacher is `:drillmaster`. That's how places share the plan's
rules, and one order with the lessons that are set aside.

A game's `band` has each pan with whoever plays it tonight, which is all that plans, evenings and the
picture need. `owners()` has each with its owner, for the judges, the deals and the Pans tab.

The save is in Stet's `:unsent` area. One that an earlier release left in `:local` is read until the
next move, and is never changed, so a rollback would show the band as it was then.

It uses Stet's look, icons, tabs, menus, dialog and data_table. It leaves out toasts, since the diary
keeps an evening's news; tooltips, since a finger can't hover and each hint is on the page; shortcuts,
since Escape is its only key; and sortable, since a lesson pairs two players and puts nothing in order.
