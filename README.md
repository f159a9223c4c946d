# The Panyard Year

A game about a neighborhood steel band in Trinidad. You have twelve evenings to get a newly made-up
calypso out of the arranger's head and into the players' hands, by ear, before Panorama. You hear
every lesson, and the page synthesizes all of its own sound.

It's written in Stet, whose web pages are experimental. It has been tried only in Chromium.

    stet run --watch    # serves it at http://127.0.0.1:8080
    stet test           # runs the tests, some of which need Chromium
    stet prove          # proves the claims
    stet release        # writes the site to site/dist

## How to play

- **Lessons.** Press a phrase that someone knows, and then a green cell to choose their pupil. Each
  bead is a beat, and a pink diamond is a wrong one. "Suggest lessons" fills in the rest of the plan,
  but is deaf to mistakes.
- **Gigs** pay, and take your best teachers away for the evening.
- **Pans and Recruits** are where the money goes: new pans, tuning, chrome and up to twelve players.
- **Start the evening** to hear each teacher call and each pupil answer, and then the yard run
  through what it has. The calendar replays any evening of the season.
- **Mistakes** traces each wrong beat to whoever first misheard it, and **Judges** shows how the band
  would be marked today. The prize at Panorama funds next year, which has a new tune.

The game is saved in the browser after each move. "How to play" has the button to start over.

## The rules that it keeps

The rules are in site/src/rules, which has no vars or views. What's proved is about those functions.
That the page calls them, draws their answers and sounds their notes is only tested.

**Players perform only phrases they've been taught, including inherited mistakes.** It's proved that:
- Each note that a player strikes, alone or with the band, is a written note on a beat that they
  know, bent by their mistake on that beat if they have one. With the band, they strike as many notes
  as they know, so a mistake can't be left out.
- During a season, a player's beats change only by a lesson in that phrase. A recruit knows nothing,
  and nor does anyone when a new year begins.
- A pupil gains only beats that their teacher knows, and if the teacher has one of those wrong, the
  pupil gets that same mistake.

How often a beat is misheard, what it takes to mend one, and how many pupils a teacher may take are
only tested. So is picking a pan's part, or the melody, out of the tune.

**Nobody rehearses and plays a gig on the same evening.** It's proved that no plan has someone both
in a lesson and at the gig, that whoever is at the gig learns and drills nothing, and that in an
evening's recording they're heard at the gig and nowhere else. It's proved that the crew chosen for a
gig have at least as many beats right as anyone else who could have gone. That booking a gig sends
that crew is only tested.

**Judges score the very notes you hear.** The judges are given the written tune and a list of strokes,
and nothing else. It's proved that the score that's recorded is their mark for the same strokes that
are lined up to be played at Panorama, that each stroke is counted once, that a mark is from 0 to 100,
and that a higher count of wrong notes never raises it. A page test collects what the speaker is sent
and checks that it earns the score that's shown. The marks for each category, the places and the
prizes are only tested.

**Each player needs an instrument of their own.** It's proved that no pan is ever in two players'
hands, and that a player without one makes no sound, learns nothing and is in no plan.

It's also proved that the cash never goes below zero, and that a band is thrown away only after a yes.

The pan's sound is tested for its pitch and for clipping, and the page's real output was measured in
Chromium. Nobody has yet judged it by ear.

## Where the brief was silent

- The tune comes from an arranger, Miss Pearl, who takes one pupil an evening and isn't in the band.
- A phrase is taught as its melody, so that you can hear a mistake being copied. With the band, each
  pan plays its own part of that phrase, and a wrong beat bends that part by the same amount.
- The "best teachers" are those with the most beats right, and then those who can take more pupils.
- An unpitched iron keeps time when players play together. It belongs to no player and isn't judged.
- Skipping or muting Panorama doesn't change the score. A tie shares the higher place and its prize.
- The years go on for as long as you like. The tune grows to six phrases by the fifth, and the rivals
  improve until the fifth. A band that has bought everything has only tuning left to spend on.

## The code

| In site/src | |
|-|-|
| rules/ | The tune, memory, plans, judging and money, with their claims. Start at game.stet. |
| sound/ | The pan's timbre, and the port through which strokes reach Web Audio. |
| session.stet, picking.stet, playback.stet | The saved game, the teacher who's picked, and what's playing. |
| scene/, panels/ | The picture, and the controls under it. |

It uses Stet's look, icons, tabs, menus, dialog and data_table. It leaves out toasts, since the diary
keeps an evening's news; tooltips, since a finger can't hover and each hint is on the page; shortcuts,
since Escape is its only key; and sortable, since a lesson pairs two players and puts nothing in order.
