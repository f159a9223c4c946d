// Lines up what's to be heard, one pass of a phrase at a time.
import ./band { Band }
import ./playing { Musician, Pass, alone }
import ./plan { name_of }
import ./tune { Phrase, Tune }

pub type Occasion = solo(Musician)

pub data Cue { occasion: Occasion, pass: Pass }

// `band` is the band as it was at the time.
pub data Programme { tune: Tune, band: Band, cues: List<Cue> }

pub fn Cue.caption(self, band: Band) -> Text {
  phrase = "the {@pass.phrase.name}"
  match @occasion {
    :solo(musician) => "{name_of(band, musician)} plays {phrase}"
  }
}

pub fn solo(band: Band, tune: Tune, musician: Musician, phrases: [Phrase]) -> Programme {
  cues = phrases.map(phrase => Cue {
    occasion: :solo(musician),
    pass: alone(band, musician, tune, phrase),
  })

  Programme { tune, band, cues }
}
