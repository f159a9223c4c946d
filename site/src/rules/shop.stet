// What money can do for the band.
import random
import ./band { Band, most_players }
import ./people { Person }
import ./tune { Voice }

pub const tuning_price = 50
pub const chrome_price = 300
const hopefuls_each_year = 3

pub table pan_price(voice: Voice) -> Int {
  :tenor or :seconds => 450
  :guitar or :bass   => 400
}

pub fn resale_price(voice: Voice) -> Int { pan_price(voice) / 2 }

pub type Deal =
  | buy_pan(id: Int, voice: Voice)
  | sell_pan(id: Int)
  | tune_pan(id: Int)
  | chrome_pan(id: Int)
  | recruit(Person)

// What the band would pay, which is negative for a sale. It's none if the deal makes no sense, such
// as tuning a pan that's in tune, or buying one for a player who has one.
pub fn price(band: Band, hopefuls: [Person], deal: Deal) -> Int? {
  match deal {
    :buy_pan(id, voice) => if band.has_player(id) and not band.has_pan(id) {
      pan_price(voice)
    } else {
      none
    }
    :sell_pan(id) => -resale_price((try band.pan(id)).voice)
    :tune_pan(id) => if (try band.pan(id)).drift > 0 { tuning_price } else { none }
    :chrome_pan(id) => if (try band.pan(id)).is_chromed { none } else { chrome_price }
    :recruit(person) => if hopefuls.has(person) and band.players.size < most_players {
      person.fee
    } else {
      none
    }
  }
}

pub fn carry_out(edit band: Band, deal: Deal) {
  match deal {
    :buy_pan(id, voice) => band.give_new_pan(id, voice)
    :sell_pan(id) => band.remove_pan(id)
    :tune_pan(id) => band.tune_pan(id)
    :chrome_pan(id) => band.chrome_pan(id)
    :recruit(person) => band.welcome(person)
  }
}

// The neighbors who come by this year hoping to join.
pub fn hopefuls_for(band: Band, seed: Int) -> List<Person> {
  claim every person in result { not band.has_person(person) }
  claim every later in 0..result.size {
    every earlier in 0..later { result[earlier] != result[later] }
  }

  var rng = random.stream(seed, -2)
  outsiders = Person.all.filter(person => not band.has_person(person))
  prove every later in 0..outsiders.size {
    every earlier in 0..later { outsiders[earlier] != outsiders[later] }
  }

  chosen = rng.sample(outsiders, hopefuls_each_year)
  prove every later in 0..chosen.size {
    every earlier in 0..later { chosen[earlier] != chosen[later] }
  }

  chosen.sorted_by(person => person.fee)
}
