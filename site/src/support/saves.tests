// Records and saves that the tests share.
import ../rules/career { Career }
import ../rules/command { Number }
import ../rules/saved_voyage { SavedVoyage }
import ./voyages { play }

// Sails a whole voyage on the record, and returns it as its tab then holds it.
pub fn record_voyage(edit career: Career, number: Number, picks: [u8]) -> SavedVoyage {
  career.begin(number)
  for decision in play(number, picks).decisions {
    career.add_order(career.latest else panic("it has begun"), decision.order)
  }

  career.latest else panic("it has begun")
}
