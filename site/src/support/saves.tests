// Records and saves that the tests share.
import ../rules/record { Record }
import ../rules/command { Number }
import ../rules/saved_voyage { SavedVoyage }
import ./voyages { play }

// Sails a whole voyage on the record, and returns it as its tab then holds it.
pub fn record_voyage(edit record: Record, number: Number, picks: [u8]) -> SavedVoyage {
  record.begin(number)
  for decision in play(number, picks).decisions {
    record.add_order(record.latest else panic("it has begun"), decision.order)
  }

  record.latest else panic("it has begun")
}
