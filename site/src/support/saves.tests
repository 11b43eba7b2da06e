// Records and saves that the tests share.
import json
import test_tabs { BrowserTab }
import ../rules/command { Number }
import ../rules/record { Honor, Record }
import ../rules/saved_voyage { SavedVoyage }
import ./voyages { play }

// Sails a whole voyage on the record, and returns it as its tab then holds it.
pub fn record_voyage(edit record: Record, number: Number, picks: [u8]) -> SavedVoyage {
  record.begin(number)
  for decision in play(number, picks).decisions {
    record.add_order(record.latest else panic("it has begun"), decision.order)
  }

  record.latest else panic("it has begun")
}

// Convoy 11 after this many orders, each the first on the page. It arrives with the seventh.
pub fn voyage_after(count: Int) -> SavedVoyage {
  SavedVoyage { number: 11, orders: saved_voyage.of(play(11, []), false).orders[..count].list() }
}

// A save from before voyages waited, when it held only the latest. The title is A Proper Hero.
pub fn save_with(latest: SavedVoyage, titled: Number) -> Text {
  json.fill(`{"latest":{"number":?,"orders":?},"honors":[?]}`, latest.number, latest.orders, Honor {
    number: titled,
    title: :hero,
  })
}

pub fn in_the_save(tab: BrowserTab, number: Number = 11) -> SavedVoyage? {
  json.decode<Record>(try tab.stored(:local, "career")).voyage_on(number)
}
