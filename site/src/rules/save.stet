// Reads the browser's save, which may be damaged, or may have been written by an older page.
import json
import ./record { Honor, Record }
import ./command { Number }
import ./practice
import ./saved_voyage { SavedVoyage }
import ./verdict { Title }

// Reads all that can be read of a save. It's none if that's nothing.
pub fn read(text: Str) -> Record? { mended(read_whole(text) else try salvage(text)) }

// Whether `read` has to leave out any of this save.
pub fn is_damaged(text: Str) -> Bool {
  whole = read_whole(text) else return true
  kept = mended(whole)
  kept.honors != whole.honors
    or kept.voyages().map(voyage => voyage.orders) != whole.voyages().map(voyage => voyage.orders)
}

// A name that it doesn't know is refused, since a misspelt "honors" would otherwise read as none.
fn read_whole(text: Str) -> Record? {
  json.decode_saved<Record>(text) catch _ { none }
}

pub proof fn a_record_reads_back(record: Record) { claim read_whole(json.encode(record)) == record }

// Tries what lies between each pair of braces by itself, so the rest of the text needn't be JSON.
fn salvage(text: Str) -> Record? {
  var latest: SavedVoyage? = none, earlier = List<SavedVoyage>(), honors = List<Honor>()
  var opened = List<Int>()
  for at, byte in text.bytes {
    if byte == '{' { opened.push(at) }
    if byte != '}' { continue }
    start = opened.pop() else continue
    part = text[start..at + 1]
    if json.try_decode<Honor>(part) is some(honor) { honors.push(honor) }
    voyage = json.try_decode<SavedVoyage>(part) else continue
    if latest is none and text[..start].trim().ends_with(`"latest":`) {
      latest = voyage
    } else {
      earlier.push(voyage)
    }
  }

  found = Record(latest: latest, earlier: earlier, honors: honors)
  if found == Record() { none } else { found }
}

// Keeps the first title and the first voyage on each convoy, since an edited save may have more.
fn mended(found: Record) -> Record {
  var honors = List<Honor>(), titles = Map<Number, Title>()
  for honor in found.honors {
    if titles.has(honor.number) { continue }
    titles[honor.number] = honor.title
    honors.push(honor)
  }

  var latest: SavedVoyage? = none, earlier = List<SavedVoyage>(), sailed = Set<Number>()
  if found.latest is some(voyage) and sailed.add(voyage.number) {
    latest = mended_voyage(voyage, titles.get(voyage.number))
  }

  for voyage in found.earlier {
    if sailed.add(voyage.number) {
      earlier.push(mended_voyage(voyage, titles.get(voyage.number)))
    }
  }

  Record(latest: latest, earlier: earlier, honors: honors)
}

// An edited voyage keeps the orders that could be given. Older pages didn't save whether a verdict
// was heard, but it must have been if this is the sailing that earned the standing title.
fn mended_voyage(voyage: SavedVoyage, standing: Title?) -> SavedVoyage {
  command = voyage.replay()
  is_over = command.voyage.is_over()
  is_practice =
    practice.counts(voyage.is_practice, standing, if is_over { :arrived } else { :at_sea })
  has_earned_it = standing is not none and not is_practice
  SavedVoyage {
    ..saved_voyage.of(command, is_practice),
    is_heard: is_over and (voyage.is_heard or has_earned_it),
  }
}
