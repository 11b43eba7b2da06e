// Half the width and the height that a name may take, with its rim, in a wide typeface.
fn reach(name: Name) -> (F64, F64) {
  (0.3 * name.size * F64(name.text.char_count()) + 2.0, 0.5 * name.size + 2.0)
}

fn overlaps(one: Name, other: Name) -> Bool {
  (one.center.x - other.center.x).abs() < reach(one).0 + reach(other).0
    and (one.center.y - other.center.y).abs() < reach(one).1 + reach(other).1
}

// The towns, the passages, and all that can be said of their ice.
fn printed_names() -> List<Name> {
  var names = geography.towns.list()
  for passage in Passage.all {
    names.push(passage.heading())
    for high in 0..5 {
      for low in 0..=high {
        names.push(passage.remark(passage.course.hinges_on.describe(low, high)))
      }
    }
  }

  names
}

// Each ship's name at each of a route's seven stops. An order sinks one ship at most.
fn wreck_names(route: [Passage]) -> List<List<Name>> {
  List.filled_by(
    7,
    stop => Ship.all.map(ship => wreck_of(ship, route[..stop / 2 + 1], stop % 2 == 0).name),
  )
}

test "on any route, no wreck's name overlaps another name" {
  for turns in 0..16 {
    route = List.filled_by(4, leg => Passage.all[2 * leg + ((turns >> leg) & 1)])
    var others = printed_names()
    for names in wreck_names(route) {
      for name in names {
        expect (name.text, others.filter(other => overlaps(name, other)).map(other => other.text))
          == (name.text, [])
      }

      others.extend(names)
    }
  }
}
