import test_tabs { BrowserTab, css }
import ../support/steps { verdict_on }
import ../support/voyages { anvil_voyage, longest_voyage, ruinous_voyage }

with test_tabs

test "the verdict's account gives its opening figure, judgment, luck and the real points" {
  set_time_limit(120s)
  tab = verdict_on(anvil_voyage())
  expect tab.texts(css(".account dt")) == ["Opening figure", "Judgment", "Luck", "Your real points"]
  expect tab.texts(css(".account dd")) == ["59.49", "−12.75", "+23.26", "70"]
  expect tab.count(css(".account .zero")) == 0
}

fn number_in(text: Str) -> F64 {
  text.replace("−", "-").to_float() else panic("it's a figure")
}

fn middle(tab: BrowserTab, target: Str) -> F64 {
  box = tab.bounding_box(css(target))
  box.x + box.width / 2.0
}

// Each step must start where the last ended, on the scale that the two ends set.
fn check_steps(tab: BrowserTab) {
  figures = tab.texts(css(".account li b")).map(number_in)
  (opening, closing) = (figures[0], figures[figures.size - 1])
  start = middle(tab, ".account li:first-child .mark")
  pixels = (middle(tab, ".account li:last-child .mark") - start) / (closing - opening)
  expect pixels > 0.0
  expect (middle(tab, ".account li:first-child .zero") - (start - opening * pixels)).abs() < 1.5

  changes = figures[1..figures.size - 1].filter(change => change != 0.0)
  steps = tab.bounding_boxes(css(".account .step"))
  track = tab.bounding_box(css(".account li:first-child .track"))
  expect steps.size == changes.size
  var x = start
  for i, step in steps {
    next = x + changes[i] * pixels
    expect (step.x - min(x, next)).abs() < 1.0 and step.height > 8.0
    expect (step.width - max((next - x).abs(), 2.0)).abs() < 1.0
    expect step.x >= track.x and step.x + step.width <= track.x + track.width + 1.0
    x = next
  }

  expect (x - middle(tab, ".account li:last-child .mark")).abs() < 1.0
}

fn check_labels(tab: BrowserTab, width: Int) {
  expect not tab.overflows_horizontally(css("html"))
  labels = tab.bounding_boxes(css(".account :is(dt, dd, .name, .kind, b, small, .step)"))
  for i, label in labels {
    expect label.x >= 0.0 and label.x + label.width <= F64(width)
    expect not labels[..i].any(other => other.overlaps(label))
  }
}

test "every step is drawn, below zero too, and no label overlaps another" {
  set_time_limit(120s)
  tab = verdict_on(ruinous_voyage())
  expect tab.texts(css(".account dd")) == ["46.44", "−97.89", "−18.55", "−70"]
  expect tab.texts(css(".account .kind")).join(" ")
    == "Opens at {"Judgment Luck ".repeat(8)}Ends at"
  expect tab.count(css(".step.by-luck")) > 0 and tab.count(css(".step.by-judgment")) > 0
  for width in [1280, 390] {
    tab.resize(width, 800)
    check_steps(tab)
    check_labels(tab, width)
  }
}

test "the longest account, with the aeroplane on every leg, fits a phone" {
  set_time_limit(120s)
  tab = verdict_on(longest_voyage())
  expect tab.count(css(".account li")) == 11 + 2
  tab.resize(390, 800)
  check_labels(tab, 390)
}
