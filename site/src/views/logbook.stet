import ../words/log { Line }

// A log that's `still_open` scrolls, and keeps its newest line in view. Any other is shown whole.
pub view Logbook(title: Str, lines: List<Line>, still_open: Bool = false) {
  <section class="logbook" class.open={still_open}>
    <h2>{title}</h2>
    if still_open {
      <ol tabindex="0" aria-label={title} follow={lines.size}><Lines lines={lines}/></ol>
    } else {
      <ol aria-label={title}><Lines lines={lines}/></ol>
    }
  </section>
}

view Lines(lines: List<Line>) {
  for i, line in lines key i {
    <li class={line.kind.name}>
      <span class="day">
        if i == 0 or lines[i - 1].day != line.day { "Day {line.day}" }
      </span>
      <span class="words">{line.text}</span>
    </li>
  }
}
