import ../words/log { Line }

// A log that's `still_open` keeps its newest line in view.
pub view Logbook(title: Str, lines: List<Line>, still_open: Bool = false) {
  <section class="logbook">
    <h2>{title}</h2>
    if still_open {
      <ol tabindex="0" aria-label={title} follow={lines.size}><Lines lines={lines}/></ol>
    } else {
      <ol tabindex="0" aria-label={title}><Lines lines={lines}/></ol>
    }
  </section>
}

view Lines(lines: List<Line>) {
  for i, line in lines key i {
    <li class={line.kind.name}>
      <span class="day">
        if i == 0 or lines[i - 1].day != line.day { "Day {line.day}" }
      </span>
      <span class="words">{line.text}</span>
    </li>
  }
}
