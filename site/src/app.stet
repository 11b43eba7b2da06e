import ./rules/command { Command }
import ./draw/geography { Passage }
import ./views/chart { Chart }

view Page() {
  dossier = Command(1).voyage.dossier

  <Chart
    label="The chart"
    bands={Passage.all.map(passage => dossier.band(passage.course.hinges_on))}
  />
}
