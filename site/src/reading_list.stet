// All eight readings, in words. Unlike the drawing, this works with a keyboard.
import ../../share/readings { Line, Readings }
import ./parts { Letter }

// `button` is drawn at the end of each row.
pub view ReadingList(readings: Readings, circled: List<Line>, button: view(Line)) {
  <ul class="reading-list">
    for line in Line.all {
      <li class.circled={circled.has(line)}>
        <Letter line={line}/>
        <span>{line.title}</span>
        <span class="figures">"{readings.at(line)} mm"</span>
        button(line)
      </li>
    }
  </ul>
}
