// The line drawing of an opening, with its readings.
import ../../share/doubts { doubts }
import ../../share/readings { Entered, Line, Readings }
import ./shape { Point, Shape }

// `active` lists the readings that are being worked on, and `circled` those in red pencil.
// `on.pick` is only a shortcut for a pointer, so each screen also has a way that a keyboard can
// use.
pub view Drawing(
  entered: Entered,
  active: List<Line> = [],
  circled: List<Line> = [],
  is_exaggerated: Bool = false,
  on.pick: Line,
) {
  live shape = Shape(entered, is_exaggerated)
  live doubted = doubts(entered).map(doubt => doubt.line)

  <svg class="drawing" viewBox="0 -10 520 520" role="img" aria-label={in_words(entered, @doubted)}>
    <Frame shape={@shape}/>
    if is_exaggerated {
      <polygon class="if-square" points={@shape.if_square().outline()}/>
    }
    for line in Line.all {
      <g
        class="reading"
        role="presentation"
        data-letter={line.letter}
        class.blank={not entered.has(line)}
        class.active={active.has(line)}
        class.doubted={@doubted.has(line)}
        class.circled={circled.has(line)}
        on.click={on.pick(line)}
      >
        <Dimension ends={@shape.tape(line)}/>
        <g transform="translate({@shape.label(line).text()})">
          <Label line={line} length={entered.get(line)}/>
          if circled.has(line) { <PencilRing/> }
          if @doubted.has(line) { <PointingHand line={line}/> }
        </g>
      </g>
    }
  </svg>
}

// Just the outline, for a list.
pub view Thumbnail(readings: Readings, is_exaggerated: Bool = false) {
  live shape = Shape(readings.entered(), is_exaggerated)

  <svg class="thumbnail" viewBox="10 42 410 380" aria-hidden="true">
    <Frame shape={@shape}/>
  </svg>
}

view Frame(shape: Shape) {
  <polygon class="frame-edge" points={shape.outline()}/>
  <polygon class="frame" points={shape.outline()}/>
  <polygon class="opening" points={shape.outline()}/>
}

fn in_words(entered: Entered, doubted: [Line]) -> Text {
  var words = "A drawing of the opening."
  for line in Line.all {
    length = entered.get(line) else continue
    words.add(" {line.title}, {length} mm{if doubted.has(line) { ", disagrees" } else { "" }}.")
  }

  words
}

// A line with an arrowhead at each end.
view Dimension(ends: (Point, Point)) {
  (length, angle) = ends.0.toward(ends.1)
  end = length.to_fixed(1)

  <g class="dimension" transform="translate({ends.0.text()}) rotate({angle.to_fixed(2)})">
    <path class="line" d="M8 0H{(length - 8.0).to_fixed(1)}"/>
    <path class="heads" d="M0 0l11-3.5v7zM{end} 0l-11-3.5v7z"/>
  </g>
}

view Label(line: Line, length: Int?) {
  <rect class="target" x="-28" y="-27" width="56" height="54" rx="6"/>
  <circle class="badge-ring" cy="-11" r="11"/>
  <text class="badge-letter" y="-6.5">{line.letter}</text>
  <text class="length" y="19">
    if length is some(millimetres) { "{millimetres}" } else { "···" }
  </text>
}

// It overshoots, as a ring drawn by hand does.
view PencilRing() {
  <path
    class="pencil"
    pathLength="1"
    d="M17-28C-6-36-32-24-32 2-32 24-14 33 2 32 22 31 33 17 32-2 31-20 16-31-12-33"
  />
}

// The hand is drawn pointing right, with its fingertip at the origin, and is then turned.
view PointingHand(line: Line) {
  placing = match line.direction {
    :width => "translate(34 0) scale(-1 1)"
    :height => "translate(0 30) rotate(-90) scale(.8)"
    :diagonal => if line is :from_left { "translate(34 0) scale(-1 1)" } else { "translate(-34 0)" }
  }

  <g class="hand" transform={placing}>
    <path d="M-37-5c4-1 6-6 12-6 4 0 5 3 3 6.5l0 1.5h19a3 3 0 0 1 0 6h-14a2.6 2.6 0 0 1 0 5.2h-1.5a2.5 2.5 0 0 1 0 5h-2a2.3 2.3 0 0 1 0 4.6h-7c-4 0-6-3-9.5-3.5z"/>
    <path class="crease" d="M-17 3h-6M-18 8.2h-5M-20 13.2h-4M-22-3h-5"/>
    <rect class="cuff" x="-45" y="-8" width="8" height="25" rx="1"/>
  </g>
}
