// The manual's fixed illustrations.
import ../../share/readings { Direction, Line }
import ./parts { Plate }
import ./shape { Point }

pub view RebateFigure() {
  <Plate
    number={1}
    caption="The frame, cut through and seen from above. The glass runs behind the putty, so it's bigger than the gap that you see."
  >
    <svg
      viewBox="0 0 520 262"
      role="img"
      aria-label="A tape runs from the back of one rebate to the back of the other."
    >
      <pattern
        id="hatch"
        width="7"
        height="7"
        patternUnits="userSpaceOnUse"
        patternTransform="rotate(45)"
      >
        <rect class="timber-fill" width="7" height="7"/>
        <path class="thin" d="M0 0v7"/>
      </pattern>
      <path class="outline" fill="url(#hatch)" d="M22 66h68v84h38v64h-106z"/>
      <path class="outline" fill="url(#hatch)" d="M498 66h-68v84h-38v64h106z"/>
      <path class="thin dashed" d="M430 104l-38 46"/>
      <Tape from={Point { x: 90.0, y: 139.0 }} to={Point { x: 430.0, y: 139.0 }}/>
      <g class="right">
        <path class="arrow" d="M90 88h340M101 84l-11 4 11 4M419 84l11 4-11 4"/>
        <text x="260" y="78">"✓ Measure this"</text>
      </g>
      <g class="wrong">
        <path class="arrow dashed" d="M128 186h264"/>
        <path class="arrow" d="M139 182l-11 4 11 4M381 182l11 4-11 4"/>
        <text x="260" y="209">"✗ Not this"</text>
      </g>
      <Callout at={Point { x: 128.0, y: 32.0 }} points="122,40 96,116">"Rebate"</Callout>
      <Callout at={Point { x: 410.0, y: 32.0 }} points="404,40 423,122">
        "Putty, cleared away"
      </Callout>
      <Callout at={Point { x: 84.0, y: 248.0 }} points="78,232 64,190">"Frame"</Callout>
    </svg>
  </Plate>
}

pub view TapeFigure() {
  <Plate
    number={2}
    caption="Most tapes number the centimetres, with a small mark for each millimetre. If the tape's case is in the rebate too, add its length."
  >
    <svg
      viewBox="0 0 520 136"
      role="img"
      aria-label="Five small marks past 60 on the tape is 605 millimetres."
    >
      <path class="tape outline" d="M22 56h476l-7 15 7 15-7 15 7 15h-476l7-15-7-15 7-15z"/>
      for mark in 0..=40 {
        x = 40 + mark * 11
        <path
          class="mark"
          d="M{x} 56v{if mark % 10 == 0 { 28 } else if mark % 5 == 0 { 20 } else { 12 }}"
        />
        if mark % 10 == 0 and 0 < mark < 40 {
          <text class="numeral" x="{x}" y="106">"{58 + mark / 10}"</text>
        }
      }
      <g class="right">
        <path class="arrow" d="M315 34v20M311 44l4 10 4-10"/>
        <text x="315" y="26">"60.5 cm is 605 mm"</text>
      </g>
    </svg>
  </Plate>
}

table caption_for(direction: Direction) -> Str {
  :width    => "Take A and C close to the corners."
  :height   => "Left and right are as you face it."
  :diagonal => "Corner to corner, both ways."
}

pub view TapesFigure(direction: Direction) {
  <Plate number={3 + Int(direction)} caption={caption_for(direction)}>
    <Tapes lines={direction.lines()}/>
  </Plate>
}

pub view PlacesFigure() {
  <Plate
    number={7}
    caption="Someone could fall against glass in the shaded places. A pane counts if any part of it is in one."
  >
    <svg
      viewBox="0 0 520 282"
      role="img"
      aria-label="A wall with four panes: in a door, within 300 millimetres of it, less than 800 millimetres above the floor, and clear of all those."
    >
      <path class="risky" d="M8 22h196v144h308v84h-504z"/>
      <path class="thin dashed" d="M8 250v-228h196v144h308"/>
      <path class="outline timber-fill" d="M52 42h96v208h-96z"/>
      <path
        class="outline glass"
        d="M66 56h68v96h-68zM178 78h64v74h-64zM286 78h76v140h-76zM412 56h84v76h-84z"
      />
      <circle class="case" cx="138" cy="166" r="4"/>
      <path class="outline" d="M8 250h504"/>
      <g class="right">
        <path class="arrow" d="M148 58h56M158 54l-10 4 10 4M194 54l10 4-10 4"/>
        <text x="242" y="64">"300 mm"</text>
        <path class="arrow" d="M412 166v84M408 176l4-10 4 10M408 240l4 10 4-10"/>
        <text x="452" y="214">"800 mm"</text>
      </g>
      <Callout at={Point { x: 100.0, y: 274.0 }} points="100,258 100,130">"In a door"</Callout>
      <Callout at={Point { x: 210.0, y: 274.0 }} points="210,258 192,130">"Near a door"</Callout>
      <Callout at={Point { x: 324.0, y: 274.0 }} points="324,258 324,196">"Low down"</Callout>
      <Callout at={Point { x: 454.0, y: 30.0 }} points="454,38 454,84">"None of these"</Callout>
    </svg>
  </Plate>
}

// A window, with a tape held along each of these lines.
pub view Tapes(lines: List<Line>) {
  <svg viewBox="0 0 220 230" role="img" aria-label="Where to hold the tape.">
    <path class="outline timber-fill" d="M24 14h172v194h-172zM14 208h192v10h-192z"/>
    <path class="outline glass" d="M40 30h140v162h-140z"/>
    <path class="thin" d="M24 14l16 16M196 14l-16 16M24 208l16-16M196 208l-16-16"/>
    for line in lines { <Tape from={tape_ends(line).0} to={tape_ends(line).1}/> }
    for line in lines { <TapeLetter line={line}/> }
  </svg>
}

fn tape_ends(line: Line) -> (Point, Point) {
  (x1, y1, x2, y2) = match line {
    :top => (40, 52, 180, 52)
    :across_middle => (40, 111, 180, 111)
    :bottom => (40, 170, 180, 170)
    :left => (60, 192, 60, 30)
    :down_middle => (110, 192, 110, 30)
    :right => (160, 192, 160, 30)
    :from_left => (43, 33, 177, 189)
    :from_right => (177, 33, 43, 189)
  }

  (Point { x: F64(x1), y: F64(y1) }, Point { x: F64(x2), y: F64(y2) })
}

// It sits a quarter of the way along, clear of where the diagonals cross.
view TapeLetter(line: Line) {
  (from, to) = tape_ends(line)
  place = Point { x: (3.0 * from.x + to.x) / 4.0, y: (3.0 * from.y + to.y) / 4.0 }

  <g transform="translate({place.text()})">
    <circle class="outline paper" r="12"/>
    <text class="initial" y="5">{line.letter}</text>
  </g>
}

// A steel tape, with its hook at `from` and its case at `to`.
view Tape(from: Point, to: Point) {
  (length, angle) = from.toward(to)

  <g transform="translate({from.text()}) rotate({angle.to_fixed(1)})">
    <rect class="tape" y="-5" width="{length - 20.0}" height="10"/>
    <path class="graduations" d="M5-2.5H{length - 24.0}"/>
    <path class="outline" d="M1-8v16"/>
    <rect class="case" x="{length - 24.0}" y="-11" width="24" height="22" rx="6"/>
    <circle class="tape" cx="{length - 12.0}" r="5"/>
  </g>
}

// A name, with a line to the thing that it names.
view Callout(at: Point, points: Str, children: view()) {
  <polyline class="thin" points={points}/>
  <text class="callout" x="{at.x}" y="{at.y}">children()</text>
}
