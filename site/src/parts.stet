// Small things that several screens show.
import icons { Icon }
import ../../share/doubts { Doubt }
import ../../share/readings { Line }

// A reading's letter in a ring, as the drawings have it.
pub view Letter(line: Line) { <span class="letter">{line.letter}</span> }

pub view DoubtNote(doubt: Doubt, children: view()) {
  <p class="alert warning doubt">
    <Icon name={icons.pointer}/>
    <span><strong>{doubt.reason()}</strong> " " children()</span>
  </p>
}

// What a customer is asked about an opening that's very small.
pub view CentimetresNote() {
  <p class="alert warning">
    "This opening is very small. Was it measured in centimetres? Every reading has to be in millimetres, and 120 cm is 1200 mm."
  </p>
}

pub view SafetyNote() {
  <p class="alert safety"><Icon name={icons.shield_alert}/>"This pane needs safety glass."</p>
}

// A drawing in a ruled box, with its number and its caption.
pub view Plate(number: Int, caption: Str, children: view()) {
  <figure class="plate">
    children()
    <figcaption><b>"Fig. {number}."</b> " {caption}"</figcaption>
  </figure>
}

// `children` goes before the label.
pub view MillimetreField(label: Str, children: view(), ...input) {
  <div>
    <label class="millimetres">
      <span>children() {label}</span>
      <span class="input">
        <input aria-label={label} inputmode="numeric" autocomplete="off" required .../>
        <span>"mm"</span>
      </span>
    </label>
  </div>
}
