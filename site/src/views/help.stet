// How to play.
import icons { Icon }
import widgets/dialog
import widgets/shortcuts
import ../rules/chain { heaviest, lightest }
import ../state/keyboard
import ./weights { Weight }

pub view Help(on.close) {
  <dialog.Dialog class="help" aria-label="How to play" on.close={on.close()}>
    <header>
      <h2>"How to play"</h2>
      <button class="icon ghost" aria-label="Close" on.click={on.close()}>
        <Icon name={icons.x}/>
      </button>
    </header>
    <p>
      "An architect has hung weights from a light chain, to design an arch. "
      "Each is a whole number of kilograms from {lightest} to {heaviest}, at a numbered position."
    </p>
    <Diagram/>
    <Steps/>
    <p>
      "A reading, a hint or a lantern costs 1. A wrong answer costs 2, which includes a reading "
      "that shows it up. Par earns three stars. Lines and weights are free, so try things."
    </p>
    <ProofOrLuck/>
    <h3>"Diamonds and crosses"</h3>
    <p>
      "A corner is crossed out when a ruler through two pins rules it out. Hooks count as pins, and "
      "the ruler’s slope needn’t be whole. The chain passes below a corner that’s over the ruler, "
      "at or between those pins, and above one that’s under the ruler, at or beyond either pin. "
      "That’s free. A cross catches no line, and holds no weight. Any other corner is a diamond, "
      "which the chain may still miss. A hint says that the chain cuts a corner that’s crossed out, "
      "and only that it may cut a diamond."
    </p>
    <p>
      "The caption lists the whole slopes of your lines through a diamond. If the chain runs in "
      "along one and out along another, their difference is its weight."
    </p>
    <details>
      <summary>"Why the slope gives the weight"</summary>
      <p>
        "The chain’s sideways pull is the same all along it, so a weight is held up only by the "
        "change in slope. The architect has spaced the positions one centimeter apart for each "
        "kilogram of that pull, which makes the change in slope equal to the weight."
      </p>
    </details>
    <details>
      <summary>"Saved games"</summary>
      <p>
        "This browser keeps your games and arches. If the page can’t read them, it says so and starts "
        "afresh. It sets the old text aside, but doesn’t repair it."
      </p>
    </details>
    <details>
      <summary>"Keys"</summary>
      <p>"Type a digit to hang that weight at the plumb line."</p>
      <p>
        "To rule a line, pick two heights in the notebook. It also lists the diamonds at the plumb "
        "line, and lets you type any other point."
      </p>
      <p>"While you look back, the left and right arrows step, and Escape returns to the arch."</p>
      <shortcuts.Sheet commands={keyboard.commands}/>
    </details>
  </dialog.Dialog>
}

view Steps() {
  <ol>
    <li>
      <b>"Read. "</b>
      "Click a tassel, or choose a position and press Lift here, to get the chain’s height there."
    </li>
    <li>
      <b>"Rule. "</b>
      "Drag between two pins on one straight stretch. Every stretch has a whole slope, so a line "
      "whose slope isn’t whole is drawn dashed."
    </li>
    <li>
      <b>"Hang. "</b>
      "Where neighboring stretches meet, hang the difference of their slopes. "
      "Beware: two lines may meet at a corner that the chain cuts off."
    </li>
    <li>
      <b>"Name. "</b>
      "Once your cord passes through every pin, name the weights. A cord whose slopes aren’t whole, "
      "or that dips below 0 cm, can’t be named, and costs nothing."
    </li>
  </ol>
}

view ProofOrLuck() {
  <h3>"A proof, or a lucky guess?"</h3>
  <p>
    "A chain is possible if it has the right number of weights, hangs in balance with whole slopes, "
    "never goes below 0 cm, and passes through every pin. Its weights may be neighbors."
  </p>
  <ul>
    <li>
      <b>"The lantern "</b>
      "(key C) counts the possible chains, shades from their lowest heights to their highest, and "
      "gives that range at the plumb line. If only one is possible, it says just that. It stays lit "
      "until your next reading or answer."
    </li>
    <li>
      <b>"The verdict "</b>
      "on a win is Proved if no other chain was possible, and otherwise Lucky. Stars go by cost alone."
    </li>
    <li>
      <b>"The architect’s seal "</b>
      "goes to a proved win under par, with no paid hint, lantern or wrong answer. The gallery keeps "
      "the arch with most stars, then one with a seal, then the later win."
    </li>
    <li>
      <b>"Look back "</b>
      "after a win, for free, to step through your readings and see what each one ruled out. A "
      "lucky win’s last step shows a rival chain that fitted them all."
    </li>
  </ul>
}

view Diagram() {
  <svg viewBox="0 0 520 170" role="img" aria-label="Slopes of −3 and +2 meet at a weight of 5 kg.">
    <path class="line" d="M 0 20 L 450 170 M 0 153.3 L 520 37.8"/>
    for (x, y) in [(30, 30), (90, 50), (420, 60), (492, 44)] key x {
      <circle cx={x} cy={y} r="6" fill="url(#brass)"/>
    }
    <text class="slope" x="160" y="58">"−3"</text>
    <text class="slope" x="335" y="62">"+2"</text>
    <g transform="translate(240 100)"><Weight kilograms={5}/></g>
    <text x="425" y="116">"2 − (−3) = 5 kg"</text>
  </svg>
}
