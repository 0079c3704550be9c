// What the caption, the stage, the bench and the notebook show while the player looks back.
import icons { Icon }
import ../drawing/masonry { hanging_nodes }
import ../drawing/projection { Projection, polyline }
import ../drawing/rival { RivalLayout, lay_out_rival }
import ../rules/chain { Chain, Kilograms }
import ../rules/corners { Corners }
import ../rules/hindsight { Mark, Step }
import ../state/looking_back
import ../state/play
import ../state/sketching
import ./chalk { Construction, SlopeTags }
import ./curtain { Pins, Tassels }
import ./finale { HangingChain }
import ./lantern { Shading }
import ./wording { joined_with_and }

table words_for(mark: Mark) -> Str {
  :showed_up_an_answer => "showed up a wrong answer"
  :ruled_nothing_out   => "ruled nothing out"
  :left_one_chain      => "left one chain"
}

fn marks_text(step: Step) -> Text { step.marks.map(words_for).join(" and ") }

fn title_of(step: Step) -> Text {
  if step.reading is some(point) {
    "{point.height} cm at {point.position}"
  } else {
    "The hooks alone"
  }
}

pub view StepCaption(step: Step) {
  live noun = if step.census.count == 1 { "chain" } else { "chains" }

  "{title_of(step)}: "
  <b>"{step.census.count.with_commas()} possible {@noun}."</b>
  if not step.marks.is_empty() { " This reading {marks_text(step)}." }
  if step.rival is not none { " The dashed rival fits every pin too." }
}

pub view StepDrawing(projection: Projection, chain: Chain, step: Step) {
  live newest = step.reading?.position else 0
  live corners = Corners(sketching.sketch.corners(play.commission), step.survey)

  <g class="hindsight">
    <Shading projection={projection} ranges={step.census.ranges()}/>
    <Tassels projection={projection} survey={step.survey} cursor={@newest}/>
    <Construction projection={projection} sketch={sketching.sketch} corners={@corners}/>
    <HangingChain nodes={hanging_nodes(chain)}/>
    if step.rival is some(weights) {
      <Rival layout={lay_out_rival(weights, chain, step.survey, sketching.sketch)}/>
    }
    // The tags keep clear of the later pins too, so they stay put from step to step.
    <SlopeTags projection={projection} survey={play.survey} sketch={sketching.sketch}/>
    <Pins projection={projection} points={step.survey.points()} cursor={@newest}/>
  </g>
}

view Rival(layout: RivalLayout) {
  <g class="rival">
    <polyline points={polyline(layout.cord)}/>
    for stem in layout.stems {
      <g transform={stem.kink.translation()}>
        <path d="M 0 0 V {-stem.length}"/>
        <circle cy={-stem.length} r="14"/>
        <text y={-stem.length}>{stem.weight}</text>
      </g>
    }
  </g>
}

pub view StepControls() {
  live reached = looking_back.steps.size
  live total = play.game.read_order.size + 1

  <div class="step-controls" role="group" aria-label="Looking back" tabindex="-1" autofocus>
    <button on.click={looking_back.stop()}>"Back to the arch"</button>
    <div class="stepper">
      <button
        class="icon"
        aria-label="Earlier step"
        disabled={@reached == 1}
        on.click={looking_back.step_back()}
      >
        <Icon name={icons.chevron_left}/>
      </button>
      <output>"Step {@reached} of {@total}"</output>
      <button
        class="icon primary"
        aria-label="Later step"
        disabled={@reached == @total}
        on.click={looking_back.step_forward()}
      >
        <Icon name={icons.chevron_right}/>
      </button>
    </div>
    if looking_back.steps.last()?.rival is some(weights) {
      <p>"The rival has {listed(weights)}."</p>
    }
  </div>
}

fn listed(weights: [Kilograms]) -> Text {
  var items = List<Text>()
  for position, weight in weights {
    if weight > 0 { items.push("{weight} kg at {position}") }
  }

  joined_with_and(items)
}

pub view StepList() {
  <ol class="steps">
    for i, step in looking_back.steps key i {
      <li>
        <span>{title_of(step)}</span>
        <b>" {step.census.count.with_commas()}"</b>
        if not step.marks.is_empty() { <em>" {marks_text(step)}"</em> }
      </li>
    }
  </ol>
}
