// What takes the bench's place once the arch stands.
import browser
import icons { Icon }
import widgets/toasts
import ../state/looking_back
import ../state/play
import ../state/progress
import ./seal { Seal }
import ./wording { star_row }

pub view CurtainCall() {
  <div class="curtain-call">
    <p>
      <span class="stars" role="img" aria-label="{play.game.stars()} of 3 stars">
        {star_row(play.game.stars())}
      </span>
      if play.has_seal { <span class="stars"><Seal/></span> }
      " {against_par(play.game.cost() - play.commission.par())}"
      if play.has_seal { ", with the architect’s seal" }
    </p>
    <button id="look-back" on.click={looking_back.step_forward()}>
      <Icon name={icons.footprints}/>"Look back"
    </button>
    <button on.click={await copy_link()}><Icon name={icons.link}/>"Challenge a friend"</button>
    if play.commission.next() is some(next) {
      <button class="primary" on.click={progress.open_commission(next)}>
        "On to the {next.title}"<Icon name={icons.arrow_right}/>
      </button>
    } else {
      <button class="primary" on.click={progress.open_new_chain(play.commission)}>
        "Build another"
      </button>
    }
  </div>
}

fn against_par(over: Int) -> Text {
  if over > 0 {
    "{over} over par"
  } else if over < 0 {
    "{-over} under par"
  } else {
    "Level with par"
  }
}

fn copy_link() {
  if await Clipboard.write(window.location.href) {
    toasts.show("Copied a link to this chain, with its curtain down.", kind: :success)
  } else {
    toasts.show("The link couldn’t be copied. Send them this page’s address instead.", kind: :error)
  }
}
