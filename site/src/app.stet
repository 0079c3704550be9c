import icons { Icon }
import site
import widgets/toasts
import widgets/tooltips
import ./rules/journal { Journal }
import ./state/keyboard
import ./state/looking_back
import ./state/play
import ./state/progress
import ./views/bench { Bench }
import ./views/caption { Caption }
import ./views/curtain_call { CurtainCall }
import ./views/gallery { Gallery }
import ./views/help { Help }
import ./views/look_back { StepControls }
import ./views/notebook { Notebook }
import ./views/stage { Stage }
import ./views/weights { CarriedWeight }

const config = site.Config { base: "./" }

// The gallery shows a monument's chain, so one is saved only with the stars that a win earns.
claim before progress.save_monument(stars, _) { stars > 0 }
claim before Journal.add_late_seal(stars: stars) { stars > 0 }

view Page() {
  var is_helping = false

  <div class="page dark" on.keydown={keyboard.press(event)}>
    <header>
      <h1>"Weights on a " <em>"Hidden Chain"</em></h1>
      <button class="ghost" on.click={progress.open_new_chain(progress.puzzle.commission)}>
        <Icon name={icons.refresh_cw}/><span>"New chain"</span>
      </button>
      <button class="ghost" on.click={@is_helping = true}>
        <Icon name={icons.book_open}/><span>"How to play"</span>
      </button>
    </header>
    <Gallery/>
    <main>
      <section id="workshop" aria-label="Workshop">
        <Caption/>
        <Stage key={progress.puzzle}/>
        if looking_back.is_on {
          <StepControls/>
        } else if play.game.is_solved {
          <CurtainCall/>
        } else {
          <Bench/>
        }
      </section>
      <Notebook/>
    </main>
    <CarriedWeight/>
    if @is_helping { <Help on.close={@is_helping = false}/> }
    <tooltips.Tooltips/>
    <toasts.ToastList/>
  </div>
}
