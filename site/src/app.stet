import icons { Icon }
import site
import widgets/toasts
import ./state/play
import ./state/progress
import ./views/bench { Bench }
import ./views/caption { Caption }
import ./views/curtain_call { CurtainCall }
import ./views/gallery { Gallery }
import ./views/notebook { Notebook }
import ./views/stage { Stage }

const config = site.Config { base: "./" }

view Page() {
  <div class="page dark">
    <header>
      <h1>"Weights on a " <em>"Hidden Chain"</em></h1>
      <button class="ghost" on.click={progress.open_new_chain(progress.puzzle.commission)}>
        <Icon name={icons.refresh_cw}/>"New chain"
      </button>
    </header>
    <Gallery/>
    <main>
      <section class="workshop" aria-label="Workshop">
        <Caption/>
        <Stage key={progress.puzzle}/>
        if play.game.is_solved { <CurtainCall/> } else { <Bench/> }
      </section>
      <Notebook/>
    </main>
    <toasts.ToastList/>
  </div>
}
