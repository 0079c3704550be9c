import site
import ./views/bench { Bench }
import ./views/caption { Caption }
import ./views/notebook { Notebook }
import ./views/stage { Stage }

const config = site.Config { base: "./" }

view Page() {
  <div class="page dark">
    <header>
      <h1>"Weights on a " <em>"Hidden Chain"</em></h1>
    </header>
    <main>
      <section class="workshop" aria-label="Workshop">
        <Caption/>
        <Stage/>
        <Bench/>
      </section>
      <Notebook/>
    </main>
  </div>
}
