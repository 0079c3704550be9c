// A button for each commission, which shows the best arch that's been built for it.
import ../drawing/masonry { standing_nodes }
import ../drawing/projection { polyline }
import ../rules/commission { Commission }
import ../rules/journal { Monument }
import ../state/progress
import ./seal { Seal }
import ./wording { star_row }

pub view Gallery() {
  <nav aria-label="Commissions">
    for commission in Commission.all { <CommissionButton commission={commission}/> }
  </nav>
}

view CommissionButton(commission: Commission) {
  live monument = progress.journal.monument_for(commission)

  <button
    class="plain"
    aria-label={
      if @monument is some(built) {
        seal = if built.has_seal { ", with the architect’s seal" } else { "" }
        "{commission.title}, {built.stars} of 3 stars{seal}"
      } else {
        "{commission.title}"
      }
    }
    aria-current={if commission == progress.puzzle.commission { "page" }}
    on.click={progress.open_commission(commission)}
  >
    <svg viewBox="0 60 1000 480" aria-hidden="true">
      if @monument is some(built) {
        <LittleArch monument={built}/>
      } else {
        <path class="veil" d="M 80 300 H 920"/>
      }
    </svg>
    <span>{commission.title}</span>
    if @monument is some(built) {
      <small class="stars">
        {star_row(built.stars)}
        if built.has_seal { <Seal/> }
      </small>
    } else {
      <small>{commission.weight_count.with_noun("weight", "weights")}</small>
    }
  </button>
}

view LittleArch(monument: Monument) {
  <polyline points={polyline(standing_nodes(monument.arch()).map(node => node.place))}/>
}
