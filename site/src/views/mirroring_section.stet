// The ways that the underside could be flipped, with the evidence for each.
import ../rules/mirroring { Fit, Verdict }
import ../rules/wording { mirroring_label, mirroring_verdict, share }
import ../bench
import ./thumbnail { Thumbnail }

pub table tone_of(verdict: Verdict) -> Literal {
  :mirrored(_) or :displaced => "danger"
  :aligned                   => "success"
  :one_sided or :undecided   => "muted"
}

pub view MirroringSection() {
  <section id="mirroring" class="finding">
    <header>
      <h2>"Underside"</h2>
      <span class="badge {tone_of(bench.mirroring.verdict)}">
        {mirroring_label(bench.mirroring.verdict)}
      </span>
    </header>
    <p class="verdict">{mirroring_verdict(bench.mirroring)}</p>
    if bench.mirroring.verdict != :one_sided {
      <div class="choices" role="radiogroup" aria-label="How to draw the underside">
        for fit in bench.mirroring.fits { <FitCard fit={fit}/> }
      </div>
      <small class="muted">
        "The underside is orange. The file doesn't give the board's edges, so the last two flips are about the middle of the top side's parts."
      </small>
    }
    if bench.board.bounds_of(:bottom) is not none {
      <label>
        <input
          type="checkbox"
          checked={bench.job.are_angles_from_below}
          on.change={bench.set_angles_from_below(checked)}
        />
        "Underside rotations are as seen from below"
      </label>
    }
  </section>
}

view FitCard(fit: Fit) {
  <label
    class="choice"
    class.best={bench.mirroring.verdict == :mirrored(fit.flip)}
    data-flip={fit.flip.name}
  >
    <span class="title">
      <input
        type="radio"
        name="flip"
        aria-label={fit.flip.label}
        checked={bench.job.flip == fit.flip}
        on.change={bench.set_flip(fit.flip)}
      />
      {fit.flip.label}
    </span>
    <Thumbnail board={fit.board}/>
    <span class="fact">
      <small>"In top's area"</small><b>{share(fit.inside, bench.mirroring.parts)}</b>
    </span>
    <span class="fact">
      <small>"Caps under ICs"</small><b>{share(fit.under_chips, bench.mirroring.capacitors)}</b>
    </span>
  </label>
}
