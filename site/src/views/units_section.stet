// The three units side by side, with the evidence for each.
import icons { Icon }
import ../rules/unit_evidence { Rating, Trial }
import ../rules/wording { checks_of, units_verdict }
import ../bench
import ./thumbnail { Thumbnail }

pub view UnitsSection() {
  <section id="units" class="finding">
    <header>
      <h2>"Units"</h2>
      <UnitsBadge/>
      <ConfirmButton/>
    </header>
    <p>
      <span class="verdict">{units_verdict(bench.weighing)}</span> <span class="muted">
        " A mil is a thousandth of an inch."
      </span>
    </p>
    <div class="choices" role="radiogroup" aria-label="Units to draw in">
      for trial in bench.weighing.trials { <TrialCard trial={trial}/> }
    </div>
    <details>
      <summary>"How this is weighed"</summary>
      <p>
        "A plausible board is 10 to 400 mm long. At most a fifth of its parts overlap, and they "
        "cover 1% to 80% of its busier side. The further a unit is from that, the more counts "
        "against it. Parts with no size count only toward the board's size. A unit that's "
        "written after every placed position is inferred, whatever counts against it."
      </p>
    </details>
  </section>
}

// app.stet lets only this view confirm the units, so keep it to this one button.
pub view ConfirmButton() {
  fn toggle_confirmation() {
    if bench.job.is_confirmed() {
      bench.try_unit(bench.reading.unit)
    } else {
      bench.confirm_units()
    }
  }

  <button
    class="small end"
    class.primary={not bench.job.is_confirmed()}
    on.click={toggle_confirmation()}
  >
    if bench.job.is_confirmed() {
      "Withdraw confirmation"
    } else {
      "Confirm {bench.reading.unit.label.lower_ascii()}"
    }
  </button>
}

pub view UnitsBadge(...span) {
  <span class="badge {if bench.job.is_confirmed() { "success" } else { "warning" }}" ...>
    {bench.units_label}
  </span>
}

view TrialCard(trial: Trial) {
  <label class="choice" data-unit={trial.unit.name}>
    <span class="title">
      <input
        type="radio"
        name="unit"
        aria-label={trial.unit.label}
        checked={bench.reading.unit == trial.unit}
        on.change={bench.try_unit(trial.unit)}
      />
      {trial.unit.label}
    </span>
    <Thumbnail board={trial.board}/>
    for check in checks_of(trial) {
      <span class="fact">
        <small>{check.label}</small> <RatingIcon rating={check.rating}/> <b>{check.figure}</b>
      </span>
    }
  </label>
}

view RatingIcon(rating: Rating) {
  <span
    class="rating rating-{rating.name}"
    role="img"
    aria-label={rating.label}
    data-tip={rating.label}
  >
    match rating {
      :unknown => <Icon name={icons.minus}/>
      :fine => <Icon name={icons.check}/>
      :doubtful => <Icon name={icons.triangle_alert}/>
      :implausible | :impossible => <Icon name={icons.x}/>
    }
  </span>
}
