// The findings in words, for both the page and its report.
import ./unit_evidence { Rating, Trial, Weighing }

pub data Check { key label: Text, figure: Text, rating: Rating }

pub fn checks_of(trial: Trial) -> List<Check> {
  var checks: List<Check> = [
    Check {
      label: "Board, at least",
      figure: "{rounded(trial.width)} × {rounded(trial.height)} mm",
      rating: trial.size_rating(),
    },
    Check {
      label: "Parts overlapping",
      figure: "{trial.colliding} of {trial.board.placed.size}",
      rating: trial.overlap_rating(),
    },
    Check {
      label: "Area covered",
      figure: if trial.coverage < 0.1 { "under 0.1%" } else { "{rounded(trial.coverage)}%" },
      rating: trial.coverage_rating(),
    },
  ]
  if trial.hint is some(hint) {
    checks.push(Check {
      label: "The file mentions",
      figure: hint.label.lower_ascii(),
      rating: trial.hint_rating(),
    })
  }

  checks
}

fn rounded(number: F64) -> Text {
  if number < 100.0 { number.to_fixed(1) } else { number.round().to_int_clamped().with_commas() }
}

pub fn units_verdict(weighing: Weighing) -> Text {
  best = weighing.likeliest.label
  match weighing.confidence {
    :clear => "{best} fit far better than the others."
    :narrow => "{best} fit best, but only just. Check with the customer."
    :tied => "{best} tie with another unit, so the evidence can't decide. Ask the customer."
    :poor => "No unit fits well. {best} fit least badly. Ask the customer."
  }
}
