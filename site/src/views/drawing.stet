// What the drawings share.
import ../rules/money { Usd }
import ../rules/place { Place }

// The class that gives an element a place's color, as `--tone`.
pub table tone(place: Place) -> Literal {
  :offset             => "tone-offset"
  :secured            => "tone-secured"
  :general(:costs)    => "tone-costs"
  :general(:wages)    => "tone-wages"
  :general(:deposits) => "tone-deposits"
  :general(:taxes)    => "tone-taxes"
  :general(:ordinary) => "tone-ordinary"
  :general(:deferred) => "tone-deferred"
  :rejected           => "tone-rejected"
}

// Returns a length out of 100.
pub fn scaled(part: Usd, whole: Usd) -> F64 {
  if whole == 0 {
    0.0
  } else {
    (F64(part.units) * 10_000.0 / F64(whole.units)).round() / 100.0
  }
}
