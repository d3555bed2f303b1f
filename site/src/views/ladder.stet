// Draws one claim as a bar whose slices flow to their places in the line.
import icons { Icon }
import ../rules/estimate { Outcome }
import ../rules/place { Place, places }
import ../words/figures { dollars }
import ./drawing { scaled, tone }

// The drawing is stretched to the height of the rungs, so these only set its proportions.
const rung_height = 100.0
const height = rung_height * F64(places.size)

// `from` and `to` are where its upper edge starts and ends.
data Ribbon { key place: Place, from: F64, to: F64, thickness: F64 }

// The ribbons start as one bar, a rung high, and each ends in the middle of its own rung.
fn ribbons(outcome: Outcome) -> List<Ribbon> {
  var found = List<Ribbon>(), from = (height - rung_height) / 2.0
  for index, place in places {
    amount = outcome.amount_at(place)
    if amount == 0 { continue }
    thickness = scaled(amount, outcome.ranked.debt.amount)
    to = (F64(index) + 0.5) * rung_height - thickness / 2.0
    found.push(Ribbon { place, from, to, thickness })
    from += thickness
  }

  found
}

pub view Ladder(outcome: Outcome) {
  <div class="ladder">
    <svg viewBox="0 0 100 {height}" preserveAspectRatio="none" aria-hidden="true">
      for ribbon in ribbons(outcome) {
        (from, to, thickness) = (ribbon.from, ribbon.to, ribbon.thickness)
        rise = from - to
        <g class={tone(ribbon.place)}>
          <path d="M10 {from} C55 {from} 45 {to} 100 {to} v{thickness} c-55 0 -45 {rise} -90 {rise} z"/>
          <rect x="0" y={from} width="10" height={thickness}/>
        </g>
      }
    </svg>
    <ol aria-label="The claim’s places in line">
      for i, place in places key i { <Rung outcome={outcome} place={place}/> }
    </ol>
  </div>
}

pub view EmptyLadder() {
  <ol aria-label="The places in line">
    for i, place in places key i {
      <li class="rung"><Marker place={place}/>{place.title()}</li>
    }
  </ol>
}

view Rung(outcome: Outcome, place: Place) {
  (amount, paid) = (outcome.amount_at(place), outcome.paid_at(place))

  <li class="rung {tone(place)}" class.taken={amount > 0}>
    <Marker place={place}/>
    <span class="name">{place.title()}</span>
    if amount > 0 {
      <strong>{dollars(amount)}</strong>
      if place.is_payable() {
        <div class="payment">
          <div class="gauge unpaid">
            <div class="paid" style.width="{scaled(paid, amount)}%"></div>
          </div>
          <small>"pays {dollars(paid)}"</small>
        </div>
      }
    }
  </li>
}

pub view Marker(place: Place) {
  <span class="rank" aria-hidden="true">
    match place {
      :offset => <Icon name={icons.arrow_left_right}/>
      :secured => <Icon name={icons.lock}/>
      :general(class) => "{class.rank()}"
      :rejected => <Icon name={icons.x}/>
    }
  </span>
}
