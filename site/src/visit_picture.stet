// The two drawings of a visit: its time, and the households that share its fee. A household has the
// same color in both.
import ../../share/money { Usd }
import ../../src/visits { SharedVisit }
import ./wording { dollars }

pub view TimeBar(visit: SharedVisit) {
  live booked = visit.terms.length - visit.minutes_left

  <div class="time">
    <div class="bar" aria-hidden="true">
      for place in visit.round {
        sharer = visit.sharers[place]
        <span
          class="paint-{place % 6}"
          style.width="{F64(100 * sharer.minutes) / F64(visit.terms.length)}%"
        ></span>
      }
    </div>
    <p>
      <span>"{wording.length(@booked)} of {wording.length(visit.terms.length)} booked "</span>
      if visit.stage is :upcoming {
        <strong>
          if visit.minutes_left == 0 { "Full" } else { "{wording.length(visit.minutes_left)} free" }
        </strong>
      }
    </p>
  </div>
}

pub view Houses(visit: SharedVisit) {
  <HouseRow
    shares={visit.sharers.map(sharer => sharer.share)}
    names={visit.sharers.map(sharer => if sharer.is_us { Text("You") } else { sharer.name })}
    next_share={visit.next_share}
  />
}

pub view HouseRow(shares: List<Usd>, names: List<Text> = [], next_share: Usd? = none) {
  <ol class="houses" aria-label="Shares of the call-out fee">
    for place, share in shares key place {
      <li class="paint-{place % 6}"><House share={share} name={names.get(place) else ""}/></li>
    }
    if next_share is some(share) {
      <li class="vacant"><House share={share} name="Next to join"/></li>
    }
  </ol>
}

view House(share: Usd, name: Str) {
  <svg class="house" viewBox="0 0 64 56" aria-hidden="true">
    <path class="roof" d="M43 8h6v13h-6z"/>
    <path class="wall" d="M11 25h42v31H11z"/>
    <path class="roof" d="M5 27 32 4l27 23z"/>
    <path class="roof" d="M19 37h10v19H19z"/>
    <path class="window" d="M36 35h10v10H36z"/>
  </svg>
  <strong>"{dollars(share)} "</strong>
  <span>{name}</span>
}
