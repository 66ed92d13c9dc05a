// The two drawings of a visit: its time, and the households that share its fee. A household has the
// same color in both.
import ../../src/visits { SharedVisit }
import ./wording { dollars }

pub view TimeBar(visit: SharedVisit) {
  live booked = visit.terms.length - visit.minutes_left

  <div class="time">
    <div class="bar" aria-hidden="true">
      for place, sharer in visit.sharers {
        <span
          class="paint-{place % 6}"
          style.width="{F64(100 * sharer.minutes) / F64(visit.terms.length)}%"
        ></span>
      }
    </div>
    <p>
      <span>"{wording.length(@booked)} of {wording.length(visit.terms.length)} booked "</span>
      if visit.stage is :upcoming {
        <strong>
          if visit.minutes_left == 0 { "Full" } else { "{wording.length(visit.minutes_left)} free" }
        </strong>
      }
    </p>
  </div>
}

pub view Houses(visit: SharedVisit) {
  <ol class="houses" aria-label="Shares of the call-out fee">
    for place, sharer in visit.sharers {
      <li class="paint-{place % 6}">
        <House/>
        <strong>"{dollars(sharer.share)} "</strong>
        <span>
          if sharer.is_us { "You" } else { {sharer.name} }
        </span>
      </li>
    }
    if visit.next_share is some(share) {
      <li class="vacant">
        <House/><strong>"{dollars(share)} "</strong><span>"Next to join"</span>
      </li>
    }
  </ol>
}

pub view House() {
  <svg class="house" viewBox="0 0 64 56" aria-hidden="true">
    <path class="roof" d="M43 8h6v13h-6z"/>
    <path class="wall" d="M11 25h42v31H11z"/>
    <path class="roof" d="M5 27 32 4l27 23z"/>
    <path class="roof" d="M19 37h10v19H19z"/>
    <path class="window" d="M36 35h10v10H36z"/>
  </svg>
}
