// How far a listing has reached, and when it goes further.
import locale
import ../../share/circles { Circle, Schedule }

// The circles that have been reached are filled in.
pub view Rings(reach: Circle, ...svg) {
  <svg class="rings" viewBox="0 0 100 100" role="img" aria-label="Reach: {reach.title}" ...>
    for circle in Circle.all.reversed() {
      radius = 16 * (Int(circle) + 1)
      <circle
        class="{circle.name}"
        class.reached={Int(circle) <= Int(reach)}
        cx="50"
        cy={98 - radius}
        r={radius}
      />
    }
  </svg>
}

pub view Timeline(schedule: Schedule, reach: Circle, field: Str, is_closed: Bool = false) {
  <div class="timeline">
    <Rings reach={reach}/>
    <ol>
      for circle in Circle.all {
        is_reached = Int(circle) <= Int(reach)
        opens = locale.date_time(schedule.opens_to(circle))
        <li class="{circle.name}" class.reached={is_reached}>
          <b>
            match circle {
              :field => "{field}"
              :company => "The whole company"
              :dealers => "Outside dealers"
            }
          </b>
          <small>
            if is_reached {
              "Since {opens}"
            } else if is_closed {
              "Never reached"
            } else {
              "From {opens}"
            }
          </small>
        </li>
      }
    </ol>
  </div>
}

pub view ReachBadge(reach: Circle) {
  <span class="badge circle {reach.name}">
    match reach {
      :field => "Field only"
      :company => "Company-wide"
      :dealers => "Open to dealers"
    }
  </span>
}
