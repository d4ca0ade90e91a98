// The scene has room for eight in the car and eight on a landing. Any more who are aboard or at the
// car's floor are listed over it, each with their picture and all that their badge would say.
import ../rules/guests { Guest }
import ../rules/shaft
import ../rules/shift { Shift }
import ../words
import ./crowd
import ./figures { Figure }
import ./lineup

pub view Overflow(shift: Shift) {
  <div class="overflow">
    <Others title="Also aboard" line={shift.riders()} shift={shift}/>
    <Others title="Also waiting" line={shift.queue_at(shift.car.floor())} shift={shift}/>
  </div>
}

view Others(title: Str, line: List<Guest>, shift: Shift) {
  if line.size > lineup.most_in_line {
    <div class="others" role="group" aria-label={title} tabindex="0">
      <p>"{title}: {line.size - lineup.most_in_line}"</p>
      <ul>
        for guest in line[lineup.most_in_line..] {
          <li data-mood={crowd.mood_of(guest, shift)}>
            <svg viewBox="-90 -185 180 190" aria-hidden="true">
              <Figure kind={guest.kind} name={guest.name}/>
            </svg>
            <span class="who">{guest.name}</span>
            <b>"±{guest.kind.tolerance_mm}"</b>
            <span>"to {shaft.sign(guest.to)},"</span>
            <span>{words.minutes(shift.seconds_left(guest))}</span>
          </li>
        }
      </ul>
    </div>
  }
}
