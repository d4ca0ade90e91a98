// The whole shaft at a glance: where the car is, who is ringing, and where the riders want to go.
import icons { Icon }
import ../rules/guests { Guest }
import ../rules/shaft { Floor }
import ../rules/shift { Shift }
import ../words

pub view Tower(shift: Shift) {
  live percent = F64(shift.car.height_mm()) * 100.0 / F64(shaft.top_floor * shaft.story_mm)

  <section class="tower" aria-label="Calls">
    <ol>
      for floor in reverse 1..=shaft.top_floor { <Story floor={floor} shift={shift}/> }
    </ol>
    <i class="car" style.bottom="{@percent.round_to(2)}%"></i>
  </section>
}

view Story(floor: Floor, shift: Shift) {
  live queue = shift.queue_at(floor)
  live is_urgent = @queue.any(guest => shift.is_about_to_leave(guest))
  live leaving = shift.guests.count(guest => guest.place == :aboard and guest.to == floor)

  <li class.wanted={@queue.size + @leaving > 0} class.urgent={@is_urgent}>
    <span class="sign" title={words.floor_title(floor)}>{shaft.sign(floor)}</span>
    <span class="calls">
      if @leaving > 0 { <b class="leaving">"{@leaving} out"</b> }
      if @queue.size > 0 {
        <b class="ringing">
          "{@queue.size} in"
          if @is_urgent {
            <span class="warning" role="img" aria-label="About to take the stairs">
              <Icon name={icons.triangle_alert}/>
            </span>
          }
        </b>
        <span class="clocks">
          for guest in @queue {
            <PatienceClock guest={guest} seconds={shift.seconds_left(guest)}/>
          }
        </span>
      }
    </span>
  </li>
}

// A disc that empties as a waiting guest's patience runs out.
view PatienceClock(guest: Guest, seconds: Int) {
  live label = "{guest.name} has {words.minutes(seconds)} of patience left"

  <i
    class="clock"
    role="img"
    aria-label={@label}
    title={@label}
    style.--left="{(seconds * 100).ceil_div(guest.kind.patience)}%"
  ></i>
}
