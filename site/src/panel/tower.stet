// The whole shaft at a glance: where the car is, who is ringing, and where the riders want to go.
import ../rules/shaft { Floor }
import ../rules/shift { Shift }
import ../words

pub view Tower(shift: Shift) {
  live percent = F64(shift.car.height_mm()) * 100.0 / F64(shaft.top_floor * shaft.story_mm)

  <section class="tower" aria-label="Calls">
    <ol>
      for floor in reverse 1..=shaft.top_floor { <Story floor={floor} shift={shift}/> }
    </ol>
    <i class="car" style.bottom="{@percent.round_to(2)}%"></i>
  </section>
}

view Story(floor: Floor, shift: Shift) {
  live ringing = shift.guests.count(guest => guest.place == :waiting and guest.from == floor)
  live leaving = shift.guests.count(guest => guest.place == :aboard and guest.to == floor)

  <li class.wanted={@ringing + @leaving > 0}>
    <span class="sign" title={words.floor_title(floor)}>{shaft.sign(floor)}</span>
    <span class="calls">
      if @leaving > 0 { <b class="leaving">"{@leaving} out"</b> }
      if @ringing > 0 { <b class="ringing">"{@ringing} in"</b> }
    </span>
  </li>
}
