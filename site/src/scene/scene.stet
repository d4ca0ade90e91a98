// A cutaway of the hotel that follows the car. All of scene/ draws in centimeters, with the sill at
// x = 0, the car to the left of it, and the lobby's floor at y = 0.
import ../rules/hoist { Drive, Hoist }
import ../rules/shaft
import ../rules/shift { Shift }
import ./building
import ./crowd
import ./machinery

// Where a height in millimeters is drawn.
pub fn y_of(height_mm: Int) -> F64 { F64(-height_mm) / 10.0 }

// The view follows the hoist and not the car, so that the car is seen to bounce. It looks ahead at
// speed, and upward at each end, where there's a wheel to see or only earth below.
fn camera_height(machine: Hoist) -> F64 {
  height = F64(machine.height) / 10_000.0
  look_ahead = F64(machine.speed) / 17_000.0
  to_an_end = min(height, F64(shaft.top_landing_mm) / 10.0 - height)
  look_up = (400.0 - to_an_end).clamp(0.0, 400.0) * 0.25
  height + look_ahead + look_up
}

pub view Scene(shift: Shift, lever_setting: Drive, chalk_mm: Int? = none) {
  live camera = camera_height(shift.car.machine)
  live spots = crowd.spots_of(shift)

  <svg class="scene" viewBox="-345 -500 690 780" role="img" aria-label="The elevator in its shaft">
    <building.Sky camera={@camera}/>
    <g transform="translate(0 {@camera.to_fixed(1)})">
      <building.Building/>
      <machinery.Winding machine={shift.car.machine} car_mm={shift.car.height_mm()}/>
      <machinery.Cabin car={shift.car} lever_setting={lever_setting}/>
      <g class="crowd"><crowd.Crowd shift={shift} spots={@spots}/></g>
      <machinery.Gate car={shift.car}/>
      <crowd.Badges shift={shift} spots={@spots}/>
      if chalk_mm is some(height) {
        <path class="chalk" d="M -310 0 H 40" transform="translate(0 {y_of(height)})"/>
      }
    </g>
  </svg>
}
