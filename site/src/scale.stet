// A scale that has room for both millimeters and meters. It's even near level, and squeezed further
// out. The gauge and the report share it.

// The scale is nearly even out to about this far.
const knee_mm = 8.0

// Where a step falls, from -1 at `reach_mm` below the landing to 1 at as far above it.
pub fn share(step_mm: Int, reach_mm: Int) -> F64 {
  (F64(step_mm.clamp(-reach_mm, reach_mm)) / knee_mm).asinh() / (F64(reach_mm) / knee_mm).asinh()
}

expect [-5000, 0, 1600].map(step => share(step, 1600)) == [-1.0, 0.0, 1.0]
expect share(30, 1600).is_near(0.339, 0.001)
