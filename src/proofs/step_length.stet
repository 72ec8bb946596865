// Why a step's length stays in range.

part of crosshair

proof fn crossing_is_bounded(spacing: F64, rate: F64, finest: F64) {
  require 1e-30 <= finest <= spacing <= 1e30, 1e-12 <= rate <= 1.01
  claim 1e-31 <= spacing / rate <= 2e42 and spacing / rate >= 0.9 * finest >= 0.5 * finest
}

proof fn neighbor_is_bounded(volume: Volume, normal: Vec3) {
  require is_unit(normal)

  spec length = volume.cells_to_grid(normal).max_abs_component()
  claim length >= 1e-31 and length >= 0.5 * volume.finest_spacing()

  prove is_short(normal)
  prove normal.max_abs_component() >= 0.55
  part_is_bounded(normal.x, volume.spacing[0], volume.finest_spacing())
  part_is_bounded(normal.y, volume.spacing[1], volume.finest_spacing())
  part_is_bounded(normal.z, volume.spacing[2], volume.finest_spacing())
}

proof fn part_is_bounded(part: F64, spacing: F64, finest: F64) {
  require 1e-30 <= finest <= spacing <= 1e30, part.abs() <= 1.01
  claim (part * spacing).abs() <= 2e30
  claim if part.abs() >= 0.55 { (part * spacing).abs() >= 0.5 * finest }
}

proof fn share_is_bounded(step: F64, whole: F64) {
  require 1e-31 <= step <= whole <= 2e42
  claim 0.0 <= step / whole <= 1.0
}
