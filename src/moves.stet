// Random places for the searches to try a turbine at. The site's exact rules then judge them.
import math { tau }
import random { Rng }
import ./extent { Extent }
import ./geometry { Grid, Point, every_point }
import ./survey { Survey }
import ./vector { Vector }

// Suggests a point anywhere on the site, which may not be usable. Nooks and fences get a large
// share, since good layouts are pressed against them, and they reach the smallest patches.
pub fn anywhere(land: Survey, edit rng: Rng) -> Point? {
  grid = land.fences.grid
  match rng.below(4) {
    0 => rng.choice(land.nooks)
    1 => match (try rng.choice(land.fences.all)).moved_out(1.0) {
      :line(line) => (line.start + line.along * (line.length * rng.float())).point(grid)
      :arc(arc) => (arc.center + Vector.toward(tau * rng.float()) * arc.radius).point(grid)
    }
    else => {
      Extent { southwest, northeast } = land.property
      size = northeast - southwest
      (southwest + Vector { x: size.x * rng.float(), y: size.y * rng.float() }).point(grid)
    }
  }
}

// Suggests a point of the grid that's about `reach` millimeters from this one.
pub fn near(point: Point, reach: F64, grid: Grid, edit rng: Rng) -> Point? {
  // On a coarse grid, a short step would only ever come back to the same point.
  step = if grid == every_point { reach } else { max(reach, F64(grid) / 2.0) }
  (Vector.of(point) + Vector { x: rng.normal(), y: rng.normal() } * step).point(grid)
}

const jump_chance = 0.25

// Suggests another place for a turbine. A step is from `short_step` of the spacing to all of it.
pub fn jump_or_step(
  land: Survey,
  from: Point,
  spacing: Int,
  short_step: F64,
  edit rng: Rng,
) -> Point? {
  if rng.chance(jump_chance) { return anywhere(land, edit rng) }
  near(from, F64(spacing) * short_step.pow(rng.float()), land.fences.grid, edit rng)
}
