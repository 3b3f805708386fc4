// Makes room for one more turbine on a site that looks full. It drops one in too close to the rest,
// and jostles them all, more and more gently, until they've pushed each other apart.
import parallel
import random { Rng }
import ./crowd { Crowd }
import ./layout { Layout, is_on_site }
import ./moves
import ./survey { Survey }
import ./tuning { Tuning, cooled }

// The first steps of each attempt, as shares of the spacing. Long ones find a new arrangement of a
// few turbines, and short ones keep the good rows that a sweep made of many.
const first_steps = [0.4, 0.3, 0.25, 0.2, 0.15, 0.1, 0.07, 0.05]
const last_step = 0.001
const rounds_per_effort = 1000
const jump_chance = 0.1

pub fn one_more(layout: Layout, land: Survey, tuning: Tuning) -> Layout? {
  claim if result is some(fuller) {
    is_on_site(fuller, layout.site) and fuller.size() == layout.size() + 1
  }

  attempts = parallel.filled_by(first_steps.size, attempt => {
    var rng = random.stream(tuning.seed, attempt)
    jostle(layout, land, first_steps[attempt], rounds_per_effort * tuning.effort, edit rng)
  })

  attempts.filter_map(attempt => attempt).first()
}

fn jostle(layout: Layout, land: Survey, first_step: F64, rounds: Int, edit rng: Rng) -> Layout? {
  claim if result is some(fuller) {
    is_on_site(fuller, layout.site) and fuller.size() == layout.size() + 1
  }

  site = layout.site
  var points = layout.added + [try rng.choice(land.nooks)]
  var crowd = Crowd(site.spacing, site.standing() + points)
  for round in 0..rounds {
    step = cooled(first_step, last_step, round, rounds)
    temperature = 0.1 * step * step
    for edit point in points {
      target = if rng.chance(jump_chance) {
        moves.anywhere(land, edit rng) else continue
      } else {
        moves.near(point, step * F64(site.spacing) * rng.float(), site.grid, edit rng) else continue
      }

      crowd.remove(point)
      worse_by = crowd.pressure(target) - crowd.pressure(point)
      if worse_by < -temperature * rng.float().ln() and site.allows(target) { point = target }
      crowd.add(point)
    }

    if not points.any(point => crowd.is_cramped(point)) { return layout.with_added(points) }
  }

  none
}
