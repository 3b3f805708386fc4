// Moves the new turbines to raise the yearly output, by simulated annealing.
import parallel
import random { Rng }
import ./estimate { Estimate }
import ./layout { Layout, is_on_site, my_yield }
import ./moves
import ./rearrange { rearrange }
import ./survey { Survey }
import ./tuning { Tuning, cooled }
import ./wakes { Solver }

// Each run rearranges the turbines with one of these. Soft runs find the best arrangements, but on
// a nearly full site only the stiff ones may get the turbines apart again.
const first_stiffnesses = [1.0, 3.0, 9.0, 27.0]

// A run has this many to rearrange the turbines, and as many again to polish the layout.
const rounds_per_effort = 20
const tries_per_turn = 16

// A turbine that moves alone needs more rounds to come across a small gap, and they cost little.
const lone_rounds_per_effort = 400

// The loss that a move may well be allowed, as a share of one turbine's yield.
const first_temperature = 0.003
const last_temperature = 0.00002

// The shortest steps, as shares of the spacing. The longest is the whole spacing.
const first_short_step = 0.1
const last_short_step = 0.002

pub fn improve(start: Layout, land: Survey, solver: Solver, tuning: Tuning) -> Layout {
  claim is_on_site(result, start.site) and result.size() == start.size()
  claim not (my_yield(solver, start) > my_yield(solver, result))

  rounds = rounds_per_effort * tuning.effort
  best_run(start, land, solver, Scope { rearranges: true, held: 0, rounds }, tuning.seed)
}

// Adds a turbine in the best gap that's found, and moves no other. It's none if there's no gap.
pub fn with_one_more(layout: Layout, land: Survey, solver: Solver, tuning: Tuning) -> Layout? {
  claim if result is some(fuller) {
    is_on_site(fuller, layout.site) and fuller.size() == layout.size() + 1
  }

  estimate = Estimate(solver, layout.turbines(), layout.site.neighbors_turbines())
  nook = try land.nooks_left_by(layout).max_by(nook => estimate.worth(nook))
  var fuller = layout
  if not fuller.add(nook) { panic("there's room at every nook") }

  rounds = lone_rounds_per_effort * tuning.effort
  scope = Scope { rearranges: false, held: layout.added.size, rounds }
  best_run(fuller, land, solver, scope, tuning.seed)
}

// After any rearranging, the first `held` of the new turbines stay where they are. Each other gets
// a turn in every round.
data Scope { rearranges: Bool, held: Size, rounds: Int }

// The estimate steers several runs, and the full solver picks the best, or `start` if none beats
// it.
fn best_run(start: Layout, land: Survey, solver: Solver, scope: Scope, seed: Int) -> Layout {
  claim is_on_site(result, start.site) and result.size() == start.size()
  claim not (my_yield(solver, start) > my_yield(solver, result))

  annealed = parallel.filled_by(first_stiffnesses.size, run => {
    var rng = random.stream(seed, run)
    rearranged = if scope.rearranges {
      rearrange(start, land, solver, first_stiffnesses[run], scope.rounds, edit rng)
    } else {
      none
    }

    anneal(rearranged else start, land, solver, scope, edit rng)
  })

  var best = start
  for layout in annealed { best = better(best, layout, solver) }
  best
}

pub fn better(take a: Layout, take b: Layout, solver: Solver) -> Layout {
  claim identical(result, old a) or identical(result, old b)
  claim every other in [old a, old b] { not (my_yield(solver, other) > my_yield(solver, result)) }

  if b.total_yield(solver) > a.total_yield(solver) { b } else { a }
}

fn anneal(start: Layout, land: Survey, solver: Solver, scope: Scope, edit rng: Rng) -> Layout {
  claim is_on_site(result, start.site) and result.size() == start.size()

  Scope { held, rounds, .. } = scope
  var layout = start, estimate = Estimate(solver, start.turbines(), start.site.neighbors_turbines())
  free_yield = solver.free_yield()
  for round in 0..rounds {
    temperature = free_yield * cooled(first_temperature, last_temperature, round, rounds)
    short_step = cooled(first_short_step, last_short_step, round, rounds)
    for index in held..layout.added.size {
      slot = layout.site.existing.size + index
      estimate.lift(slot)
      var worth = estimate.worth(layout.added[index])
      for _ in 0..tries_per_turn {
        target = moves.jump_or_step(
          land,
          layout.added[index],
          layout.site.spacing,
          short_step,
          edit rng,
        ) else continue
        if not layout.has_room(target, index) { continue }
        new_worth = estimate.worth(target)
        if new_worth - worth > temperature * rng.float().ln() and layout.move(index, target) {
          worth = new_worth
        }
      }

      estimate.place(slot, layout.added[index])
    }
  }

  layout
}
