// Finds the most likely parameters by Newton's method. The log-likelihood is concave, so any peak
// is the highest.

import ./covariance { Covariance }
import ./exact_solver { ExactSolver }
import ./information { Information, least_weight }
import ./links { Links }
import ./model { Parameters, Sample, Term }
import ./rough_solver

// A step's length is in standard errors. The search is near the peak once the square of that is
// below the first of these, and at the peak once it's below the second.
const near_peak = 1e-6
const at_peak = 1e-13

// The search starts at the most damping, which is enough to keep any step short.
const max_damping = 1.0

// Damping rises by multiplying, which would leave 0 where it was. So a rise starts from at least
// this, which is too little to slow a step.
const min_damping = 1e-9

// A step that had to be cut multiplies the damping by the size of the cut, and by this to spare.
const damping_rise = 2.0

// A whole step divides the damping by this, so ten of them make it a million times smaller.
const damping_fall = 4.0

// Each tier's strengths have a mean of 0.
pub data Solution { parameters: Parameters, covariance: Covariance }

// The search goes through these in order, but goes back if a step shows that it moved on too soon.
type Phase =
  // Far from the peak, a plain step can throw an item with few results a long way off, and still
  // gain more than that loses. So steps are damped.
  | approaching(damping: F64)
  // Near the peak, steps are plain.
  | closing_in
  // The last step hardly moved, but it may have been rough. Only an exact one can confirm the peak.
  | confirming

// Returns none if the search hasn't settled after `max_steps`.
pub fn most_likely(samples: [Sample], links: Links, terms: [Term], max_steps: Size) -> Solution? {
  var parameters = Parameters.all_equal(links.tier_of.size, samples)
  var phase = Phase.approaching(max_damping)
  for _ in 0..max_steps {
    gradient = parameters.gradient(samples)
    information = Information.new(parameters, samples, phase.damping(), phase.floor(samples.size))
    confirming_solver = if phase is :confirming {
      ExactSolver.new(information, links, terms)
    } else {
      none
    }

    step = confirming_solver?.solve(gradient)
      else rough_solver.solve(information, gradient, links, terms)
      else ExactSolver.new(information, links, terms).solve(gradient)

    squared_length = information.squared_move(parameters, step)
    if not squared_length.is_finite() { return none }
    if confirming_solver is some(solver) and squared_length < at_peak {
      // Taking this step too removes the error that a rough one left.
      advance(edit parameters, step, 1.0, links)
      return Solution { parameters, covariance: Covariance.new(solver, links) }
    }

    scale = improving_scale(parameters, step, samples)
    advance(edit parameters, step, scale, links)
    phase = phase.next(scale, squared_length)
  }

  none
}

fn Phase.damping(self) -> F64 {
  match self {
    :approaching(damping) => damping
    :closing_in | :confirming => 0.0
  }
}

// What's added to each weight. A group that's barely held may have thousands of results that say
// nothing, and their least weights together would slow it to a crawl. So the steps that close in on
// the peak share one among them all.
fn Phase.floor(self, sample_count: Size) -> F64 {
  match self {
    :approaching(_) | :confirming => least_weight
    :closing_in => least_weight / F64(sample_count)
  }
}

// `squared_length` is that of the whole step, and `scale` is the share of the step that was taken.
fn Phase.next(self, scale: F64, squared_length: F64) -> Phase {
  // A damped step can be short anywhere.
  if squared_length < at_peak and self is not :approaching(_) { return :confirming }
  if squared_length < near_peak { return :closing_in }
  damping = next_damping(@damping(), scale)
  if damping > 0.0 { :approaching(damping) } else { :closing_in }
}

// Damping slows the items that large counts pull both ways to a crawl. So it only rises after a
// step that had to be cut, and falls after any other.
fn next_damping(damping: F64, scale: F64) -> F64 {
  if scale < 1.0 {
    min(max(damping, min_damping) * damping_rise / scale, max_damping)
  } else {
    damping / damping_fall
  }
}

fn advance(edit parameters: Parameters, step: Parameters, scale: F64, links: Links) {
  parameters.add_scaled(step, scale)

  // A whole tier can drift so far from 0 that its leads would be lost in rounding.
  parameters.center(links)
}

// Halves a step until the likelihood is still rising at its end. Comparing likelihoods would let an
// item jump back and forth over its peak for a tiny gain, and large counts would round small gains
// away. In this model a Newton step that changes no odds by more than a factor of e always gains.
fn improving_scale(parameters: Parameters, step: Parameters, samples: [Sample]) -> F64 {
  var largest_change = 0.0
  for sample in samples {
    largest_change = max(largest_change, step.lead(sample.pairing).abs())
  }

  largest_change += step.tie.abs()

  var scale = 1.0
  while scale * largest_change > 1.0
      and moved(parameters, step, scale).gradient(samples).dot(step) < 0.0 {
    scale /= 2.0
  }

  scale
}

fn moved(parameters: Parameters, step: Parameters, scale: F64) -> Parameters {
  var next = copy parameters
  next.add_scaled(step, scale)
  next
}
