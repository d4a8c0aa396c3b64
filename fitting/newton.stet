// Finds the most likely parameters by Newton's method. The log-likelihood is concave, so any peak
// is the highest.

import ./information { Covariance, Information, least_weight }
import ./links { Links }
import ./model { Parameters, Sample, Term }

// The search ends at a step whose length, in standard errors, has a square below this.
const tolerance = 1e-13

// Each tier's strengths have a mean of 0.
pub data Solution { parameters: Parameters, covariance: Covariance }

// Returns none if the search hasn't settled after `max_steps`.
pub fn most_likely(samples: [Sample], links: Links, terms: [Term], max_steps: Size) -> Solution? {
  var parameters = Parameters.all_equal(links.tier_of.size, samples)
  var damping = 1.0, seems_settled = false
  for _ in 0..max_steps {
    gradient = parameters.gradient(samples)
    floor = weight_floor(samples.size, is_closing_in: damping == 0.0 and not seems_settled)
    information = Information.new(parameters, samples, damping, floor)

    // Only an exact solve can confirm the peak, and its factors also give the covariance.
    rough_step = if seems_settled {
      none
    } else {
      information.solve_roughly(gradient, links, terms)
    }

    step = rough_step else {
      solver = information.factor(links, terms)
      exact_step = solver.solve(gradient)
      if seems_settled and information.squared_move(parameters, exact_step) < tolerance {
        // The step before may have been rough, and this one removes what that left.
        parameters.add_scaled(exact_step, 1.0)
        parameters.center(links)
        return Solution { parameters, covariance: solver.covariance(links) }
      }

      exact_step
    }

    squared_length = information.squared_move(parameters, step)
    if not squared_length.is_finite() { return none }
    scale = improving_scale(parameters, step, samples)
    parameters.add_scaled(step, scale)

    // A whole tier can drift so far from 0 that its leads would be lost in rounding.
    parameters.center(links)
    seems_settled = damping == 0.0 and squared_length < tolerance
    damping = next_damping(damping, scale, squared_length)
  }

  none
}

// A group that's barely held may have thousands of results that say nothing, and their least
// weights together would slow it to a crawl. So the steps that close in on the peak share one among
// them all.
fn weight_floor(sample_count: Size, is_closing_in: Bool) -> F64 {
  if is_closing_in { least_weight / F64(sample_count) } else { least_weight }
}

// Far from the peak, a plain step can throw an item with few results a long way off, and still gain
// more than that loses. But damping slows the items that large counts pull both ways to a crawl. So
// it rises after a step that had to be cut, falls after one that didn't, and ends near the peak.
fn next_damping(damping: F64, scale: F64, squared_length: F64) -> F64 {
  if squared_length < 1e-6 { return 0.0 }
  if scale < 1.0 { min(max(damping, 1e-9) * 2.0 / scale, 1.0) } else { damping / 4.0 }
}

// Halves a step until the likelihood is still rising at its end. Comparing likelihoods would let an
// item jump back and forth over its peak for a tiny gain, and large counts would round small gains
// away. In this model a Newton step that changes no odds by more than a factor of e always gains.
fn improving_scale(parameters: Parameters, step: Parameters, samples: [Sample]) -> F64 {
  var largest_change = 0.0
  for sample in samples {
    largest_change = max(largest_change, step.lead(sample.pairing).abs())
  }

  largest_change += step.tie.abs()

  var scale = 1.0
  while scale * largest_change > 1.0
      and moved(parameters, step, scale).gradient(samples).dot(step) < 0.0 {
    scale /= 2.0
  }

  scale
}

fn moved(parameters: Parameters, step: Parameters, scale: F64) -> Parameters {
  var next = copy parameters
  next.add_scaled(step, scale)
  next
}
