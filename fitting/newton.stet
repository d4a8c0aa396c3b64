// Finds the most likely parameters by Newton's method. The log-likelihood is concave, so any peak
// is the highest.

import ./information { Covariance, Information }
import ./links { Links }
import ./model { Parameters, Sample, Term }

// Ordinary results take fewer than 10 steps. This only keeps rounding from causing an endless loop.
const max_steps = 1000

// The search ends after a step whose length, in standard errors, has a square below this.
const tolerance = 1e-13

// Far from the peak, a plain step can throw an item with few results a long way off. So the first
// steps are damped, and then less for as long as they succeed.
const most_damping = 0.1

// Each tier's strengths have a mean of 0.
pub data Solution { parameters: Parameters, covariance: Covariance }

// Returns none if rounding kept the search from settling.
pub fn most_likely(samples: [Sample], links: Links, terms: [Term]) -> Solution? {
  var parameters =
    try climb(Parameters.all_equal(links.tier_of.size, samples), samples, links, terms)
  parameters.center(links)
  solver = Information.new(parameters, samples, 0.0).factor(links, terms)
  Solution { parameters, covariance: solver.covariance(links) }
}

fn climb(take start: Parameters, samples: [Sample], links: Links, terms: [Term]) -> Parameters? {
  var parameters = take start, damping = most_damping
  for _ in 0..max_steps {
    gradient = parameters.gradient(samples)
    step = Information.new(parameters, samples, damping).factor(links, terms).solve(gradient)
    squared_length = step.dot(gradient)
    if not squared_length.is_finite() { return none }
    scale = improving_scale(parameters, step, samples)
    parameters.add_scaled(step, scale)
    if squared_length < tolerance and damping == 0.0 { return parameters }
    damping = if scale < 1.0 {
      most_damping
    } else if squared_length < 1e-6 {
      0.0
    } else {
      damping / 4.0
    }
  }

  none
}

// Halves a step until it's an improvement. In this model a Newton step that changes no odds by more
// than a factor of e is always one, even if the gain is too small to measure.
fn improving_scale(parameters: Parameters, step: Parameters, samples: [Sample]) -> F64 {
  var largest_change = 0.0
  for sample in samples {
    largest_change = max(largest_change, step.lead(sample.pairing).abs())
  }

  largest_change += step.tie.abs()

  var scale = 1.0
  if largest_change > 1.0 {
    before = parameters.log_likelihood(samples)
    while scale * largest_change > 1.0
        and moved(parameters, step, scale).log_likelihood(samples) <= before {
      scale /= 2.0
    }
  }

  scale
}

fn moved(parameters: Parameters, step: Parameters, scale: F64) -> Parameters {
  var next = copy parameters
  next.add_scaled(step, scale)
  next
}
