// Finds the most likely parameters by Newton's method. The log-likelihood is concave, so any peak
// is the highest.

import ./information { Covariance, Information }
import ./links { Links }
import ./model { Parameters, Sample, Term }

// Ordinary results take fewer than 10 steps. This only keeps rounding from causing an endless loop.
const max_steps = 1000

// The search ends after a step whose length, in standard errors, has a square below this.
const tolerance = 1e-13

// A step leans on no sample less than this, or rounding alone could send a barely known item far.
const least_step_weight = 1e-13

// This only stands in for a weight that has underflowed, and gives a standard error of about 1e100.
const least_final_weight = 1e-200

// Each tier's strengths have a mean of 0.
pub data Solution { parameters: Parameters, covariance: Covariance }

// Returns none if rounding kept the search from settling.
pub fn most_likely(samples: [Sample], links: Links, terms: [Term]) -> Solution? {
  var parameters =
    try climb(Parameters.all_equal(links.tier_of.size, samples), samples, links, terms)
  parameters.center(links)
  solver = Information.new(parameters, samples, least_final_weight).factor(links, terms)
  Solution { parameters, covariance: solver.covariance(links) }
}

fn climb(take start: Parameters, samples: [Sample], links: Links, terms: [Term]) -> Parameters? {
  var parameters = take start
  for _ in 0..max_steps {
    gradient = parameters.gradient(samples)
    solver = Information.new(parameters, samples, least_step_weight).factor(links, terms)
    step = solver.solve(gradient)
    squared_length = step.dot(gradient)
    if not squared_length.is_finite() { return none }
    parameters = advanced(parameters, step, samples)
    if squared_length < tolerance { return parameters }
  }

  none
}

// Takes the step, or halves it until it's an improvement. In this model a Newton step that changes
// no odds by more than a factor of e is always one, even if the gain is too small to measure.
fn advanced(parameters: Parameters, step: Parameters, samples: [Sample]) -> Parameters {
  var largest_change = 0.0
  for sample in samples {
    largest_change = max(largest_change, step.lead(sample.pairing).abs())
  }

  largest_change += step.tie.abs()

  var scale = 1.0
  if largest_change > 1.0 {
    before = parameters.log_likelihood(samples)
    while scale * largest_change > 1.0
        and moved(parameters, step, scale).log_likelihood(samples) <= before {
      scale /= 2.0
    }
  }

  moved(parameters, step, scale)
}

fn moved(parameters: Parameters, step: Parameters, scale: F64) -> Parameters {
  var next = copy parameters
  next.add_scaled(step, scale)
  next
}
