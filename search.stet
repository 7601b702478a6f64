// Shares each call of a calculation among all of its answers.

import ./budget { Budget, Options }
import ./field { Field, Residue }
import ./progress { Outcome, Point, Progress }
import ./sampler { Sample, Sampler }

// How the search for each answer ended, and the counts of all of the calls.
pub data Report { answers: List<Outcome>, samples: Size, skipped: Size }

// A budget that runs out is reported and isn't a failure. So callers have nothing to catch, and
// can't mistake the failure of a calculation that runs a search of its own for this one's.
pub fn search<E>(
  count: Size,
  calculation: fn(Field, Residue) -> List<Residue>? fails E,
  options: Options,
) -> Report fails E {
  var sampler = Sampler.new(options), answers = List.filled(count, Progress.new(options))
  while answers.any(answer => answer.is_open()) {
    field = sampler.fresh_field() else return report(answers, sampler, :primes)
    for edit answer in answers { answer.start_prime(field) }
    if not sample_prime(field, edit answers, edit sampler, calculation) { break }
  }

  report(answers, sampler, :samples)
}

// Any answer that's still open was stopped by the budget that's been spent.
fn report(answers: [Progress], sampler: Sampler, spent: Budget) -> Report {
  Report {
    answers: answers.map(answer => answer.outcome() else :stopped(spent)),
    samples: sampler.samples,
    skipped: sampler.skipped,
  }
}

// Samples under one prime for as long as any answer needs it, or until there are too many skips in
// a row. Returns false if the budget for samples runs out first.
fn sample_prime<E>(
  field: Field,
  edit answers: [Progress],
  edit sampler: Sampler,
  calculation: fn(Field, Residue) -> List<Residue>? fails E,
) -> Bool fails E {
  while answers.any(answer => answer.needs_sample()) {
    match sampler.fresh_sample(field, answers.size, calculation) {
      :sampled(sample) => share(field, sample, edit answers)
      :too_many_skips => return true
      :out_of_samples => return false
    }
  }

  true
}

fn share(field: Field, sample: Sample, edit answers: [Progress]) {
  for i, edit answer in answers { answer.add(Point { field, x: sample.x, y: sample.ys[i] }) }
}
