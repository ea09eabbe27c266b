// Why a child's slips of one kind are cleared. Each copy's latest explanation is kept apart from
// the rest, so that taking it back takes back nothing else, and no file can bring it in again.
import json { Json }
import ./tally { Source, Tally }

// The slips that a copy knew of when it was explained there, or none once she's put back. Each of
// those events takes the copy's next number.
pub data Explanation is Json { number: Size, slips: Tally }

pub data Clearings is Json {
  // Those that were cleared for good: by practice, or by an explanation that another has followed.
  settled: Tally,
  latest: Map<Source, Explanation> = Map(),
}

fn Clearings.number(self, source: Str) -> Size { @latest.get(source)?.number else 0 }

pub fn Clearings.explain(edit self, source: Source, slips: Tally) {
  if @latest.get(source) is some(earlier) { @settled.merge(earlier.slips) }
  @latest[source] = Explanation { number: @number(source) + 1, slips }
}

pub fn Clearings.take_back(edit self, source: Source) {
  @latest[source] = Explanation { number: @number(source) + 1, slips: Tally() }
}

pub spec fn Clearings.has_heard(self, other: Clearings) -> Bool {
  @settled.covers(other.settled)
    and every source, explanation in other.latest { explanation.number <= @number(source) }
}

// Whether it clears the nth slip that `source` signed, for a copy that already has `known`.
pub spec fn Clearings.clears(self, source: Source, nth: Size, known: Clearings) -> Bool {
  nth <= @settled.share(source) or any explainer, explanation in @latest {
    explanation.number > known.number(explainer) and nth <= explanation.slips.share(source)
  }
}

// Returns the slips that the other clears here: those that it has settled, and those of each
// explanation that's new to this copy.
pub fn Clearings.merge(edit self, other: Clearings) -> Tally {
  claim every source: Source {
    every nth: Size {
      (nth <= result.share(source)) == other.clears(source, nth, old self)
    }
  }

  claim @has_heard(other) and @has_heard(old self)
  claim if (old self).has_heard(other) {
    identical(self, old self) and identical(result, other.settled)
  }

  var cleared = other.settled
  @settled.merge(other.settled)
  for source, explanation in other.latest {
    invariant every explainer: Source {
      not _rest.has(explainer) or @number(explainer) == (old self).number(explainer)
    }

    invariant every signer: Source {
      every nth: Size {
        (nth <= cleared.share(signer))
          == (nth <= other.settled.share(signer) or any explainer, heard in other.latest {
            not _rest.has(explainer)
              and heard.number > (old self).number(explainer)
              and nth <= heard.slips.share(signer)
          })
      }
    }

    if explanation.number > @number(source) {
      cleared.merge(explanation.slips)
      @latest[source] = explanation
    }
  }

  cleared
}

pub fn Clearings.is_within(self, cleared: Tally) -> Bool {
  cleared.covers(@settled) and @latest.all((_, explanation) => cleared.covers(explanation.slips))
}
