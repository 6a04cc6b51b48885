// Runs for tests to analyze.
import ./ledger { Ledger }
import ./measure { Measure }
import ./profile { Profile }
import ./trace { Sample, Trace }

// A successful run that had read to each offset by that tick. Its memory is the tick, in KiB.
pub fn trace_of(steps: [(Int, Size)]) -> Trace {
  samples = steps.map(((ticks, offset)) => {
    Sample { elapsed_ms: ticks * 10, ticks, position: :at(offset), memory: ticks * 1024 }
  })

  Trace { was_attached: false, ending: :exited(0), samples }
}

pub fn profile_of(trace: Trace, buffer: Int, input_size: Size, measure: Measure = :cpu) -> Profile {
  Profile.of(trace, Ledger.of(trace.samples, measure, buffer, input_size), buffer, input_size)
}
