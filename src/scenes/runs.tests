// Made-up runs of a watched program, and how they're saved for `report` to load.
import codec
import json
import xxh
import server/scenarios { write_file }
import /src/fixtures { trace_of }
import /src/trace { Fingerprint, Position, Recording, Sample, Ticks, Trace }
import ./inputs { readings }

// Writes in.csv, and samples.json for a run on it.
pub fn write_run(contents: [u8], trace: Trace) {
  input = Fingerprint { size: contents.size, xxh64: codec.hex(xxh.xxh64(contents).be_bytes()) }
  write_file("in.csv", contents)
  write_file("samples.json", json.encode(Recording { input, trace }))
}

// A successful run. Each step is the clock, the ticks, the memory in KiB and the position.
pub fn measured(steps: [(Size, Ticks, Size, Position)]) -> Trace {
  samples = steps.map(((elapsed_ms, ticks, kib, position)) => {
    Sample { elapsed_ms, ticks, position, memory: kib * 1024 }
  })

  Trace { ..trace_of([]), samples }
}

// A successful run that was at each position by that tick.
pub fn trace_at(steps: [(Int, Position)]) -> Trace {
  samples = steps.map(((ticks, position)) => Sample { elapsed_ms: 0, ticks, position, memory: 0 })
  Trace { ..trace_of([]), samples }
}

// What a program spends while its offset rests at `at`.
pub data Stall { at: Size, ms: Int = 0, ticks: Int = 0, mib: Int = 0 }

// A stall that's spent on the processor.
pub fn busy(at: Size, ticks: Int) -> Stall { Stall { at, ms: 10 * ticks, ticks } }

// A successful run of a program of 20 MiB, which reads a buffer at a time and spends the same on
// each, apart from its stalls. With `closes`, a last sample shows that it has let go of everything.
pub fn steady_run(
  input_size: Size,
  buffer: Int,
  stalls: [Stall] = [],
  ticks_per_buffer: Int = 1,
  closes: Bool = false,
) -> Trace {
  var ms = 2, ticks = 0, kib = 20_480
  var steps: List<(Size, Ticks, Size, Position)> = [(1, 0, kib, :closed), (ms, 0, kib, :at(0))]
  for start in 0..input_size by buffer {
    offset: Size = min(start + buffer, input_size)
    (ms, ticks) = (ms + 10 * ticks_per_buffer, ticks + ticks_per_buffer)
    steps.push((ms, ticks, kib, :at(offset)))
    if stalls.last_where(stall => stall.at == offset) is some(stall) {
      (ms, ticks, kib) = (ms + stall.ms, ticks + stall.ticks, kib + 1024 * stall.mib)
      steps.push((ms, ticks, kib, :at(offset)))
    }
  }

  if closes { steps.push((ms + 10, ticks, 0, :closed)) }
  measured(steps)
}

// With a buffer of 100 bytes, the program stalls on the faulty monitor's two stretches.
pub fn write_slow_run() {
  write_run(
    readings(),
    trace_of([(2, 0), (8, 6100), (58, 6100), (66, 14_100), (166, 14_100), (172, 20_000)]),
  )
}

// A run on `statuses`. It waits on the wind, works on the gusts, and grows on the clipped readings.
pub fn waiting_and_growing() -> Trace {
  measured([
    (1, 0, 2048, :closed),
    (41, 3, 10240, :at(0)),
    (61, 5, 10240, :at(512)),
    (81, 7, 10240, :at(1024)),
    (91, 8, 15872, :at(1024)),
    (111, 10, 15872, :at(1536)),
    (131, 12, 15872, :at(2048)),
    (3131, 12, 15872, :at(2048)),
    (3151, 14, 15872, :at(2560)),
    (3171, 16, 15872, :at(3072)),
    (3191, 18, 15872, :at(3584)),
    (3211, 20, 15872, :at(4096)),
    (3711, 70, 15872, :at(4096)),
    (3731, 72, 15872, :at(4608)),
    (3751, 74, 15872, :at(5120)),
    (3771, 76, 15872, :at(5632)),
    (3781, 77, 36352, :at(5632)),
    (3801, 79, 20992, :at(6144)),
    (3821, 81, 20992, :at(6656)),
    (3841, 83, 20992, :at(7168)),
    (3861, 85, 20992, :at(7680)),
    (3871, 86, 27136, :at(7680)),
    (3891, 88, 27136, :at(8192)),
    (3910, 89, 0, :closed),
  ])
}
