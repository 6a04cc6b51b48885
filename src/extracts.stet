// Small files for reproducing a slowdown: the header, and whole records from one suspect.
import ./input { Input }
import ./profile { Bins, Profile }
import ./range { Range }
import ./records { Format, Span }

// The whole range if it's small enough, and otherwise about `limit` bytes where it cost the most.
pub fn costliest_part(profile: Profile, range: Range, limit: Int) -> Range {
  require range.from < range.to <= profile.input_size
  claim range.from <= result.from < result.to <= range.to
  claim if range.size() <= limit { result == range }

  if range.size() <= limit { return range }
  bins = profile.bins_of(range)
  width = max(limit / profile.bin_size, 1)

  // A tie goes to the earlier part, which keeps what leads up to the cost.
  var cost = profile.cost_in(Bins { from: bins.from, to: bins.from + width })
  var best_cost = cost, best_start = bins.from
  for start in bins.from + 1..bins.to - width + 1 {
    cost += profile.costs[start + width - 1] - profile.costs[start - 1]
    if cost > best_cost {
      best_cost = cost
      best_start = start
    }
  }

  best = profile.bytes_of(Bins { from: best_start, to: best_start + width })
  Range { from: max(best.from, range.from), to: min(best.to, range.to) }
}

// The ranges of the input that make up an extract, in order.
fn pieces(header: Range, records: Range) -> (Range, Range) {
  require header.from == 0
  claim result.0 == header

  // Each byte of the records is there exactly once, even if they begin with the header.
  claim every offset in 0..max(header.to, records.to) {
    result.1.has(offset) == (records.has(offset) and not header.has(offset))
  }

  (header, Range { from: max(records.from, header.to), to: max(records.to, header.to) })
}

// Whether the bytes are the header of the source, if it has one, and then whole records of it:
// those of the span, but without the header again.
pub spec fn is_extract(
  bytes: [u8],
  source: [u8],
  format: Format,
  header: Span?,
  records: Span,
) -> Bool {
  header_end = header?.range.to else 0
  from = max(records.range.from, header_end)
  format.is_header(source, header)
    and format.is_whole(source, records)
    and from <= records.range.to
    and bytes == source[..header_end] + source[from..records.range.to]
}

pub fn contents(input: Input, header: Span?, records: Span) -> List<u8> {
  claim never uses files except [files.read]
  claim every source: List<u8>, format: Format {
    if succeeds
        and input.holds(source)
        and format.is_header(source, header)
        and format.is_whole(source, records) {
      is_extract(result, source, format, header, records)
    }
  }

  (top, body) = pieces(header?.range else Range { from: 0, to: 0 }, records.range)
  input.read(top) + input.read(body)
}

pub fn file_name(rank: Int, input_name: Str) -> Text { labeled("{rank}", input_name) }

pub fn combined_file_name(input_name: Str) -> Text { labeled("all", input_name) }

// An extract keeps the input's extension, since importers often go by it.
fn labeled(label: Str, input_name: Str) -> Text {
  (folders, name) = input_name.cut_last('/')
  (_, extension) = (name else folders).cut_last('.')
  if extension is some(letters) and letters.bytes.all(byte => byte.is_letter() or byte.is_digit()) {
    "extract-{label}.{letters}"
  } else {
    "extract-{label}"
  }
}
