# Notes

## Rules that must always hold
1. Every processor tick, millisecond and byte of growth that was measured is assigned to a byte range or
   to an unplaced total. None is lost, and none is counted twice, with or without `--one-reader`.
2. The range that a tick is assigned to holds whatever the program could have been working on, if it
   reads no further ahead than the stated buffer, and `--one-reader` is true if it's given. It can't
   cover work that no sample shows, as on bytes whose descriptor has been closed, or was only open
   between two samples.
3. A suspect range is widened backward by the stated buffer size, as far as the start of the file.
4. Stretches that each stand out, with a quiet buffer between them, are separate suspects. A stretch
   stands out if it's unbroken and reaches the minimum alone, and a buffer is quiet if no part of it is
   costly.
5. An extract holds only whole records, copied byte for byte, with the header kept. I'm told whenever it's
   only part of its suspect.
6. `--combine` adds an extract that has every record of the numbered extracts once, and no other. The
   numbered extracts are the same with and without it.
7. Line numbers and extracts come from the very bytes that the program read, or I'm told that they
   can't.
8. My input and my earlier results are never overwritten, and a program that I attach to is never
   disturbed. An input that's refused starts nothing and writes nothing.
9. One run's samples give all three reports, each just as the run would have given it.

## Other rules that a user would notice
**Measuring**
- Time and memory are those of the program and all its descendants.
- A started program shares the tool's standard streams. At SIGINT, SIGTERM or SIGHUP it gets a second
  to exit, then SIGTERM, and ten seconds later SIGKILL. Its descendants aren't signaled. If the tool is
  killed outright, so is the program.
- If the input is open more than once, the descriptor that last moved is followed. Copies at one offset
  count as one. A busy process that has the input open above 0 may be working at any of its own offsets
  above 0, and any other busy process at anyone's, as it may be fed through a pipe. While that leaves
  different offsets, time is unplaced.
- With `--one-reader`, cost is only unplaced for that if several descriptors moved at once, the one
  that's followed changed, or a busy process that has the input open above 0 has no descriptor at the
  followed offset.
- Under `clock` and `memory`, cost is placed again from the first sample that shows one offset, though
  ticks may not be yet.
- Samples that were saved before there was a `--one-reader` or a `--by` still load. Each has one position,
  which serves for every measure, and the oldest are placed as if `--one-reader` were given.
- A rise in memory after a fall counts in full.
- The input may be moved or removed during a run. If it's changed, even by an append, there's no report.
- While the offset rests at the end of an open input, time goes to the last buffer, and a note warns
  of a suspect there. Once the input is closed, time is unplaced.

**Suspects**
- Read-ahead is allowed for twice: when cost is spread, and again when a suspect is widened. So a
  suspect starts up to two buffers before the offset at which the program stalled.
- The typical rate is the median. For that alone, time with an unclear position is shared by the parts
  that got no other, unless no more than two buffers got any.
- In the sum that decides on a second look for brief stalls, cheap parts take nothing off. The second look
  uses the same typical rate as the first.
- Wherever a rule or a note's limit counts ticks, 10 ms or 1 MiB stands for a tick.
- Stretches that would overlap once they're widened are one suspect.
- A cheaper stretch between two that rule 4 separates goes with the earlier if it adds to that, and has a
  quiet buffer after it.
- A program that exits with 0 is taken to have read everything, since skipping looks just like very
  quick reading. There's a note if that may be all that makes a suspect.
- Unless the program is known to have exited with 0, which an attach can't tell, the input from four
  buffers past its last offset is left out of every comparison. If most of its time went to input beyond
  that offset, its furthest offset is used. What it had handled before an attach is left out too. But
  at least five buffers are compared, or five bins if those are larger, so that a hang stands out.

**Records and fields**
- A record is a row of CSV, whose quoted fields may hold line breaks. A quote is only special at the start
  of a field. Malformed records and bytes that aren't UTF-8 are accepted.
- Lines count from 1 with the header. Byte offsets count from 0.
- Fields are compared by value, by a number's first digit and size, by shape (9 for digits, a for
  letters, ? for other than printable ASCII) and by length. Records are also compared by their number
  of fields, and those after the first 16,384 are only counted. The margin that a suspect was widened by
  counts on neither side. A record that several stretches share counts in the first.
- Values of over 256 bytes are told apart by those bytes and a 64-bit hash of the whole.
- The 32 different values that make a column's clues rarer are counted in the whole input under the header,
  margins and unread parts included. That limit is only for values, so a size, a shape or a length, and thus
  an empty field, needn't be twice as common as each other.
- The report has at most ten differences, and three for a column. Those that more stretches share
  come first.

**Results**
- Resident memory is plotted, and listed for each suspect, under every measure.
- The note about waiting for over half of the run is only for `cpu`. The one about too little time to
  measure is left out under `memory`, where the others speak of growth and sizes.
- Under `memory`, if no growth is placed but `clock` would place some time, the note says that memory
  didn't grow while the offset could be followed, and not that the program may use mmap or pread.
- The note about a partial extract, the one about a suspect at the input's start and the one about a suspect
  at its end come together, in that order.
- The notes that name another measure end a `cpu` report, `clock` first. Unlisted suspects count on both
  sides, and so do those that a second look finds.
- The folder for `--out` has to be new or empty. One with no report.txt is incomplete.
- The costliest part of a suspect is rounded out to whole records, so an extract can be larger than
  `--extract-size`. There's one note for all partial extracts, and the size that it gives is that of the
  largest listed suspect, by its row's range.
- In the combined extract, records are told apart by where they are in the input, so two with the same bytes
  both go in. When a first or a last record keeps its end of that file, the rest of its suspect stays in order.
- The combined extract's row in the report counts lines, not records, and unlike the other rows it includes
  the header.
