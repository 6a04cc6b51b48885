# Notes

## Open questions about the spec
- Cheaper stretches add up across any dip of two ticks, however long it is. So stalls or rises that each miss
  the minimum, and that recur all through a quick import, can still make one suspect of most of the input.
  That leaves no time outside it, so the one-tick minimum isn't tried. Should it be, for such a suspect?

## Rules that must always hold
1. Every processor tick that was measured is assigned to a byte range or to an unplaced total. None
   is lost, and none is counted twice, with or without `--one-reader`.
2. The range that a tick is assigned to holds whatever the program could have been working on, if it
   reads no further ahead than the stated buffer, and `--one-reader` is true if it's given. It can't
   cover work that no sample shows, as on bytes whose descriptor has been closed, or was only open
   between two samples.
3. A suspect range is widened backward by the stated buffer size, as far as the start of the file.
4. An extract holds only whole records, copied byte for byte, with the header kept.
5. My input and my earlier results are never overwritten, and a program that I attach to is never
   disturbed.
6. Line numbers and extracts come from the very bytes that the program read, or I'm told that they
   can't.
7. An input that's refused starts nothing and writes nothing.
8. Every measured millisecond, and every byte of growth, is assigned to a byte range or to an unplaced
   total, exactly once.
9. One run's samples give all three reports, each just as the run would have given it.
10. The combined extract has every record of the numbered extracts once, and no other.
11. The numbered extracts are the same with and without `--combine`.
12. Stretches that each stand out, with a quiet buffer between them, are separate suspects.
13. I'm told whenever an extract is only part of its suspect.

## Other rules that a user would notice
**Measuring**
- Time and memory are those of the program and all its descendants. Memory that they share is counted
  for each. A process that's orphaned between two samples is missed.
- A process that no other in the family waits for, such as an orphan, loses its time since the last
  sample. If its parent ignores SIGCHLD, children too brief to be sampled may be missed for two samples.
- The watch ends when the program itself does, even if its descendants run on. So an importer that's
  started in the background and left there isn't measured. Attach to the importer.
- A started program shares the tool's standard streams. At SIGINT, SIGTERM or SIGHUP it gets a second
  to exit, then SIGTERM, and ten seconds later SIGKILL. Its descendants aren't signaled. If the tool is
  killed outright, so is the program.
- If the input is open more than once, the descriptor that last moved is followed. Copies at one offset
  count as one. A busy process that has the input open above 0 may be working at any of its own offsets
  above 0, and any other busy process at anyone's, as it may be fed through a pipe. While that leaves
  different offsets, time is unplaced.
- With `--one-reader`, time is only unplaced for that if several descriptors moved at once, the one
  that's followed changed, or a busy process that has the input open above 0 has no descriptor at the
  followed offset. Samples from before there was such an option are always placed that way.
- Under `--by clock` and `--by memory`, waiting is work. Cost is unplaced while the family has the input
  open at different offsets above 0, even if no process is busy, and `--one-reader` places it as it would
  a tick. It's placed again from the first sample that shows one offset, though ticks may not be yet.
  Samples from before there was a `--by` are placed by the positions that they have.
- Growth is the rise in resident memory from one saved sample to the next. A fall costs nothing, a rise
  after a fall counts in full, and what's held at the first sample isn't growth.
- Samples whose clock goes backward are refused, under every measure. So are those with over 292 years
  or 8 EiB of growth, which can't be counted, but only under that measure.
- A seek forward can't be told from reading. A file that's read twice is charged for both readings.
- The input may be moved or removed during a run. If it's changed, even by an append, there's no report.
- The input isn't hashed before a run, so a change that keeps its size and time isn't noticed.
- While the offset rests at the end of an open input, time goes to the last buffer, and a note warns
  of a suspect there. Once the input is closed, time is unplaced.

**Suspects**
- Read-ahead is allowed for twice: when cost is spread, and again when a suspect is widened. So a
  suspect starts up to two buffers before the offset at which the program stalled.
- An interval's cost is shared equally by its bytes, so a longer line gets more. An interval with no
  tick shares the next tick, but milliseconds and growth are never shared with earlier intervals.
- A stretch is costly if it costs over `--factor` times the median rate, by at least five ticks in all.
  So if most of the file is slow, that counts as typical.
- Under `cpu` and `clock`, that minimum is one tick if the input outside the costly stretches that five
  would give passes the threshold by over a tenth of the placed time, and by at least half a second. Cheap
  parts take nothing off that sum. The typical rate stays the same, and a note's count goes by this too.
- Only the measure that `--by` chooses makes a suspect. Wherever a rule or a note's limit counts ticks,
  10 ms or 1 MiB stands for a tick. Resident memory is plotted, and listed for each, under every measure.
- Stretches that would overlap once they're widened are one suspect.
- A stretch stands out if it's unbroken and reaches the minimum alone, and a buffer is quiet if no part of
  it is costly. Cheaper stretches add up across any dip of up to two ticks. One that lies between two
  that rule 12 separates goes with the earlier if it adds to that, and has a quiet buffer after it.
- A program that exits with 0 is taken to have read everything, since skipping looks just like very
  quick reading. There's a note if that may be all that makes a suspect.
- Unless the program is known to have exited with 0, which an attach can't tell, the input from four
  buffers past its last offset is left out of every comparison. If most of its time went to input beyond
  that offset, its furthest offset is used. What it had handled before an attach is left out too. But
  at least five buffers are compared, or five bins if those are larger, so that a hang stands out.
- For the median alone, time with an unclear position is shared by the parts that got no other,
  unless no more than two buffers got any.

**Records and fields**
- A record is a row of CSV, whose quoted fields may hold line breaks.
- Lines end with LF or CR LF, and count from 1 with the header. Byte offsets count from 0.
- A quote is only special at the start of a field. Malformed records and bytes that aren't UTF-8 are
  accepted.
- Fields are compared by value, by a number's first digit and size, by shape (9 for digits, a for
  letters, ? for other than printable ASCII) and by length. Records are also compared by their number
  of fields, and those after the first 16,384 are only counted. The margin that a suspect was widened by
  counts on neither side. A record that several stretches share counts in the first.
- Values of over 256 bytes are told apart by those bytes and a 64-bit hash of the whole.
- A long record takes no more memory than a few times its size, however many suspects share it.
- In a column with over 32 different values, a value that stands out in only one stretch is a clue only
  if it's at least twice as common there as each other value. The 32 are counted in the whole input
  under the header, margins and unread parts included. This is only for values: a size, a shape or a
  length, and so an empty field, can be a clue without that.
- The report has at most ten differences, and three for a column. Those that more stretches share
  come first.

**Results**
- The note about waiting for over half of the run is only for `cpu`. The one about too little time to
  measure is left out under `memory`, where the others speak of growth and sizes.
- Under `memory`, if no growth is placed but `clock` would place some time, the note says that memory
  didn't grow while the offset could be followed, and not that the program may use mmap or pread.
- The note about a partial extract, the one about a suspect at the input's start and the one about a suspect
  at its end come together, in that order. The second goes by the widened range, and not by the row's.
- A `cpu` report ends with a note for each other measure, `clock` first, that would find suspects whose
  widened ranges share no byte with any of its own. Unlisted suspects count on both sides.
- The folder for `--out` has to be new or empty. One with no report.txt is incomplete.
- A suspect that's larger than `--extract-size` has its costliest part extracted. That's rounded out to
  whole records, so an extract can be larger. If any is then only a part, one note gives the size in bytes
  of the largest listed suspect, by its row's range.
- `--combine` saves extract-all, if there's a suspect: the header once, and then the numbered extracts'
  records in the table's order. A record that's in several goes with the costliest. Records are told apart
  by where they are in the input, so two with the same bytes both go in.
- Two records would stop being the same whole records if they were moved, so each keeps its end of that
  file, and the rest of its suspect stays in order.
  - The input's last record goes last if it has no line ending, or a quote that's never closed. Whatever
    came after it would become part of it.
  - Under `--no-header`, the input's first record goes first if it begins with a byte-order mark. Anywhere
    else, the mark would become part of its first field, and a quote after it wouldn't count.
- Its row in the report counts lines, not records, and unlike the other rows it includes the header.
