# Notes

## Open questions about the spec
- **Is the read-ahead allowed for once or twice?** The spec asks for it when cost is spread, and
  again when a suspect is widened. Both are done, so a suspect starts up to two buffers before the
  offset at which the program stalled.
- **Whose work is it when the offset rests at the end of the input?** It may be the last records', or
  work that comes after reading. While the file is open it's charged to the last buffer, and the
  report warns of that. Once the file is closed it's unplaced.
- **What is a record?** The spec only speaks of lines, fields and a header. It's taken to be a row of
  CSV, whose quoted fields may hold line breaks.

## Rules that must always hold
1. Every processor tick that was measured is assigned to a byte range or to an unplaced total. None
   is lost, and none is counted twice.
2. The range that a tick is assigned to holds whatever the program could have been working on, if it
   reads no further ahead than the stated buffer.
3. A suspect range is widened backward by the stated buffer size, as far as the start of the file.
4. An extract holds only whole records, copied byte for byte, with the header kept.
5. My input and my earlier results are never overwritten, and a program that I attach to is never
   disturbed.
6. Line numbers and extracts come from the very bytes that the program read, or I'm told that they
   can't.
