# Reviews

## 2027-01-09, of a2a2020

**Tried, and found right**
- 1,500 generated files, with four separators, quoted line breaks, CR LF and unended last records. Given
  `--separator`, every numbered and combined extract matched Python's CSV reader, as did the combined row's lines.
- Each numeric option at its limits, an empty input, odd file names, links, and samples through a pipe.
- An input that's moved, replaced or cut short during a run.
- A piped importer, a file that's read twice, `nohup`, SIGINT, and the tool watching itself.
- The program's arguments, limits and signal masks. `report` gave the same files as the run.

Below, readings.csv is what `python3 demo/readings.py` prints: 40 MiB, with storms near lines 120,000, 470,000
and 815,000.

### Bugs, worst first

**1. A program that reads its header and then uses mmap or pread has all its time blamed on the first lines,
with no warning.**

    # mapped.py
    import math, mmap, sys
    f = open(sys.argv[1], "rb"); header = f.readline()
    for line in iter(mmap.mmap(f.fileno(), 0, prot=mmap.PROT_READ).readline, b""):
        if b"wind" in line: [math.log10(1 + n) for n in range(3000)]

    tmp/main run readings.csv --out out -- python3 mapped.py readings.csv

- Right: README.md says that it "can't place the work of a program that uses mmap or pread ... and the report
  says so". Without the `f.readline()`, the report does say so.
- Seen: one suspect, lines 1-196, with 94.8% of the time at 222078x, and no note at all. Its extract has no wind
  record, and doesn't reproduce the slowdown. Yet the program exited with 0, and its offset never passed 8,192.
  One `os.read` of 4,096 bytes and then `os.pread` for the rest gives the same.

**2. One stray quote makes a report take gigabytes, until there's no report.**

    # lines.py: reads line by line, and has a slow record in every 10,000
    import sys, time
    for n, line in enumerate(open(sys.argv[1])):
        if n % 10000 == 5000:
            end = time.process_time() + 0.1
            while time.process_time() < end: pass

    sed '1001s/,ok/,"ok/' readings.csv > quote.csv
    tmp/main run quote.csv --out out --buffer 8K -- python3 lines.py quote.csv

- Right: a report in seconds, with its note about the quote and `--no-quotes`. NOTES.md says that malformed
  records are accepted. With `--no-quotes`, reporting on the same samples takes 0.5 s and 13 MiB.
- Seen: 15 s and 7.7 GiB, for a 40 MiB file with 97 suspects. With 46 suspects it's 3.7 GiB, even under `--top 1`.
  With 3,000,000 rows (120 MiB, a tenth of a year), on a machine with 24 GiB, the tool died about 80 s after the
  program ended, presumably for lack of memory. It left only samples.json, and printed nothing, so the user
  never hears of the quote. Take care in repeating that one.

**3. Attaching by a thread's id, as `top -H` and htop show them, gives a false report.**

    # threaded.py
    import runpy, threading, time
    def work(): print(threading.get_native_id(), flush=True); time.sleep(1.5)
    threading.Thread(target=work).start(); runpy.run_path("demo/importer.py")

    python3 threaded.py readings.csv &
    tmp/main attach readings.csv THE_ID_IT_PRINTS --out out --buffer 8K

- Right: refuse the id, or watch its process. NOTES.md says that the watch ends when the program does, and that
  time is that of the program and all its descendants.
- Seen: "watching process ...", and then "The program ended after 1.35 s" while the importer ran on, so two of
  the three storms were missed. And where the thread started the importer as a child, 0 ticks were measured,
  and the note blamed mmap and pread.

### For the owner to decide
Each of these follows from a gap or a rule that README.md or NOTES.md names, but could hurt a user.

- **A wrong guess of the separator cuts records, with no warning.** Take `# export`, then `id|level|flag|note`,
  then rows whose note is quoted and has line breaks. The extracts began and ended inside a note. The same
  happened with spaces as separators, and with five of the 1,500 generated files, which were well formed. In
  extract-all.csv, a cut record's open quote swallowed the next suspect's first lines. Should the report name the
  separator that it guessed?
- **A title or a blank line above the header is taken for the header.** With `# exported 2026` above the demo's
  readings, the extracts have no column names, and an importer that skips the title fails on them with a KeyError.
  The report still says "each with the header". Should there be a way to say how many lines to keep?
- **A fall and a rise at one offset hide each other,** since only two samples are saved there. An importer held
  300 MiB, and at one record freed it, waited 0.2 s and took 200 MiB. `--by memory` found nothing, and said "Memory
  didn't grow while the program's offset could be followed." Should the lowest sample be saved too?
- **A `touch` of the input loses the whole run,** samples included, though no byte changed. The other way round,
  `cp -p` of other bytes with the same size and time went unnoticed, and the extract had the wrong records. Should
  the input be hashed before a run?
- **An importer that's started in the background and orphaned at once** is measured at 0 ticks, as NOTES.md says.
  But the notes speak of mmap and of waiting, and not of that.
- **UTF-16 without its mark** gives extracts that end in half a character, with no note.
- **A program that seeks at random makes the report slow.** On a 1 GB file with `--buffer 8K`, a 20 s run added
  about 3 s to the report. At that rate, an hour's run would add about eight minutes.
