# Reviews

## 2027-01-09, of a2a2020

**Tried, and found right**
- 1,500 generated files, with four separators, quoted line breaks, CR LF and unended last records. Given
  `--separator`, every numbered and combined extract matched Python's CSV reader, as did the combined row's lines.
- Each numeric option at its limits, an empty input, odd file names, links, and samples through a pipe.
- An input that's moved, replaced or cut short during a run.
- A piped importer, a file that's read twice, `nohup`, SIGINT, and the tool watching itself.
- The program's arguments, limits and signal masks. `report` gave the same files as the run.

Below, readings.csv is what `python3 demo/readings.py` prints: 40 MiB, with storms near lines 120,000, 470,000
and 815,000.

### Bugs, worst first

**1. A program that reads its header and then uses mmap or pread has all its time blamed on the first lines,
with no warning.**

    # mapped.py
    import math, mmap, sys
    f = open(sys.argv[1], "rb"); header = f.readline()
    for line in iter(mmap.mmap(f.fileno(), 0, prot=mmap.PROT_READ).readline, b""):
        if b"wind" in line: [math.log10(1 + n) for n in range(3000)]

    tmp/main run readings.csv --out out -- python3 mapped.py readings.csv

- Right: README.md says that it "can't place the work of a program that uses mmap or pread ... and the report
  says so". Without the `f.readline()`, the report does say so.
- Seen: one suspect, lines 1-196, with 94.8% of the time at 222078x, and no note at all. Its extract has no wind
  record, and doesn't reproduce the slowdown. Yet the program exited with 0, and its offset never passed 8,192.
  One `os.read` of 4,096 bytes and then `os.pread` for the rest gives the same.

**2. One stray quote makes a report take gigabytes, until there's no report.**

    # lines.py: reads line by line, and has a slow record in every 10,000
    import sys, time
    for n, line in enumerate(open(sys.argv[1])):
        if n % 10000 == 5000:
            end = time.process_time() + 0.1
            while time.process_time() < end: pass

    sed '1001s/,ok/,"ok/' readings.csv > quote.csv
    tmp/main run quote.csv --out out --buffer 8K -- python3 lines.py quote.csv

- Right: a report in seconds, with its note about the quote and `--no-quotes`. NOTES.md says that malformed
  records are accepted. With `--no-quotes`, reporting on the same samples takes 0.5 s and 13 MiB.
- Seen: 15 s and 7.7 GiB, for a 40 MiB file with 97 suspects. With 46 suspects it's 3.7 GiB, even under `--top 1`.
  With 3,000,000 rows (120 MiB, a tenth of a year), on a machine with 24 GiB, the tool died about 80 s after the
  program ended, presumably for lack of memory. It left only samples.json, and printed nothing, so the user
  never hears of the quote. Take care in repeating that one.

**3. Attaching by a thread's id, as `top -H` and htop show them, gives a false report.**

    # threaded.py
    import runpy, threading, time
    def work(): print(threading.get_native_id(), flush=True); time.sleep(1.5)
    threading.Thread(target=work).start(); runpy.run_path("demo/importer.py")

    python3 threaded.py readings.csv &
    tmp/main attach readings.csv THE_ID_IT_PRINTS --out out --buffer 8K

- Right: refuse the id, or watch its process. NOTES.md says that the watch ends when the program does, and that
  time is that of the program and all its descendants.
- Seen: "watching process ...", and then "The program ended after 1.35 s" while the importer ran on, so two of
  the three storms were missed. And where the thread started the importer as a child, 0 ticks were measured,
  and the note blamed mmap and pread.

### For the owner to decide
Each of these follows from a gap or a rule that README.md or NOTES.md names, but could hurt a user.

- **A wrong guess of the separator cuts records, with no warning.** Take `# export`, then `id|level|flag|note`,
  then rows whose note is quoted and has line breaks. The extracts began and ended inside a note. The same
  happened with spaces as separators, and with five of the 1,500 generated files, which were well formed. In
  extract-all.csv, a cut record's open quote swallowed the next suspect's first lines. Should the report name the
  separator that it guessed?
- **A title or a blank line above the header is taken for the header.** With `# exported 2026` above the demo's
  readings, the extracts have no column names, and an importer that skips the title fails on them with a KeyError.
  The report still says "each with the header". Should there be a way to say how many lines to keep?
- **A fall and a rise at one offset hide each other,** since only two samples are saved there. An importer held
  300 MiB, and at one record freed it, waited 0.2 s and took 200 MiB. `--by memory` found nothing, and said "Memory
  didn't grow while the program's offset could be followed." Should the lowest sample be saved too?
- **A `touch` of the input loses the whole run,** samples included, though no byte changed. The other way round,
  `cp -p` of other bytes with the same size and time went unnoticed, and the extract had the wrong records. Should
  the input be hashed before a run?
- **An importer that's started in the background and orphaned at once** is measured at 0 ticks, as NOTES.md says.
  But the notes speak of mmap and of waiting, and not of that.
- **UTF-16 without its mark** gives extracts that end in half a character, with no note.
- **A program that seeks at random makes the report slow.** On a 1 GB file with `--buffer 8K`, a 20 s run added
  about 3 s to the report. At that rate, an hour's run would add about eight minutes.

## 2027-01-09, second review, of 429b507

The code is the same as above, so those three bugs are still open. This review looked at how suspects are formed,
at memory, at other kinds of importer, and at size.

**Tried, and found right**
- The planted records were found with importers in Node, awk, sqlite3's `.import` and bash's `read`.
- 2,000 reports on generated samples, odd fields and mixed options: no panic, NaN, raw escape or malformed SVG.
- A 4.3 GiB input (28 s with the run, and the slow record was in the extract), 2,000,000 samples (1.2 s), and
  1,026 columns.
- Thousands of brief threads and children at `--interval 1ms`: the total was within a tick of the program's own.
- Memory that grows a little at each record makes no suspect. An ignored SIGCHLD, and a `chmod` and a new link
  during a run, do no harm.

### Bugs, worst first
All three use this importer, and the readings.csv above.

    # grow.py
    import sys, time
    kept = []
    for line in open(sys.argv[1]):
        if ",calibrate" in line: kept.append(b"x" * (20 << 20)); time.sleep(0.1)
        sum(range(300))

**4. Costly records that are 100,000 lines apart become one suspect of 90% of the file, and the wrong field is
blamed.**

    awk 'NR % 100000 == 50000 { sub(/,[a-z]*$/, ",calibrate") } 1' readings.csv > ten.csv
    tmp/main run ten.csv --out ten --by memory --buffer 8K --combine -- python3 grow.py ten.csv

- Right: ten suspects, the clue `flag is "calibrate"`, and all ten records in extract-all.csv, which is to be "one
  file that reproduces every slowdown". The plot shows ten separate spikes. NOTES.md joins only stretches "that
  would overlap once they're widened", and these are 4 MiB apart with an 8 KiB buffer. The same samples do give ten
  suspects and that clue with `--by clock`, and with `--by memory --factor 30`.
- Seen, in three runs of three: one suspect, such as lines 43,785-950,094, and no note. The only clue is
  `flag is "wind"`, which this importer never looks at. extract-all.csv has one of the ten records.
- Just two such records, at lines 400,000 and 520,000, were joined too. It also happens under `cpu` if the importer
  is quick: awk, with ten records of 0.1 s that were 10,000 lines apart, gave one suspect whose extract had three.
- An importer that grew by the same 400 KB at every 10,000th row got one suspect, lines 1-990,958, at "8x" the
  typical rate, with the same false clue.

**5. Under `--by memory`, a quick importer's extract usually leaves out the one costly record, with no warning.**

    sed '/sum(range/d' grow.py > quick.py
    awk 'NR == 600000 { sub(/,[a-z]*$/, ",calibrate") } 1' readings.csv > one.csv
    tmp/main run one.csv --out one --by memory --buffer 8K -- python3 quick.py one.csv

- Right: an extract that reproduces the growth, which is what SPEC.md has them for. Or, since the samples can't
  tell which part of this suspect cost most, a note that the extract may not. With `--extract-size 16M`, the same
  samples give a 2.5 MiB extract that does reproduce it.
- Seen, in five runs of six: the suspect is right, such as lines 538,800-600,182, but the extract is lines
  538,996-564,018, labeled "(its costliest part)". It hasn't got line 600,000, and the importer doesn't grow on it.
  There's no note, so a user who tries a fix on it will think that the fix works.

**6. The `rise` column is often blank or far too small, under `cpu` and `clock`.** With the samples of bug 4:

    tmp/main report ten.csv ten/samples.json --out rise --by clock --buffer 8K

- Right: +20.0 MiB for each of the ten suspects. README.md says that "`rise` is how much memory grew", and each
  suspect's lines hold one record that takes 20 MiB and keeps it. `--by memory --factor 30` shows +20.0 MiB for all
  ten, from the same samples.
- Seen: five were blank, as if memory hadn't grown, two were +7.5 and +8.2 MiB, and three were right. Which ones are
  wrong changes from run to run. With 0.3 s of work in place of the sleep, under `cpu`, one of the ten was right.

### For the owner to decide
- **Many brief stalls are never found, and the report denies them.** 200 records of 40 ms each made an import take
  10.4 s and not 2.3 s. Each is under the five-tick minimum, so the report said "No stretch was measured to cost over
  3 times the typical rate", with no note. `--by clock` said the same, and `--factor 1.1` made the whole file one
  suspect. Should stalls that are too brief alone be added up, or at least mentioned?
- **An importer that works in batches gets the wrong lines, with no note about `--buffer`.** One read 50,000 rows and
  then handled them. It got 20 suspects, one for each batch, and the first was lines 634,980-650,034, though the slow
  record was line 610,000. README.md warns of too small a buffer, but doesn't say that a batch counts as one.
- **Starting a helper looks like huge growth.** A 500 MiB importer that ran `true` at every 200th row grew by 95 MiB,
  in one stretch. `--by memory` measured 4.4 GiB, since shared memory is counted for each process. With `--factor 100`,
  to get past bug 4, six false suspects of over 500 MiB each came before the true one.
- **Start-up work after the header is read is blamed on the first lines.** Two seconds of it made lines 1-196 the only
  suspect, at 15149x, with no note. A suspect at the end of the input gets a note. Should one at the start?
- **Two stray quotes get no note, though one does.** With `"ok` on lines 1,001 and 900,001, nine of ten suspects were
  "lines 1,001-900,001", each with the same 36 MiB extract, and nothing mentioned `--no-quotes`.
- **A file with CR endings is accepted if one cell has an LF.** All 40 MiB counted as the header, each suspect was
  "lines 1-2", and each extract was the whole file, with no note.
- **Extracts of a private input aren't private.** The input's mode was 600, and the extract's was 644, in a folder of 755.
- **A whole run's samples can be lost at the end.** Two runs that start with the same `--out` are both accepted, and the
  later to end fails with "it already exists". They're also lost if the folder is removed meanwhile. And SIGQUIT
  (Ctrl-\\) kills an importer that would have handled it and gone on, and saves nothing.
- **Attaching to the importer in `cat FILE | importer` places nothing,** as it hasn't got the file open. The user only
  learns that when the run is over, and the note blames mmap and pread.
