# Reviews
The owner has answered all ten questions below. The slips in 1, 2, 6 and 10 are now refused, and the
-999 of 8 is out of range. The rest are settled as built, and README.md gives those limits.

## 2027-01-07, at 10024a1
**No bug was found.**

### For the owner to decide
All of these were seen in the built command, with the targets in example/. The first four can clear a
program with exit 0 and no warning.

1. **Should a second `--profiles` or `--targets` be refused?** The last one is used, and the earlier
   file isn't even opened. That's usual for a command, but here `--column` adds up. Put the example's
   US profile in us.json and its STREAM profile in stream.json, and use its waivers on this log:

       program,integrated_loudness,true_peak,loudness_range,delivery,source,year
       harbor-us,-27.0,-1.5,9.1,us,archive/reel-114,1974

   `--profiles us.json --profiles stream.json` prints `harbor-us: WAIVED` and exits with 0, though US
   allows no waiver. The other order prints `FIX under US`, with two failures, and exits with 1.
2. **Should one column serve two checks?** This is the open question in NOTES.md. With the header
   `program,integrated_loudness,TP,loudness_range` and `--column true_peak=integrated_loudness`, the
   clipped program `a,-23,+3.0,8` gets PASS. Any usual loudness is under a peak's ceiling, so nothing
   shows the mistake. The same slip between two options, `integrated_loudness=I` and `true_peak=I`,
   is refused.
3. **Should `US` or `n/a` rule out the profile `delivery = 'us'`?** They do, so a peak of -1.5 gets
   PASS by the house's ceiling, where `us` gets "to fix, no waiver allowed". The owner settled case
   and placeholders before there were profiles. The advice to list the wanted values keeps a waiver
   safe, but doesn't help a profile that's stricter than the house.
4. **Should a log that may have been cut short get a warning?** A last line needs no line break, as is
   usual in CSV. So if the last cell `news` is cut to `new`, then `genre != 'news'` waives it. A log
   with only its header reports 0 programs, and exits with 0.
5. **Do waivers list thousands of programs?** Each failure is tried against every value after `in`.
   One waiver `program in (…)` on 100,000 failing programs takes 8 s with 1,000 ids, and 84 s with
   10,000. README.md gives such costs only for many waivers or profiles.

### What was tried
- 3,000 drawn runs of 20 programs, against a model written for this review, with waivers, profiles,
  second names, nested conditions of every kind, and blank or garbled cells. Every report and exit
  code matched.
- The bounds of a tolerance, huge and oddly written numbers, zones, leap seconds, impossible dates,
  `like` patterns, and text that isn't ASCII.
- Headings with `=`, commas, quotes, line breaks or a keyword, each refusal of `--column`, and
  profiles that read a measurement by either name.
- Byte-order marks, other encodings and line endings, stray quotes, two exports joined together, ids
  that look like a verdict, and JSON with repeated, unknown or null names.
- Pipes and links as files, the report piped back in, and a full or closed output.
- 1,000,000 programs (1.3 s), 16,000 columns, a number of 1,000,000 digits, and nesting at its limit.

## 2027-01-07, at 3e9bb53
**No bug was found.** This review looked where the one above didn't, and its five questions still stand.

### For the owner to decide
All of these were seen in the released command, with the files in example/ unless another waiver is
given. Each follows the rules as they're written, but clears a program with exit 0 and no warning.

6. **Should a cell that swallows whole rows get a warning?** In a log that's edited by hand, two ditto
   marks are one quoted cell, which is valid CSV:

       program,integrated_loudness,true_peak,loudness_range,notes
       ep-1,-23.0,-2.0,8.0,new mix
       ep-2,-23.0,-2.0,8.0,"
       ep-3,-10.0,3.0,8.0,"

   The clipped ep-3 gets no verdict, and the report ends `2 programs: 2 passed`. One such mark is refused.
7. **Should text in a column with no name refuse the log?** It's skipped, as NOTES.md says, which can
   hide a row that an unquoted comma has shifted:

       program,integrated_loudness,true_peak,loudness_range,title,genre,
       a,-30.0,-2.0,8.0,Hello, world,news

   The genre is read as `world`, so `genre != 'news'` waives it. Without the header's last comma, the
   log is refused. A row that has its own last comma too is refused either way.
8. **Should an impossible number count as no measurement?** Only a blank, or a cell like `-inf`, does.
   If a meter writes -999 in all three columns for an archive reel of 1974, its peak passes the ceiling
   and ARCHIVE-7 waives the rest, even a loudness range of -999.0. A silent reel logged as
   `-70.0,-144.0,0.0` is WAIVED too.
9. **Should a waiver's limit hold under a profile's target?** SPORT-2 has `integrated_loudness <= -21.0`,
   which caps the excess over the house's -23.0. Under STREAM's -16.0, it waives live sport at -23.0,
   which is 7 LU off, and not at -17.1, which misses by a tenth. README.md doesn't warn that a waiver
   which was written for the house target needs a condition on the delivery.
10. **Should a date in quotes, or an empty text, be refused in a condition?** `aired != '2027-06-30'`
    compares text, so it waives a program logged as 2027-06-30T10:00:00Z, and not one logged as
    2027-06-30. And `source starts_with ''`, as from a template that wasn't filled in, waives every
    program that has a source.

### What was tried
- About 100 conditions as a supervisor might mistype them: other languages' operators, capitals in
  keywords, chained comparisons, ranges, curly quotes, backslashes in paths, and local dates.
- 1,340,000 drawn pairs of a cell and a comparison, against Python's decimals, times and patterns. They
  had long numbers, exponents, odd zones, fractions of a second, and the field on either side of
  `like`, `contains` and `starts_with`. Every answer matched.
- JSON values of the wrong type, numbers in quotes or with exponents, an escaped repeat of a name, text
  after the end, and the line that a message gives.
- Logs with semicolons, decimal commas, a `sep=` line, Ctrl-Z, invisible characters, and units in cells.
- Shortened, empty and dashed options, and long or non-ASCII headings in a refusal's message.
- Signals during the report, a slow reader on a non-blocking pipe, a limit on the output's size, and
  the log overwritten during a run. No report that was cut short exited with 0.
- 200,000 waivers, conditions or open profiles on one program, 5,000 `--column` options, and patterns
  made to backtrack. Each took about a second or less.
- README.md's `stet release` command, which passes on a clean clone.
