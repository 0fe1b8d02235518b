# Reviews

## 2027-01-07, at 10024a1
**No bug was found.**

### For the owner to decide
All of these were seen in the built command, with the targets in example/. The first four can clear a
program with exit 0 and no warning.

1. **Should a second `--profiles` or `--targets` be refused?** The last one is used, and the earlier
   file isn't even opened. That's usual for a command, but here `--column` adds up. Put the example's
   US profile in us.json and its STREAM profile in stream.json, and use its waivers on this log:

       program,integrated_loudness,true_peak,loudness_range,delivery,source,year
       harbor-us,-27.0,-1.5,9.1,us,archive/reel-114,1974

   `--profiles us.json --profiles stream.json` prints `harbor-us: WAIVED` and exits with 0, though US
   allows no waiver. The other order prints `FIX under US`, with two failures, and exits with 1.
2. **Should one column serve two checks?** This is the open question in NOTES.md. With the header
   `program,integrated_loudness,TP,loudness_range` and `--column true_peak=integrated_loudness`, the
   clipped program `a,-23,+3.0,8` gets PASS. Any usual loudness is under a peak's ceiling, so nothing
   shows the mistake. The same slip between two options, `integrated_loudness=I` and `true_peak=I`,
   is refused.
3. **Should `US` or `n/a` rule out the profile `delivery = 'us'`?** They do, so a peak of -1.5 gets
   PASS by the house's ceiling, where `us` gets "to fix, no waiver allowed". The owner settled case
   and placeholders before there were profiles. The advice to list the wanted values keeps a waiver
   safe, but doesn't help a profile that's stricter than the house.
4. **Should a log that may have been cut short get a warning?** A last line needs no line break, as is
   usual in CSV. So if the last cell `news` is cut to `new`, then `genre != 'news'` waives it. A log
   with only its header reports 0 programs, and exits with 0.
5. **Do waivers list thousands of programs?** Each failure is tried against every value after `in`.
   One waiver `program in (…)` on 100,000 failing programs takes 8 s with 1,000 ids, and 84 s with
   10,000. README.md gives such costs only for many waivers or profiles.

### What was tried
- 3,000 drawn runs of 20 programs, against a model written for this review, with waivers, profiles,
  second names, nested conditions of every kind, and blank or garbled cells. Every report and exit
  code matched.
- The bounds of a tolerance, huge and oddly written numbers, zones, leap seconds, impossible dates,
  `like` patterns, and text that isn't ASCII.
- Headings with `=`, commas, quotes, line breaks or a keyword, each refusal of `--column`, and
  profiles that read a measurement by either name.
- Byte-order marks, other encodings and line endings, stray quotes, two exports joined together, ids
  that look like a verdict, and JSON with repeated, unknown or null names.
- Pipes and links as files, the report piped back in, and a full or closed output.
- 1,000,000 programs (1.3 s), 16,000 columns, a number of 1,000,000 digits, and nesting at its limit.
