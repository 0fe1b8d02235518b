# loudness-waivers

This command is for people who check the loudness of programs before they're broadcast. It reads a log
with three measurements of each program: integrated loudness, true peak and loudness range. It checks
each measurement against a target. Some failures are acceptable, such as a wide range in a concert, so
supervisors keep a file of *waivers* that say when. The command prints a verdict for each program, in
which every failing check is either waived, with the waiver cited, or left to fix.

## An example
A run needs three files. The log, example/log.csv, has a row for each program.

```
program,integrated_loudness,true_peak,loudness_range,genre,source,year,live
evening-news,-23.5,-1.0,6.2,news,studio-2,2027,true
symphony-no-5,-23.1,-2.4,21.7,music,concert-hall,2026,false
harbor-story,-25.2,-6.0,9.1,drama,archive/reel-114,1974,false
cup-final,-21.8,-0.3,11.0,sport,stadium,2027,true
lost-episode,-26.0,-5.5,7.4,drama,,1968,false
```

The house's targets, example/targets.json, say what passes. These numbers are only a sample.

```json
{
  "integrated_loudness": {"target": -23.0, "tolerance": 0.5},
  "true_peak": {"target": -1.0, "tolerance": 0.0, "is_ceiling": true},
  "loudness_range": {"target": 10.0, "tolerance": 8.0}
}
```

The waivers, example/waivers.json, say which failures are accepted.

```json
[
  {
    "id": "MUSIC-1",
    "checks": ["loudness_range"],
    "conditions": ["genre = \"music\""]
  },
  {
    "id": "ARCHIVE-7",
    "checks": ["integrated_loudness", "loudness_range"],
    "conditions": ["source starts_with 'archive'", "year < 1990"]
  },
  {
    "id": "SPORT-2",
    "checks": ["integrated_loudness"],
    "conditions": ["genre = 'sport'", "live", "integrated_loudness <= -21.0"]
  }
]
```

Build the command and run it, from the top of this project.

    stet release -o out/loudness-waivers
    out/loudness-waivers example/log.csv example/waivers.json --targets example/targets.json

```
evening-news: PASS
symphony-no-5: WAIVED
  loudness_range 21.7 LU (target 10.0 +/- 8.0): waived by MUSIC-1
harbor-story: WAIVED
  integrated_loudness -25.2 LUFS (target -23.0 +/- 0.5): waived by ARCHIVE-7
cup-final: FIX
  integrated_loudness -21.8 LUFS (target -23.0 +/- 0.5): waived by SPORT-2
  true_peak -0.3 dBTP (ceiling -1.0 + 0.0): to fix
lost-episode: FIX
  integrated_loudness -26.0 LUFS (target -23.0 +/- 0.5): to fix
    note: waiver ARCHIVE-7 can't decide `source starts_with 'archive'`: source is missing
5 programs: 1 passed, 2 waived, 2 to fix
```

A program is marked PASS if no check fails, WAIVED if every failure is waived, and otherwise FIX. A
failure is waived by each waiver that covers its check and has all of its conditions met. Here SPORT-2
doesn't cover the true peak, so cup-final has that to fix. The source of lost-episode is blank, so
ARCHIVE-7 can't be decided, and a note says what to fill in.

| Exit code | What it means |
|-|-|
| 0 | There's nothing to fix. |
| 1 | There's something to fix, as in this example. |
| 2 | An argument or a file was refused, and no verdict was printed. |
| 3 | The report couldn't be written. |
| 141 | The report's reader left early, as `head` does. |

## The files
They're all UTF-8. A run takes one file of each kind, so a second `--targets` or `--profiles` is
refused, even for the same file.

**The log** is CSV with a header. It needs the columns `program`, `integrated_loudness`, `true_peak`
and `loudness_range`, and may have any others that your conditions need. A blank cell is a missing
field. A time needs its seconds and a zone, as in 2027-07-01T00:30:00+02:00.

Two stray quotes, such as ditto marks, would make one cell of the lines between them. So the log is
refused if any cell has both a line break and enough commas for a whole row, which is at least one
fewer than the header has columns.

A measurement is *usable* if it's a number in tenths, such as -23.4, from -150.0 to 150.0, or from 0.0
to 150.0 for a loudness range. Any other fails its check, whatever the target, and can't be waived. The
program's other checks are judged as usual.

```
silent: FIX
  integrated_loudness is missing: to fix
  true_peak is "-inf", which isn't a number in tenths: to fix
  loudness_range is "-999", which is out of range: to fix
```

**The targets** give each of the three checks a `target` and a `tolerance`, which applies on both
sides, bounds included. With `"is_ceiling": true`, any lower measurement passes too.

**The waivers** each have an `id` of their own, the `checks` that they cover, and their `conditions`.
An id can't have a comma, since commas separate the waivers in a citation.

## Conditions
A condition compares a column of the log with a value. The value decides how the cell is read.

| Value | Examples | How it's compared |
|-|-|-|
| Text | `genre = "music"`, `genre in ('sport', 'news')` | The whole cell has to match, including its case. |
| Part of a text | `source starts_with 'archive'`, `title contains 'gala'`, `reel like 'A_-%'` | The case of A to Z is ignored. |
| A number | `year < 1990`, `true_peak <= -0.5` | It's written without quotes, and compared by size. |
| A date | `aired <= 2027-06-30` | It means the whole day that's written in the cell, whatever time and zone follow. |
| A time | `aired > 2027-06-30T18:00:00Z` | It means an instant, so a cell with only a date decides nothing. |
| True or false | `live`, `not live` | The cell has to say true or false, in either case. |

The comparisons are `=`, `!=`, `<`, `<=`, `>` and `>=`. Join them with `and`, `or`, `not` and
parentheses. Put a column's name in backticks unless it's a plain word.

If a condition depends on a field that's missing, or that can't be read as its kind of value, it's
*undecided*. Its waiver or profile then doesn't apply, and a note names the field.

A file is refused if one of its conditions has any of these slips:
- It puts text in order, as `true_peak > "-1.0"` does.
- It has a date or a time in quotes beside `=` or `!=` or in an `in` list, as `aired != '2027-06-30'`
  does. That would be compared as text.
- It has an empty text after `starts_with` or `contains`, which every cell would match.
- It has a space around a field's name or a text, as `genre != 'news '` does, since the log's are
  dropped. But the text after `contains` may have spaces at either end, and `starts_with`'s at its end.

## Profiles
If one log mixes deliveries that have different targets, list those in a file of profiles.

    out/loudness-waivers example/deliveries.csv example/waivers.json \
      --targets example/targets.json --profiles example/profiles.json

```
evening-news: PASS
trailer: PASS under ADVERT, STREAM
harbor-web: WAIVED under STREAM
  integrated_loudness -18.0 LUFS (STREAM target -16.0 +/- 1.0): waived by ARCHIVE-7
harbor-us: FIX under US
  integrated_loudness -27.0 LUFS (US target -24.0 +/- 2.0): to fix, no waiver allowed
unlabeled: FIX
  integrated_loudness -23.0 LUFS (target unknown): to fix
    note: profile STREAM can't decide `delivery = 'streaming'`: delivery is missing
    note: profile US can't decide `delivery = 'us'`: delivery is missing
5 programs: 2 passed, 1 waived, 2 to fix
```

The file is a JSON list of profiles like this:

    {"id": "US", "conditions": ["delivery = 'us'"], "is_waivable": false,
     "targets": {"integrated_loudness": {"target": -24.0, "tolerance": 2.0}}}

- The `id` and the `conditions` follow a waiver's rules, except that a condition can't read one of the
  three measurements. A profile may have the same id as a waiver.
- `targets` gives one to three checks a target, written as in the targets file. It inherits nothing,
  so a ceiling needs its own `"is_ceiling": true`.
- With `"is_waivable": false`, no waiver applies to a failure against this profile's targets, and it
  gets no notes. The program's other checks keep their waivers.

A profile *applies* to a program if all of its conditions are met, is *ruled out* if any is unmet, and
otherwise is *open*. Each check takes the first profile in the file that gives it a target and isn't
ruled out, so put the narrowest profiles first.

| That profile | The check's target |
|-|-|
| There's none | It's the house's. |
| It applies | It's the profile's. The program's line names the profile, even if the check passes. |
| It's open | It's unknown. |

A check whose target is unknown passes only if it's within every possible target. Those are the open
profiles' up to the first that applies, and then that one's, or the house's if none applies. Otherwise
it's one failure, which can't be waived, and its notes name the fields to fill in.

## A meter's own headings
`--column NAME=HEADING` gives the log's column headed HEADING a second name, or *alias*, so that you
needn't retype the header of an export. Give it once for each such column, in any order.

    out/loudness-waivers example/meter.csv example/waivers.json --targets example/targets.json \
      --column "program=Clip Name" --column "integrated_loudness=I (LUFS)" \
      --column "true_peak=Max TP" --column loudness_range=LRA --column genre=Category

```
evening-news: PASS
symphony-no-5: WAIVED
  loudness_range 21.7 LU (target 10.0 +/- 8.0): waived by MUSIC-1
cup-final: FIX
  integrated_loudness -21.8 LUFS (target -23.0 +/- 0.5): waived by SPORT-2
  true_peak -0.3 dBTP (ceiling -1.0 + 0.0): to fix
3 programs: 1 passed, 1 waived, 1 to fix
```

- NAME, the alias, is one of the four required columns or any other name, even its own HEADING. It
  ends at the first `=`. Spaces around NAME and HEADING are dropped, and case matters.
- The column keeps its heading too, so a condition may say `genre = 'music'` or `Category = 'music'`.
  A note names a field as its condition does. A profile can't read a measurement by either name.
- The checks keep their own names, in the report and in the JSON files.
- The run is refused if an option has no `=` or a blank side, two options have the same NAME or the
  same HEADING, the header has no such HEADING, or it has another column headed NAME. It's also
  refused if NAME and HEADING are two different ones of the four required names.

## Limits
Each of these can clear a program with no warning.

**In the log**
- A meter's placeholder that's within the usable range, such as -70.0 or -99.9, is taken for a
  measurement.
- A log that was cut short is accepted if what's left is valid. So a last cell `news` that's cut to
  `new` meets `genre != 'news'`, and a header alone reports 0 programs and exits with 0.
- Text in a column with no heading is skipped. That can hide a row that an unquoted comma has shifted,
  so that a condition reads the wrong cell.
- In looking for stray quotes, each cell's commas are counted alone. So two stray quotes can still hide
  a program if they enclose a properly quoted cell that begins and ends with a comma, such as `","`.

**In a condition**
- A comparison with text reads any cell that isn't blank, even a date, a typo or `n/a`, and `=`, `!=`
  and `in` keep case. So `genre != 'news'` is met by `News`, `n/a` and `-`. List the values that you
  want instead, as in `genre in ('music', 'drama')`.
- In the same way, `US` or `n/a` rules out the profile `delivery = 'us'`. The program is then judged by
  a later profile's targets or the house's.
- A quoted time with a space for its T, as in `aired != '2027-06-30 10:00:00Z'`, isn't refused. It's
  compared as text, so the same instant in any other spelling is unequal to it.
- `source like '%'` is accepted, and is met by every program that has a source.
- A waiver's limit, such as `integrated_loudness <= -21.0`, stays the same under a profile's target. So
  a waiver that's meant only for the house's target needs a condition on the delivery too.

## Time and memory
The whole log is held in memory. A row like the first example's takes about 1 KB, and one like the
other two examples' takes up to 2 KB. These times are rough, and some runs have taken three times as
long.

| The run | Its time |
|-|-|
| 1,000,000 programs, with the examples' waivers | about 2 seconds |
| 100,000 failures, and 1,000 waivers that cover them | about 7 seconds |
| 100,000 failures, and an `in` list of 1,000 values | about 6 seconds |
| 100,000 programs, and 1,000 profiles of three targets that are ruled out | about 10 seconds |

Each failure is tried against every waiver that covers it and every value in a list, and each check
against the profiles in turn. So ten times as many of those take about ten times as long. Open
profiles take longer than those that are ruled out.

## What's proved
Stet's prover has checked these promises for every input, in any run that doesn't crash or run out of
memory. They rest on the parts that are only tested, which are listed next.

1. **Every program gets one verdict.** A run on a log that exits with 0 or 1 has printed a verdict for
   each CSV row below the header that isn't blank, in order, and then the summary. Of those two
   codes, it's 0 exactly when every failure is waived. A run that refuses a file prints no verdict.
2. **Nothing is lost or mixed up in reading.** Every waiver and profile is used, with all of its
   conditions. Each of a column's names reads just that column's cell, so a condition gets the same
   answer by either. No column serves two checks.
3. **A check passes exactly when it should.** That's when its measurement is usable and within its
   target's tolerance, or within every possible target's if that's unknown. The target is chosen as the
   table under Profiles says, and no profile's condition reads a measurement. Each failing check is in
   the verdict exactly once.
4. **A failure is waived exactly when it should be.** That's when a waiver covers the check and has all
   of its conditions met, the measurement is usable, and the target is known and allows waivers. The
   verdict cites all such waivers and no others.
5. **A blank or unreadable cell gets nothing through.** Whatever it should have held, a check that
   passed would still pass, and a waived one would have the same target and still earn its waivers.
   Here a cell is unreadable only if none of that waiver's comparisons can read it, or for a target,
   none of the profiles'. As the limits say, a comparison with text reads anything but a blank.
6. **A note says what's lacking.** A failure that could be waived and isn't has a note for each
   undecided condition in the waivers that cover it. A measured one whose target is unknown has the same
   for its open profiles. A note names just its condition's missing or unreadable fields.
7. **A date means a whole day.** Cells with the same day written in them get the same answer from a
   comparison with a date, whatever valid time and zone follow. A cell with only a date never decides a
   comparison with a time.

## What's only tested
- The syntax of the arguments, the JSON files and a condition is only tested, and so is reading the
  targets.
- Reading one cell as a measurement, a number, a date, a time or true or false is only tested, and so
  is the answer of a single comparison.
- No proof says that a good file or option is accepted. Most of the refusals are only tested too,
  including those of a second file and of the slips in a condition.
- The search for stray quotes is only tested. The proofs count rows as CSV does, and not lines.
- The report's wording is only tested. The proofs say what each verdict is and that it's printed, but
  not that its lines or the summary's counts show it rightly.
- The exit code for wrong arguments or a closed pipe is only tested.

The tests draw logs, waivers and profiles, and compare whole runs with a separate model of the spec.
They also damage the files, and run 100,000 programs and very long conditions through the built command.

## Working on it
`stet prove --thorough` checks the proofs, and `stet test --thorough --scripts` runs the tests. Each
module in src/ has its tests beside it, and those of whole runs are in src/main.tests and src/runs/.
NOTES.md has the rules that must always hold, and the finer ones that this page leaves out.
