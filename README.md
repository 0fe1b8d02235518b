# loudness-waivers

Checks each program in a loudness measurement log against the house targets, or its delivery's own,
applies the saved waivers, and prints a verdict. Each failing check is either waived, with the waiver
cited, or left to fix.

    stet release -o out/loudness-waivers
    out/loudness-waivers example/log.csv example/waivers.json --targets example/targets.json

```
evening-news: PASS
symphony-no-5: WAIVED
  loudness_range 21.7 LU (target 10.0 +/- 8.0): waived by MUSIC-1
harbor-story: WAIVED
  integrated_loudness -25.2 LUFS (target -23.0 +/- 0.5): waived by ARCHIVE-7
cup-final: FIX
  integrated_loudness -21.8 LUFS (target -23.0 +/- 0.5): waived by SPORT-2
  true_peak -0.3 dBTP (ceiling -1.0 + 0.0): to fix
lost-episode: FIX
  integrated_loudness -26.0 LUFS (target -23.0 +/- 0.5): to fix
    note: waiver ARCHIVE-7 can't decide `source starts_with 'archive'`: source is missing
5 programs: 1 passed, 2 waived, 2 to fix
```

It exits with 0 if there's nothing to fix, 1 if there is, 2 if an argument or a file can't be used
(and then prints no verdict), and 3 if the report couldn't be written. If its reader leaves early, as
`head` does, it exits with 141.

A measurement that's blank, isn't a number in tenths or is out of range fails that check alone, whatever
its target. No waiver applies to it, and the program's other checks are judged as usual. The range is
-150.0 to 150.0, or 0.0 to 150.0 for a loudness range, bounds included. **A placeholder within the
range, such as -70.0 or -99.9, is taken for a measurement.**

```
silent: FIX
  integrated_loudness is missing: to fix
  true_peak is "-inf", which isn't a number in tenths: to fix
  loudness_range is "-999", which is out of range: to fix
```

## The files
They're all UTF-8, and example/ has samples of each. A run takes one file of each kind, so a second
`--targets` or `--profiles` is refused, even for the same file.

- **The log** is CSV with a header. It needs the columns `program`, `integrated_loudness`,
  `true_peak` and `loudness_range`, with measurements such as -23.4. Add any others that your
  conditions need. A blank cell is a missing field. A time needs its seconds and a zone, as in
  2027-07-01T00:30:00+02:00. If your meter heads its columns in another way, use `--column`, below.
  Two stray quotes, such as ditto marks, would make one cell of the lines between them. So the log is
  refused if any cell has both a line break and enough commas for a whole row: at least one fewer than
  the header has columns.
- **The targets** give each of those three checks a `target` and a `tolerance`, which applies on both
  sides, bounds included. With `"is_ceiling": true`, any lower measurement passes too. The example's
  numbers are only a sample.
- **The waivers** each have an `id`, the `checks` that they cover, and `conditions`, all of which have
  to match. An id can't have a comma, since commas separate the waivers in a citation.
- **The profiles** are optional, and are described next.

## Profiles
If one log mixes deliveries that have different targets, list those in a file of profiles.

    out/loudness-waivers example/deliveries.csv example/waivers.json \
      --targets example/targets.json --profiles example/profiles.json

```
evening-news: PASS
trailer: PASS under ADVERT, STREAM
harbor-web: WAIVED under STREAM
  integrated_loudness -18.0 LUFS (STREAM target -16.0 +/- 1.0): waived by ARCHIVE-7
harbor-us: FIX under US
  integrated_loudness -27.0 LUFS (US target -24.0 +/- 2.0): to fix, no waiver allowed
unlabeled: FIX
  integrated_loudness -23.0 LUFS (target unknown): to fix
    note: profile STREAM can't decide `delivery = 'streaming'`: delivery is missing
    note: profile US can't decide `delivery = 'us'`: delivery is missing
5 programs: 2 passed, 1 waived, 2 to fix
```

The file is a JSON list of profiles like this:

    {"id": "US", "conditions": ["delivery = 'us'"], "is_waivable": false,
     "targets": {"integrated_loudness": {"target": -24.0, "tolerance": 2.0}}}

- The `id` and the `conditions` follow a waiver's rules, except that a condition can't read one of the
  three measurements. A profile may have the same id as a waiver.
- `targets` gives one to three checks a target, written as in the targets file. It inherits nothing,
  so **a ceiling needs its own `"is_ceiling": true`.**
- With `"is_waivable": false`, no waiver applies to a failure against this profile's targets. The
  program's other checks keep their waivers.

A profile *applies* to a program if all of its conditions are met, is *ruled out* if any is unmet, and
otherwise is *open*. Each check takes the first profile in the file that gives it a target and isn't
ruled out, so put the narrowest profiles first.

| That profile | The check's target |
|-|-|
| There's none | the house's |
| It applies | the profile's. The program's line names it, even if the check passes |
| It's open | unknown |

A check whose target is unknown passes only if it's within every possible target. Those are the open
profiles' up to the first that applies, and then that one's, or the house's if none applies. Otherwise
it's one failure, which can't be waived, and its notes name the fields to fill in.

## A meter's own headings
`--column NAME=HEADING` gives the log's column headed HEADING the second name NAME, so that you needn't
retype the header of an export. Give it once for each such column, in any order.

    out/loudness-waivers example/meter.csv example/waivers.json --targets example/targets.json \
      --column "program=Clip Name" --column "integrated_loudness=I (LUFS)" \
      --column "true_peak=Max TP" --column loudness_range=LRA --column genre=Category

```
evening-news: PASS
symphony-no-5: WAIVED
  loudness_range 21.7 LU (target 10.0 +/- 8.0): waived by MUSIC-1
cup-final: FIX
  integrated_loudness -21.8 LUFS (target -23.0 +/- 0.5): waived by SPORT-2
  true_peak -0.3 dBTP (ceiling -1.0 + 0.0): to fix
3 programs: 1 passed, 1 waived, 1 to fix
```

- NAME is one of the four required columns or any other name, even its own HEADING. It ends at the
  first `=`. Spaces around NAME and HEADING are dropped, and case matters.
- The column keeps its heading too, so a condition may say `genre = 'music'` or `Category = 'music'`.
  A note names a field as its condition does. A profile can't read a measurement by either name.
- The checks keep their own names, in the report and in the JSON files.
- The run is refused if an option has no `=` or a blank side, two options have the same NAME or the
  same HEADING, the header has no such HEADING, or it has another column headed NAME. It's also
  refused if NAME and HEADING are two different ones of the four required names.

## Conditions
A condition compares a column of the log with a value. The value decides how the cell is read.

| Value | Examples | |
|-|-|-|
| Text | `genre = "music"`, `genre in ('sport', 'news')` | exact, including case |
| Part of a text | `source starts_with 'archive'`, `title contains 'gala'`, `reel like 'A_-%'` | ignores the case of A to Z |
| A number | `year < 1990`, `true_peak <= -0.5` | without quotes |
| A date | `aired <= 2027-06-30` | the whole day, as it's written in the cell, whatever time and zone follow |
| A time | `aired > 2027-06-30T18:00:00Z` | an instant, so a cell with only a date decides nothing |
| True or false | `live`, `not live` | the cell is true or false, in either case |

The comparisons are `=`, `!=`, `<`, `<=`, `>` and `>=`. The last four don't take text, so a file that
has `true_peak > "-1.0"` is refused. Join comparisons with `and`, `or`, `not` and parentheses. Put a
column's name in backticks unless it's a plain word. The spaces around a cell are dropped, so a
condition such as `genre != 'news '` is refused. If a condition depends on a field that's missing, or
that can't be read as its kind of value, that waiver or profile doesn't apply, and a note names the
field.

Write a date or a time without quotes. A condition is refused if it has one in quotes beside `=` or `!=`
or in an `in` list, as `aired != '2027-06-30'` does, since it would be compared as text. So is one with
an empty text after `starts_with` or `contains`, which every cell would match.

**Careful with `!=`.** A cell is missing only if it's blank, and `=`, `!=` and `in` keep case. So
`genre != "news"` is met by `News`, `n/a` and `-`. List the values that you want instead, as in
`genre in ("music", "drama")`.

## Limits
- A log that was cut short gets no warning if what's left is valid, so a last cell `news` that's cut to
  `new` meets `genre != 'news'`, and a header alone reports 0 programs and exits with 0.
- Text in a column with no name is skipped, which can hide a row that an unquoted comma has shifted, so
  that a condition reads the wrong cell.
- In looking for stray quotes, each cell's commas are counted alone. So two stray quotes can still hide
  a program if they enclose a properly quoted cell that begins and ends with a comma, such as `","`.
- A quoted time with a space for its T, as in `aired != '2027-06-30 10:00:00Z'`, isn't refused. It's
  compared as text, so the same instant in any other spelling is unequal to it.
- `source like '%'` is accepted, and is met by every program that has a source.
- A waiver's limit, such as `integrated_loudness <= -21.0`, stays the same under a profile's target, so
  a waiver that's meant only for the house's target needs a condition on the delivery too.
- Each failure is tried against every value in an `in` list, so 100,000 failures take about 10 seconds
  with a list of 1,000 ids, and ten times as long with 10,000.

## What's proved
These hold for every input, in any run that doesn't crash or run out of memory.

**Reading**
- If the log is accepted, its blank rows are skipped, and the first of the rest is the header. Each of
  the others becomes one program, in order, with that row's id, measurements and cells. No two programs
  have the same id.
- If the log is accepted, each `--column` has its HEADING in the header, and no name fits two columns.
  Each of a column's names reads just that column's cell. Each of the four required names has a column,
  which none of the other three reads.
- Once a row is split into cells, reading it as a program fails only if its id is blank, and never
  because of a measurement.
- A measurement is usable exactly when its cell was read as a number in tenths that's within the range.
- If the waivers are accepted, each has the id, the checks and all the conditions of its entry. No two
  have the same id. A condition keeps every comparison that was parsed, joined in the same way, and
  none of those uses `<`, `<=`, `>` or `>=` on text.
- If the profiles are accepted, each has the id, the targets, the `is_waivable` and all the conditions
  of its entry. No two have the same id, each has a target, and no condition names a measurement's
  column, by either name.

**Conditions**
- A comparison is decided exactly when its cell is there and can be read as its kind of value. A
  condition is met, or not met, exactly when the decided comparisons settle its `and`, `or` and `not`.
- Cells that have the same day written in them get the same yes or no from a comparison with a date,
  whatever valid time and zone follow.
- A comparison with a time is never decided by a cell that has only a date.
- Once it's parsed, a condition gets the same answer whichever of a column's two names it uses.

**Profiles**
- Each check's target is the house's, a profile's or unknown, just as the table above says.
- A verdict names just the profiles that give a check a known target, each once, in the order of the
  file.
- A failure is never waived if a profile that isn't waivable gives it its target, or possibly does.

**Missing information**
- A blank or unreadable cell never earns a waiver. Each waiver that's cited would still apply whatever
  that cell should have held, and whatever time of day was added to a date.
- Nor does it get a check through under the wrong target. Whatever it should have held, a check that
  passed would still pass, and a waived one would have the same target.

A cell counts as unreadable only if none of that waiver's comparisons can read it, or for a target,
none of the profiles'. **A comparison with text reads anything but a blank,** even a date, a typo or
`n/a`. So `n/a` meets `genre != 'news'`. And `n/a` or `US` rules out the profile `delivery = 'us'`, with
no note, so the program is judged by a later profile's targets or the house's.

**Verdicts**
- A check passes exactly when it has a usable measurement within its own target's tolerance, bounds
  included, or within every possible target's if that's unknown. A ceiling has no lower bound.
- Each failing check is in the verdict exactly once, and no passing check is.
- A check with no usable measurement is a failure to fix, with no notes, whatever the waivers say. So
  a measurement that's out of range is never passed or waived.
- A failure against a profile that isn't waivable is also left to fix, with no notes.
- A measured failure whose target is unknown is never waived. It has one note for each undecided
  condition in its possible profiles, in order, and no other notes.
- Any other failure is waived exactly when some waiver covers the check and has all of its conditions
  met. It cites all such waivers and no others, each once, in the order of the file.
- If it isn't waived, it has one note for each undecided condition in the waivers that cover it, in
  order, and no other notes.
- A note names at least one field. It names just those of its condition that really are missing or
  unreadable.
- A program is marked FIX exactly when it has a failure that isn't waived.

**The command,** unless its arguments are refused or ask for help
- It judges the log by the waivers, the targets and any profiles just as they were read from the files
  named.
- The log and the profiles are read with every `--column` that was given, and no other.
- If it exits with 0 or 1, it has printed one verdict for each program in the log, in order, then the
  summary, and nothing else. Each is the verdict that's described above.
- Of those two codes, it's 0 exactly when every failure of every program is waived.
- It exits with 2 exactly when a file or a `--column` was refused, and then has printed no verdict. It
  exits with 3 exactly when printing the report failed, unless a closed pipe has ended it first.

## What's only tested
The proofs stop at these:

- **The syntax** of the arguments, the JSON files and a condition, and reading the targets. That
  includes splitting a `--column` at its first `=`, and refusing a second `--targets` or `--profiles`.
- **Which files and options are refused.** No proof says that a good one is accepted, so it's only
  tested that a log with an unmeasured program is, or one with a meter's headings.
- **That two stray quotes hide no program.** The proofs count rows as CSV does, and not lines. The limits
  above have a rare case that gets through.
- **One cell's value:** reading it as a measurement, a number, a date, a time or true or false, and
  what a single comparison of that with a value comes to.
- **The printed text** of a verdict and of the summary. The proofs say what each verdict is, and that
  it's printed. They don't say that its lines show it rightly: the word PASS, WAIVED or FIX, the
  failures, the citations and the notes, or the summary's counts.
- **The exit code** when the arguments are wrong or a pipe is closed.

The tests draw conditions of every kind on rows with blank and garbled cells, and compare their
answers, and whole runs with and without profiles, with a separate model of the spec. They also draw
times, zones, unmeasured programs, waivers' ids, headings, second names and repeated options. They put
stray spaces, quoted dates and empty texts in conditions, and blank rows and stray quotes in logs,
damage the files, and run 100,000 programs and conditions of 100,000 parts or more through the built
command.

The log is held in memory, at about 1 KB for a row like the example's, or 2 KB with the five
`--column` options above. Each failure is tried against every waiver that covers it, so 100,000
failures and 1,000 such waivers take about 20 seconds.
Each check is tried against the profiles in turn, so 100,000 programs and 1,000 profiles of three
targets take about 30 seconds if they're ruled out, and longer if they're open.
