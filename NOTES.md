# Notes

## Rules that must always hold
1. A check passes exactly when it has a usable measurement within its target's tolerance, bounds
   included. A ceiling has no lower bound. If the target is unknown, it has to be within every possible
   one.
2. A failure is waived only by a waiver that covers that check and whose every condition matches the
   program, and the verdict cites that waiver. It's never waived if its measurement isn't usable, or
   its target is unknown or comes from a profile that isn't waivable.
3. Every program in the log gets exactly one verdict, or else the run is refused and none does. An
   unusable measurement never changes another program's verdict. Two stray quotes below the header never
   hide a program if each line has as many cells as the header, apart from the case in README.md's
   limits.
4. Every failing check is in the verdict exactly once, however many profiles could apply, and no
   passing check is.
5. Missing information, including a missing time of day, never earns a waiver or a wrong target.
   Whatever a blank or unreadable field should have held, a check that passed would still pass, and a
   waived one would have the same target.
6. A failure that an undecided condition leaves unwaived has a note that names the missing field, unless
   no waiver could apply to it anyway. A note never blames a field that its comparison could read.
7. Programs logged with the same day get the same answer from any comparison with a date, whatever
   their valid times and zones.
8. A measurement never chooses a target, under either of its column's names.
9. A condition gets the same answer whichever of a column's two names it uses, and one column is never
   taken for another. So a run is refused if a name would fit two columns, or two of the four required
   names would read one.
10. A run on a log exits with 0 only if every file that it names was used, its whole report was written
    and nothing is left to fix. A file that wouldn't be used refuses the run.

## Other rules

**The log**
- Spaces around a cell, a heading or any id are dropped. Names and ids are case-sensitive.
- Rows with only blank cells are skipped, even above the header.
- A log is refused if two columns have the same heading, a row isn't as long as the header, or a
  program's id is blank or repeated.
- In the rule on stray quotes, a carriage return alone is a line break too, and the header's columns
  include those with no heading. That refusal comes before any other for the row's cells or length.
- A measurement of -234 is -234.0, and not -23.4. One that's finer than tenths isn't rounded, and is
  reported as not being in tenths even if it's out of range too, as -999.04 is.

**`--column`**
- A HEADING is looked for only in the log's header, and never among the other options' NAMEs. So the
  options can't be chained, or swap two headings.
- A repeated NAME or HEADING is refused even if the two options are identical, or one of them only
  gives a column its own heading.
- A NAME that starts with a dash has to be joined to its option, as in `--column=-x=Notes`.

**Waivers and profiles**
- An unknown or repeated name in any JSON file is refused.
- A waiver or a profile is refused if its id is blank or it has no conditions. The condition `true`
  matches every program. A waiver also needs at least one check.
- A profile whose `targets` is left out, null or empty is refused by its id. A null in place of one
  check's target, or of `is_waivable`, is refused too.
- A profile's condition can't name a measurement even in a part that can't matter.
- Each open profile counts as possible by itself, even if no value of the missing field could select
  it. A target stays unknown even if all the possible ones are equal.

**Conditions**
- A condition is refused if it compares two fields or two values (so `genre = music` is caught), uses
  `null`, has an empty `in` list or a blank field name, or gives `contains`, `starts_with` or `like`
  anything but text. So is one that's nested more than 100 deep.
- A quoted time with no zone or no seconds isn't a valid time, so it's compared as text. An empty text
  is accepted before `starts_with` or `contains`, and after `like`, where no cell matches it.
- A column that the log doesn't have is a missing field, and not an error. A missing field doesn't
  matter if the rest of its condition settles the answer, as a true side of an `or` does.
- A condition reads a measurement's cell as it would any other. So -23.04 and -999 are numbers there,
  though they aren't usable measurements.
- A time that its zone moves out of the years 0 to 9999, such as 9999-12-31T23:00:00-05:00, can be
  compared with a date, but not with a time.

**The report**
- A verdict's failures go integrated loudness, true peak, loudness range. The waivers and profiles that
  it names are each given once, in the order of their file, and its notes follow the order of their
  conditions.
- A failure has no notes if it's waived, even if another waiver is undecided, or if its measurement
  isn't usable.
- A waiver's undecided condition gets its note even if another of its conditions isn't met. A profile's
  doesn't, since that profile is ruled out.
- A note names every field of its condition that's missing or unreadable, even one in a part that's
  already settled. If the condition uses both of a column's names, so does the note.
- A note says that a cell "isn't a time" if it was compared with a time, and "isn't a date or a time"
  if with a date. A condition that can do neither with one cell says both.
- A failure whose target is unknown ends with a plain "to fix", even if no possible profile is waivable.
- Control characters from a file, such as a line break in an id, are shown as U+FFFD.
