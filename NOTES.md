# Notes

## Rules that must always hold
1. A check passes exactly when it has a usable measurement within its target's tolerance, bounds
   included. A ceiling has no lower bound. If the target is unknown, it has to be within every possible
   one.
2. A failure is waived only by a waiver that covers that check and whose every condition matches the
   program. The verdict cites that waiver.
3. Missing information, including a missing time of day, never earns a waiver. A condition that can't
   be decided leaves the failure unwaived, with a note that names the missing field, unless no waiver
   could apply to that failure anyway. A note never blames a field that its comparison could read.
4. Every failing check is in the verdict exactly once, however many profiles could apply, and no
   passing check is.
5. Every program in the log gets exactly one verdict, or else the run is refused and none does.
6. A run on a log exits with 0 only if its whole report was written and nothing is left to fix.
7. Programs logged with the same day get the same answer from any comparison with a date, whatever
   their valid times and zones.
8. A check with no usable measurement is never passed or waived, and never changes another program's
   verdict. A measurement that's out of range isn't usable.
9. Missing information never gets a check passed or waived under the wrong target. Whatever a blank or
   unreadable field should have held, a check that passed would still pass, and a waived one would
   have the same target.
10. A failure against a profile that isn't waivable, or against an unknown target, is never waived.
11. A measurement never chooses a target, under either of its column's names.
12. A condition gets the same answer whichever of a column's two names it uses.
13. One column is never taken for another: a name that would fit two columns refuses the run. So does
    a column that two of the four required names would read.
14. Every file that's named in a run is used, or else the run is refused.
15. Two stray quotes below the header never hide a program, so long as each line has as many cells as
    the header. README.md's limits give the one known exception.

## Other rules
- No targets are built in, so every run names a targets file.
- Tenths are written -23.4, and never -234, which is read as -234.0. A finer value isn't rounded.
- Verdicts follow the log's order. A verdict's failures go integrated loudness, true peak, loudness
  range.
- Spaces around a cell, a column's name or an id are dropped. Rows with only blank cells, even above
  the header, and columns with no name are skipped. Names and ids are case-sensitive.
- A log is refused if two columns have the same name, a row isn't as long as the header, or a
  program's id is blank or repeated.
- In the rule on stray quotes, a carriage return alone is a line break too, and the header's columns
  include those with no name. That refusal comes before any other for the row's cells or length.
- A HEADING in `--column` is looked for only in the log's header, and never among the other options'
  NAMEs. So the options can't be chained, or swap two headings.
- A repeated NAME or HEADING is refused even if the two options are identical, or one of them only
  gives a column its own heading.
- A NAME that starts with a dash has to be joined to its option, as in `--column=-x=Notes`.
- A condition reads a measurement's cell as it would any other. So -23.04 and -999 are numbers there,
  though they aren't usable measurements.
- A measurement that isn't a number in tenths is reported as that, even if it's out of range too, as
  -999.04 is.
- A condition's column that the log doesn't have is a missing field, and not an error.
- A missing field doesn't matter if the rest of its condition settles the answer, as a true side of
  an `or` does.
- An undecided condition stops only its own waiver. If another matches in full, the failure is waived,
  and has no note.
- An undecided condition gets its note even if another condition of that waiver isn't met.
- Notes follow the order of the waivers and their conditions. A note names every field of its
  condition that's missing or unreadable, even one in a part that's already settled. If the condition
  uses both of a column's names, so does the note.
- A note says that a cell "isn't a time" if it was compared with a time, and "isn't a date or a time"
  if with a date. A condition that can do neither with one cell says both.
- A time that its zone moves out of the years 0 to 9999, such as 9999-12-31T23:00:00-05:00, can be
  compared with a date, but not with a time.
- A waiver is refused if its id is blank or repeated, or it has no checks or no conditions. The
  condition `true` matches every program.
- A condition is refused if it compares two fields or two values (so `genre = music` is caught), uses
  `null`, has an empty `in` list or a blank field name, or gives `contains`, `starts_with` or `like`
  anything but text. So is one that's nested more than 100 deep.
- A condition is also refused if it has a space that the log would drop: around a field's name, or
  around a text. The text after `contains` may have spaces at either end, and `starts_with`'s at its
  end.
- A quoted time with no zone or no seconds isn't a valid time, so it's compared as text. An empty text
  is accepted before `starts_with` or `contains`, and after `like`, where no cell matches it.
- A profile's id and conditions are refused just as a waiver's are, so it needs at least one condition.
  One that names a measurement's column, by either name, is refused even in a part that can't matter.
- A profile whose `targets` is left out, null or empty is refused by its id. A null in place of one
  check's target, or of `is_waivable`, is refused too.
- A profile that's ruled out gets no note, even if another of its conditions is undecided.
- Each open profile counts as possible by itself, even if no value of the missing field could select
  it. A target stays unknown even if all the possible ones are equal.
- A failure whose target is unknown ends with a plain "to fix", even if no possible profile is waivable.
- An unknown or repeated name in any JSON file is refused.
- Control characters from a file, such as a line break in an id, are shown as U+FFFD in the report.
