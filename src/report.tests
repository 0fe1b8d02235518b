import ./entries { Label }

const peak_target = Target { target: -1.0, tolerance: 0.2, is_ceiling: true }

fn peak_failure(take outcome: verdicts.Outcome) -> Failure {
  Failure { check: :true_peak, measured: :level(-0.5), choice: :house(peak_target), outcome }
}

fn describe_with(failures: [Failure]) -> Text {
  describe(Verdict { program: "P", profiles: [], failures })
}

test "a program that passes takes one line" { expect describe_with([]) == "P: PASS\n" }

test "a waived failure cites every waiver" {
  expect describe_with([peak_failure(:waived(["A", "B"]))])
    == "P: WAIVED\n  true_peak -0.5 dBTP (ceiling -1.0 + 0.2): waived by A, B\n"
}

test "a note names each field that's missing or unreadable" {
  gaps: List<Gap> = [:missing("genre"), :unreadable("year", "70s", :number)]
  note = Note {
    owner: Label { kind: :waiver, id: "A" },
    condition: "genre = 'music' or year < 1990",
    gaps,
  }

  expect describe_with([peak_failure(:to_fix([note]))]).lines() == [
    "P: FIX",
    "  true_peak -0.5 dBTP (ceiling -1.0 + 0.2): to fix",
    "    note: waiver A can't decide `genre = 'music' or year < 1990`: genre is missing; "
      + "year is \"70s\", which isn't a number",
  ]
}

test "no text from a file can add a line or move the cursor" {
  forged = "X: PASS{each("\n", "\r", "\u{1b}[2K")}Y"
  note = Note {
    owner: Label { kind: :waiver, id: forged },
    condition: forged,
    gaps: [:unreadable(forged, forged, :date)],
  }

  unmeasured = Failure { ..peak_failure(:to_fix([])), measured: :unreadable(forged) }
  failures: List<Failure> = [
    peak_failure(:waived([forged])),
    peak_failure(:to_fix([note])),
    unmeasured,
    Failure { ..peak_failure(:no_waiver_allowed), choice: :profile(forged, peak_target, false) },
  ]
  text = describe(Verdict { program: forged, profiles: [forged], failures })
  expect text.lines().size == 6 and not text.contains("\r") and not text.contains("\u{1b}")
}

test "the summary counts programs by their status" {
  expect summarize([]) == "0 programs: 0 passed, 0 waived, 0 to fix\n"
  expect summarize([:fix, :waived, :fix]) == "3 programs: 0 passed, 1 waived, 2 to fix\n"
}
