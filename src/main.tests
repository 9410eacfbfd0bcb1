// The command line, refusals and saving, and the whole command against the model. Other files run
// the command through the helpers here.
import server/scenarios {
  CommandResult, check_all_or_nothing, check_concurrent, read_file, run_command, write_file,
}
import ./helpers { festival, hotel, one_contracted_night }
import ./model { Entry, Model }

// Runs a scene on a simulated machine, whose file `rates` has this text.
pub fn with_rates(text: Str, scene: fn()) {
  scenarios.run(main, autostart: false, files: [("rates", text)], scene)
}

// Runs a change that has to succeed, and returns what it printed.
pub fn output_of(arguments: Str) -> Text {
  ran = run_command("set rates {arguments}")
  expect ran.exit_code == 0
  ran.stdout
}

pub fn summary_of(arguments: Str) -> Text { output_of(arguments).cut_text("\n\n").0 }

// Makes some changes to a room that has these lines, and returns its new lines.
pub fn lines_after(lines: Str, changes: [Str]) -> Text {
  top = "room double floor 80\n"
  var saved = ""
  with_rates("{top}{lines}", () => {
    for change in changes { _ = summary_of("double {change}") }
    saved = read_file("rates") else panic("the file is still there")
  })

  "{saved.trim_prefix(top)}"
}

test "a file that's missing or mistaken is reported" with scenarios {
  with_rates(hotel, () => {
    expect run_command("show other 2027-07-08")
      == CommandResult { exit_code: 2, stderr: "ratepatch: other: no such file or folder\n" }
    write_file("other", "room a floor 1\n2027-07-08 100 min x\n")
    expect run_command("show other 2027-07-08") == CommandResult {
      exit_code: 2,
      stderr: "ratepatch: line 2: expected a number of nights after min\n",
    }
  })
}

pub const sale = "set rates double 85 2027-07-09..2027-07-17 --days fri,sat"

test "set edits the file, and says what it did" with scenarios {
  with_rates(hotel, () => {
    ran = run_command(sale)
    expect ran.exit_code == 0 and ran.stdout.ends_with("\nSaved.\n")
    expect ran.stdout.cut_text("\n\n@@").0 == """
      double  120.00 -> 85.00  3 nights  2027-07-09..2027-07-17
      double  stays 95.00      1 night   2027-07-10              contracted
      single  100.00 -> 70.00  3 nights  2027-07-09..2027-07-17  held at its floor
      crew    stays 90.00      3 nights  2027-07-09..2027-07-17  contracted
      """
    expect read_file("rates") == """
      # Hotel Aurora
      room double floor 80
      2027-06-01..2027-08-31           100          # summer
      2027-06-01..2027-07-08  fri,sat  120  min 2   # weekends
      2027-07-09..2027-07-17  fri,sat  85   min 2   # weekends
      2027-07-18..2027-08-31  fri,sat  120  min 2   # weekends
      2027-07-10                       95   contract

      room single floor 70
      2027-06-01..2027-09-30           double -20
      2027-07-09..2027-07-17  fri      70 instead of double -20
      2027-07-17  fri,sat              70 instead of double -20

      room crew floor 60
      2027-06-01..2027-08-31           single -10%  contract
      2027-07-09..2027-07-17  fri      90 instead of single -10%  contract
      2027-07-17  fri,sat              90 instead of single -10%  contract

      """
  })
}

test "a dry run prints the same, and saves nothing" with scenarios {
  with_rates(hotel, () => {
    preview = run_command("{sale} --dry-run").stdout
    expect read_file("rates") == hotel
    expect preview == run_command(sale).stdout.replace("Saved.", "Dry run: nothing was saved.")
  })
}

test "setting a price again changes nothing" with scenarios {
  with_rates(hotel, () => {
    expect run_command(sale).exit_code == 0
    once = read_file("rates")
    expect run_command(sale).stdout.ends_with("\nNothing to change.\n")
    expect read_file("rates") == once
  })
}

test "a night that's named twice moves once" with scenarios {
  with_rates(hotel, () => {
    expect run_command("set rates double -10% 2027-07-05..2027-07-06 2027-07-06").stdout
      .starts_with("double  100.00 -> 90.00  2 nights")
  })
}

test "a refused change says why, and leaves the file alone" with scenarios {
  (arguments, why) = each(
    (
      "double -21 2027-07-02..2027-07-04",
      "double would be 79.00, below its floor of 80.00, on 2027-07-04",
    ),
    ("double 150 2027-08-31..2027-09-01", "double has no price on 2027-09-01"),
    ("double +99999999999 2027-07-01", "double would cost 100 billion or more on 2027-07-01"),
    ("double 150 2027-07-10", "double is contracted on every one of those nights"),
    ("double 150 2027-07-01 --days fri", "none of those dates is on one of those days"),
    ("attic 150 2027-07-01", "there's no room named attic"),
    ("double keep 2027-08-31..2027-09-01 --min 2", "double has no price on 2027-09-01"),
    ("double keep 2027-07-10 --min 2", "double is contracted on every one of those nights"),
    (
      "double 'single +20' 2027-07-09..2027-07-11",
      "double can't follow single, which isn't a room above it",
    ),
    ("single 'single +20' 2027-07-01", "single can't follow single, which isn't a room above it"),
    ("single 'attic +20' 2027-07-01", "single can't follow attic, which isn't a room above it"),
    (
      "single 'double -20' 2027-09-05 2027-08-31..2027-09-01",
      "single can't follow double, which has no price on 2027-09-01",
    ),
    (
      "single 'double +99999999999' 2027-07-01",
      "single would cost 100 billion or more on 2027-07-01",
    ),
  )
  with_rates(hotel, () => {
    expect run_command("set rates {arguments}")
      == CommandResult { exit_code: 1, stderr: "ratepatch: {why}, so nothing was changed\n" }
    expect read_file("rates") == hotel
  })
}

test "a floor, a contract or a mistyped line stops a change" with scenarios {
  (word, change, exit_code, why) = each(
    ("contract", "-21 2027-07-05..2027-07-06", 1, "floor"),
    ("contract", "150 2027-07-10", 1, "contracted"),
    ("contarct", "150 2027-07-05", 2, "line 3"),
  )
  typed = one_contracted_night.replace("contract", word)
  with_rates(typed, () => {
    ran = run_command("set rates double {change}")
    expect ran.exit_code == exit_code and ran.stdout == "" and ran.stderr.contains(why)
    expect read_file("rates") == typed
  })
}

test "a refusal names a room's first bad night, whether or not that's contracted" with scenarios {
  (unpriced, huge) = ("a -120 contract", "a +99999999800")
  (first, second, why) =
    each((unpriced, huge, "has no price"), (huge, unpriced, "would cost 100 billion or more"))
  base = "room a floor 1\n2027-07-01..2027-07-02 100"
  with_rates("{base}\nroom b floor 1\n2027-07-01 {first}\n2027-07-02 {second}\n", () => {
    expect run_command("set rates a 200 2027-07-01..2027-07-02") == CommandResult {
      exit_code: 1,
      stderr: "ratepatch: b {why} on 2027-07-01, so nothing was changed\n",
    }
  })
}

test "a wrong command line or a missing file changes nothing" with scenarios {
  arguments = each(
    "rates double 150",
    "rates double 1.234 2027-07-01",
    "rates double 150 2027-07-02..2027-07-01",
    "rates double 150 2027-07-02 --days fri --days sat",
    "rates single 'double 20' 2027-07-01",
    "rates single double -20 2027-07-01",
    "rates single '100 -20' 2027-07-01",
    "rates single 'double -20 contract' 2027-07-01",
    "rates single '70 instead of double -40' 2027-07-01",
    "rates double 150 2027-07-01 --min 0",
    "rates double 150 2027-07-01 --min -2",
    "rates double 150 2027-07-01 --min 2.5",
    "rates double 150 2027-07-01 --min ''",
    "rates double 150 2027-07-01 --min 99999999999999999999",
    "rates double 150 2027-07-01 --min 2 --min 3",
    "rates double 150 2027-07-01 --comment --dry-run",
    "rates double keep 2027-07-01",
    "rates double 150 2027-07-01 --followers",
    "other double 150 2027-07-01",
  )
  with_rates(hotel, () => {
    expect run_command("set {arguments}").exit_code == 2
    expect read_file("rates") == hotel and read_file("other") is none
  })
}

test "a contract isn't lost in the comment above it, if that ends with a bare CR" with scenarios {
  typed = "room a floor 1\n2027-07-01..2027-07-03 100 # summer\r2027-07-02 90 contract\n"
  with_rates(typed, () => {
    ran = run_command("set rates a 150 2027-07-01..2027-07-02")
    expect ran.exit_code == 2 and ran.stderr.starts_with("ratepatch: line 2: ")
    expect read_file("rates") == typed
  })
}

test "a comment can't add a line to the file" with scenarios {
  comment = each("fair\n2027-07-20  1", "fair\r2027-07-20  1", "fair\n", "\r")
  with_rates(hotel, () => {
    ran = run_command("set rates double keep {festival} --comment '{comment}'")
    expect ran.exit_code == 2 and ran.stdout == "" and ran.stderr.contains("comment")
    expect read_file("rates") == hotel
  })
}

test "a comment that isn't UTF-8 is a mistake" with scenarios {
  with_rates(hotel, () => {
    latin_1 = system.decode_file_name(['f', 0xEA, 't', 'e'])
    expect run_command("set rates double keep {festival} --comment {latin_1}").exit_code == 2
    expect read_file("rates") == hotel
    _ = summary_of("double keep {festival} --comment fête")
    expect (read_file("rates") else "").contains(" # fête\n")
  })
}

test "any other comment reads back, and means nothing to the rest of its line" (typed: Text) {
  comment = typed.replace("\r", "").replace("\n", "")
  request = Request {
    room: "double",
    price: :exactly(100),
    step: money.one_cent,
    terms: NewTerms { comment: comment.trim() },
    nights: [helpers.nights_of("2027-06-01")],
  }

  expect rate_file.parse(patched(hotel, request).text)[0].lines[0].rate.terms
    == rates.Terms { comment: comment.trim(), heading: 1 }
}

type FewRequests = List<model.Request> where 1 <= it.size <= 4

fn summary_in(printed: Str) -> List<Text> {
  rows = printed.cut_text("\n\n").0.lines()
  rows.map(row => row.words().list().join(" "))
}

test "typed commands change and show a drawn hotel as the model does" (
  entries: List<Entry>,
  has_gaps: Bool,
  requests: FewRequests,
) with scenarios {
  var expected = Model.new(entries, has_gaps)
  with_rates(copy expected.first_text, () => {
    for drawn in requests {
      request = drawn.with_one_week()
      before = read_file("rates")
      ran = run_command("set rates {request.arguments()}")
      if request.is_mistake() {
        expect ran.exit_code == 2 and read_file("rates") == before
      } else if expected.has_open_night(request) and expected.changed(request) is some(next) {
        expect ran.exit_code == 0
        expect summary_in(ran.stdout) == expected.summary(request, next)
        expected = next
      } else {
        expect ran.exit_code == 1 and read_file("rates") == before
      }

      rows = run_command("show rates 2027-02-01..2027-02-28").stdout.lines()
      for day in 1..=28 {
        expect rows[day].words().list()[2..].join(" ") == expected.row(day)
      }
    }
  })
}

test "whatever fails, the file is the old one or the new one" with scenarios {
  with_rates(hotel, () => check_all_or_nothing(sale))
}

test "a failure that comes after the file has changed says so" with scenarios {
  failing = each(0..12)
  with_rates(hotel, () => {
    scenarios.main_host().edit_disk(disk => disk.failing_changes = [failing])
    ran = run_command(sale)
    if ran.exit_code != 0 and read_file("rates") != hotel {
      expect ran.exit_code == 2 and ran.stderr.contains("may have been saved")
    }
  })
}

test "two commands at once act as if one ran after the other" with scenarios {
  other = each("set rates double +10 2027-07-01..2027-07-12", "show rates 2027-07-09")
  with_rates(hotel, () => check_concurrent(sale, other))
}
