import cli
import diff
import io
import system
import ./money { Step }
import ./nights { Days, Night, Nights, Span }
import ./patch
import ./pricing { Change, NewPrice, NewTerms }
import ./rate_file { RateFile }
import ./rates { Room }
import ./report
import ./rewrite
import ./rules

// Changes rates in a hotel's rate file.
type Command =
  // set a room's PRICE (180), move it (+20, -15%), link it ('double -20') or keep it (keep) on
  // DATES (2027-07-02 or FIRST..LAST)
  | set(file: cli.File, room: Text, price: NewPrice, dates: Spans, SetOptions)
  | show(file: cli.File, dates: Span)  // list each night's prices

type Spans = List<Span> where it.size > 0
type MinStay = Int where it >= 1

type Comment = Text where is_comment(it), "must be one line of UTF-8 text"

// What follows a line break would be read as a line of the file. Bytes that aren't UTF-8 arrive
// escaped, and would be saved as other characters.
fn is_comment(text: Str) -> Bool {
  not text.has('\r') and not text.has('\n') and system.raw_name_bytes(text) == text.bytes
}

data SetOptions {
  days: Days?,        // only these days of the week, such as fri,sat or sun-thu
  round: Step?,       // round ROOM and the rooms that follow it to a multiple, such as 5 or 0.50
  min: MinStay?,      // the minimum stay, or 1 to remove it
  comment: Comment?,  // the comment, or '' to remove it
  followers: Bool,    // also give --min and --comment to the rooms that are priced from ROOM
  dry_run: Bool,      // print what would change, and leave the file alone
}

// Says what's wrong with options that don't go together.
fn Command.mistake(self) -> LogLine? {
  :set(_, _, price, _, options) = self else return none
  if price is :kept and options.round is not none { return "--round can't be used with keep" }
  if (price is :kept or options.followers) and options.min is none and options.comment is none {
    return "keep and --followers need --min or --comment"
  }

  none
}

Command is cli.Cli

SetOptions is cli.Cli {
  days as "--days DAYS",
  round as "--round STEP",
  min as "--min NIGHTS",
  comment as "--comment TEXT",
  dry_run as "-n --dry-run"
}

data Request { room: Text, price: NewPrice, step: Step, terms: NewTerms, nights: List<Nights> }
data Refused { why: Text }
data Patched { text: Text, report: Text }

// A save can fail after the new file has taken the old one's place.
data FailedSave { failure: io.Error }

const refused: u8 = 1
const bad_input: u8 = 2

// The change has the room, price, dates and options that were typed.
claim before set(_, request, _) {
  any cli.read<Command> returned command { request.is_from(command) }
}

// Only the named file is written, only by `set`, and never in a dry run.
claim before io.update(path) {
  any cli.read<Command> returned :set(file, _, _, _, options) {
    path == file.path() and not options.dry_run
  }
}

claim never uses files except [files.read, io.update]
claim never uses io.update except [set]

spec fn Request.is_from(self, command: Command) -> Bool {
  :set(_, room, price, dates, options) = command else return false
  if @terms.min_stay != options.min or @terms.comment != options.comment?.trim() { return false }
  if @terms.with_followers != options.followers { return false }
  if @step.cents != (options.round?.cents else 1) { return false }
  @room == room and @price == price and every night: Night {
    (any each in @nights { each.has(night) })
      == ((any span in dates { span.has(night) }) and (options.days?.has(night) else true))
  }
}

fn main() -> u8 {
  // A change is never made twice, and one that exits with 0 has been saved.
  claim io.update.calls.size <= 1
  claim if result == 0 { cli.read<Command> returned _ }
  claim if result == 0 {
    after cli.read<Command> returned :set(_, _, _, _, options) {
      options.dry_run or io.update returned _
    }
  }

  // A saved change never looks like a failure. If Console.print's output is lost, the runtime
  // replaces the exit code.
  claim if io.update returned _ { result == 0 and Console.print never called }

  command = cli.read<Command>("ratepatch", reject_repeats: true) catch e { return cli.report(e) }
  if command.mistake() is some(message) { return cli.report(cli.invalid("ratepatch", message)) }

  run(command) catch e {
    return match e {
      Refused(refusal) => complain(refused, "{refusal.why}, so nothing was changed")
      io.Error(failure) => complain(bad_input, "{failure.unquoted()}")
      FailedSave(save) => complain(
        bad_input,
        "{save.failure.unquoted()}. The change may have been saved, so check before you repeat it",
      )
      rate_file.InvalidLine(line) =>
        complain(bad_input, "line {line.number}: {line.mistake.message}")
    }
  }

  0
}

fn complain(exit_code: u8, message: Str) -> u8 {
  io.print_error("ratepatch: {message}")
  exit_code
}

fn run(command: Command) {
  match command {
    :set(file, room, price, dates, options) => {
      days = options.days else nights.all_week
      terms = NewTerms {
        min_stay: options.min,
        comment: options.comment?.trim(),
        with_followers: options.followers,
      }

      request = Request {
        room,
        price,
        step: options.round else money.one_cent,
        terms,
        nights: dates.map(span => Nights { span, days }),
      }

      set(file.path(), request, options.dry_run)
    }
    :show(file, dates) => show(file.path(), dates)
  }
}

fn show(path: Path, dates: Span) {
  Console.print(report.calendar(rate_file.parse(io.read_text(path)), dates).trim_end())
}

fn set(path: Path, request: Request, is_dry_run: Bool) {
  if is_dry_run {
    Console.print("{patched(io.read_text(path), request).report}Dry run: nothing was saved.")
    return
  }

  var printed = ""
  io.update(path, contents => {
    // What's saved is what the file held, with the request carried out.
    claim if succeeds {
      contents?.utf8() is some(was) and result.utf8() is some(now) and request.turns(was, now)
    }

    bytes = contents else fail io.error(path, :missing)
    source = bytes.utf8() else fail io.error(path, :not_utf8)
    outcome = patched(source, request)
    printed = outcome.report + if outcome.text == source { "Nothing to change." } else { "Saved." }
    outcome.text.into_bytes()
  }) catch io.Error(failure) {
    if printed.is_empty() { fail failure }
    fail FailedSave { failure }
  }

  io.write_stdout("{printed}\n") catch _ {
    Log.line("ratepatch: the change is in the file, but its summary couldn't be printed")
  }
}

// Whether the rules hold between a file's old text and its new one, for the room with this name.
spec fn Request.turns(self, source: Str, text: Str) -> Bool {
  rate_file.parse(source) returns before
    and rate_file.parse(text) returns after
    and after.size == before.size
    and before.find_where(each => each.name == @room) is some(room)
    and (every at, each in after {
      each.name == before[at].name and each.floor == before[at].floor
    })
    and rules.are_kept(before, after, Change {
      room,
      nights: @nights,
      price: @price,
      step: @step,
      terms: @terms,
    })
    and any edited: List<Room> {
      rates.say_the_same(after, edited) and rules.are_tidy(before, edited)
    }
}

fn patched(source: Str, request: Request) -> Patched {
  claim if succeeds { request.turns(source, result.text) }

  file = RateFile(source)
  before = file.rooms
  change = request.change_to(before)
  after = patch.apply(before, change) catch refusal {
    fail Refused { why: report.refusal(refusal) }
  }

  text = rewrite.text(file, after)
  prove every saved: List<Room> {
    if rates.say_the_same(saved, after) { rules.are_kept(before, saved, change) }
  } by {
    rules.kept_by_same_rooms(before, after, saved, change)
  }

  edits = diff.unified(source, text, 1).utf8_lossy()
  Patched { text, report: "{report.summary(before, after, change)}\n{edits}" }
}

// A request that couldn't change any night is refused, since it's most likely a mistake.
fn Request.change_to(self, rooms: [Room]) -> Change {
  room = rooms.find_where(each => each.name == @room)
    else fail Refused { why: "there's no room named {@room}" }
  change = Change { room, nights: @nights, price: @price, step: @step, terms: @terms }
  listed = change.night_list()
  if listed.is_empty() {
    fail Refused { why: "none of those dates is on one of those days" }
  }

  lines = rooms[room].lines
  if listed.all(night => rates.find_rate(lines, night) is some(rate) and rate.terms.is_contracted) {
    fail Refused { why: "{@room} is contracted on every one of those nights" }
  }

  change
}
