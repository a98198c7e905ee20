// donors [--rounds N] [--minutes N] [--cash AMOUNT] [--keep ID]... [--rest FILE] WORKSHOP CRATE...
import cli
import glue
import io
import system
import ./choice { Choice }
import ./crate { Crate }
import ./crate_csv { csv_of }
import ./crate_reader { CrateReader }
import ./kept_phones { mark_kept }
import ./leftovers { leftovers }
import ./legacy { Legacy }
import ./limits { CashLimit, Limits, MinuteLimit }
import ./old_plan { OldPlan, UnknownPhone }
import ./phone_id { is_same_id }
import ./plan { Plan }
import ./report
import ./workshop { Mistake, Workshop }

// Chooses which broken phones to strip and which to repair.
data Options {
  workshop: cli.File,      // labor, teardowns and spares, as JSON
  crates: CrateFiles,      // the phones and their faults, as CSV
  rounds: Size = 500_000,  // how many changes the search tries
  minutes: MinuteLimit?,   // the most bench minutes that a plan may take
  cash: CashLimit?,        // the most that a plan may spend on spares, in złoty
  keep: List<Text>,        // a phone that neither plan may strip
  rest: cli.File?,         // save the shelved phones and the donors as a crate, in a new file
}

type CrateFiles = List<cli.File> where it.size > 0

Options is cli.Cli {
  workshop as "WORKSHOP",
  crates as "CRATE",
  rounds as "--rounds N",
  minutes as "--minutes N",
  cash as "--cash AMOUNT",
  keep as "--keep ID",
  rest as "--rest FILE"
}

fn read_crate(files: [cli.File], take workshop: Workshop) -> Crate {
  var reader = CrateReader(workshop)
  for file in files {
    reader.add_file("{file}", io.read_text(file.path())) catch Mistake(e) {
      fail Mistake { message: "{file}: {e.message}" }
    }
  }

  reader.finish()
}

data Planned { choice: Choice, text: Text }

// The phone with this id isn't stripped, and no part of it goes into another.
spec fn leaves_whole(plan: Plan, id: Text) -> Bool {
  every at, phone in plan.crate.phones {
    if is_same_id(id, phone.id) {
      plan.fates[at] is not :strip(_) and every fate in plan.fates {
        if fate is :sell(sources) {
          every _, source in sources { source != :donor(at) }
        }
      }
    }
  }
}

fn plan_crate(options: Options) -> Planned {
  claim if succeeds {
    every id in options.keep {
      leaves_whole(result.choice.chosen.plan, id) and leaves_whole(result.choice.former.plan, id)
    }
  }

  workshop = Workshop.read(io.read(options.workshop.path()), Legacy.catalog()) catch Mistake(e) {
    fail Mistake { message: "{options.workshop}: {e.message}" }
  }

  var crate = read_crate(options.crates, workshop)
  mark_kept(edit crate, options.keep)
  old_repairs = Legacy.choose_donors(old_plan.handsets(crate))
  limits = Limits { minutes: options.minutes, cash: options.cash }
  replayed = OldPlan.replay(Frozen.of(crate), old_repairs, limits)
  plans = choice.choose(replayed.draft, options.rounds)
  Planned { text: report.report(plans, replayed), choice: plans }
}

fn complain(exit_code: u8, message: Str) -> u8 {
  io.report(exit_code, "donors: {system.unquoted_line(message)}")
}

fn complain_of_rest(e: io.Error) -> u8 {
  complain(if e.reason is :exists { 2 } else { 3 }, "{e.unquoted()}")
}

// Saving checks this too, but only after the search.
fn refuse_existing(path: Path) {
  if io.exists(path) { fail io.error(path, :exists) }
}

fn print(text: Str) -> u8 {
  io.write_stdout(text) catch e { return complain(3, "the output is incomplete: {e}") }
  0
}

// A save can fail in its last sync, when the file is already there. One that holds anything else
// is another program's.
fn save_or_leave_nothing(path: Path, text: Str) {
  io.save_new(path, text) catch e {
    if e.reason is not :exists and io.exists(path) and io.read(path) == text.bytes {
      io.remove(path)
    }

    fail e
  }
}

// The file comes first, since it can be taken back and a printed plan can't.
fn save_and_print(path: Path, rest: Str, text: Str) -> u8 {
  save_or_leave_nothing(path, rest) catch e { return complain_of_rest(e) }
  exit_code = print(text)
  if exit_code != 0 {
    io.remove(path) catch e { return complain_of_rest(e) }
  }

  exit_code
}

fn main() -> u8 {
  options = cli.read<Options>("donors", reject_repeats: true) catch e { return cli.report(e) }
  if options.rest is some(file) {
    refuse_existing(file.path()) catch e { return complain_of_rest(e) }
  }

  planned = plan_crate(options) catch failure {
    return match failure {
      Mistake(e) => complain(2, e.message)
      io.Error(e) => complain(2, "{e.unquoted()}")
      glue.LibraryError(e) => complain(1, "the old module failed: {e.message}")
      UnknownPhone(e) => complain(1, "the old module's plan uses {e.id}, which isn't in the crate")
    }
  }

  file = options.rest else return print(planned.text)
  save_and_print(file.path(), csv_of(leftovers(planned.choice.chosen.plan)), planned.text)
}
