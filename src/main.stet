// donors [--rounds N] WORKSHOP CRATE...
import cli
import glue
import io
import system
import ./choice
import ./crate { Crate, CrateFile }
import ./legacy { Legacy }
import ./old_plan { OldPlan, UnknownPhone }
import ./report
import ./workshop { Mistake, Workshop }

// Chooses which broken phones to strip and which to repair.
data Options {
  workshop: cli.File,      // labor, teardowns and spares, as JSON
  crates: CrateFiles,      // the phones and their faults, as CSV
  rounds: Size = 500_000,  // how many changes the search tries
}

type CrateFiles = List<cli.File> where it.size > 0

Options is cli.Cli {
  workshop as "WORKSHOP", crates as "CRATE", rounds as "--rounds N"
}

fn read_crate_file(file: cli.File, workshop: Workshop) -> CrateFile {
  crate = Crate.read(io.read_text(file.path()), workshop) catch Mistake(e) {
    fail Mistake { message: "{file}: {e.message}" }
  }

  CrateFile { name: "{file}", phones: crate.phones }
}

fn plan_crate(options: Options) -> Text {
  workshop = Workshop.read(io.read(options.workshop.path()), Legacy.catalog()) catch Mistake(e) {
    fail Mistake { message: "{options.workshop}: {e.message}" }
  }

  crate = Crate.join(options.crates.map(file => read_crate_file(file, workshop)), workshop)
  old_repairs = Legacy.choose_donors(old_plan.handsets(crate))
  replayed = OldPlan.replay(Frozen.of(crate), old_repairs)
  report.report(choice.choose(replayed.draft, options.rounds), replayed.dropped)
}

fn complain(exit_code: u8, message: Str) -> u8 {
  io.report(exit_code, "donors: {system.unquoted_line(message)}")
}

fn main() -> u8 {
  options = cli.read<Options>("donors") catch e { return cli.report(e) }
  text = plan_crate(options) catch failure {
    return match failure {
      Mistake(e) => complain(2, e.message)
      io.Error(e) => complain(2, "{e.unquoted()}")
      glue.LibraryError(e) => complain(1, "the old module failed: {e.message}")
      UnknownPhone(e) => complain(1, "the old module's plan uses {e.id}, which isn't in the crate")
    }
  }

  io.write_stdout(text) catch e { return complain(3, "the output is incomplete: {e}") }
  0
}
