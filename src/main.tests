// These run main on a fake disk, with the real Python unless a test sets its answer. The tests
// that compare a whole printed plan are in whole_plans/, and use the helpers here.
import shlex
import system { FakeDisk, FakeEnv, FakeLog, FakeStdout }
import ./legacy { OldRepair }

pub const example_workshop: Str = embed "../examples/workshop.json"

pub fn disk_with_workshop() -> FakeDisk {
  var disk = FakeDisk.new()
  disk.files["workshop.json"] = copy example_workshop.bytes
  disk
}

with Env = FakeEnv.new(),
  Fs, Disk, FileInfo, FileControl = disk_with_workshop(),
  Log = FakeLog.new(),
  Stdout, Console = FakeStdout.new()

pub fn write_file(name: Str, text: Str) { Fs.files[name] = copy text.bytes }

pub fn write_crate(name: Str, rows: [Text]) {
  write_file(name, "id,model,broken\n" + rows.join("\n"))
}

// What one run of the program did.
pub data Run { exit_code: u8, printed: Text, logged: List<Text>, new_files: List<Text> }

// Runs a command line, split as a shell would, with workshop.json before it.
pub fn run(line: Str) -> Run {
  Env.arguments = shlex.split("workshop.json {line}") else panic("its quotes are closed")
  Stdout.out = []
  Log.lines = []
  old_files = Fs.files.keys()
  Run {
    exit_code: main(),
    printed: Stdout.out.utf8_lossy(),
    logged: Log.lines,
    new_files: Fs.files.keys().filter(name => not old_files.has(name)),
  }
}

// Expects the run to have succeeded, and returns what it printed.
pub fn Run.plan(self) -> Text {
  expect @exit_code == 0
  @printed
}

// Expects the run to have failed with this code, printing nothing and leaving no new file, and
// returns its one message.
pub fn Run.complaint(self, exit_code: u8) -> Text {
  expect @exit_code == exit_code and @printed == "" and @new_files.is_empty()
  expect @logged.size == 1 and @logged[0].starts_with("donors: ")
  @logged[0].trim_prefix("donors: ")
}

// ---- Planning ----

test "the cheapest handset is saved when a dearer one makes a better donor" {
  write_crate("crate.csv", ["a,Wrobel 3,battery", "b,Wrobel 4,board+camera", "c,Wrobel 4,screen"])
  plan = run("crate.csv").plan()
  expect plan.starts_with("STRIP\n  b (Wrobel 4), 22 min\n")

  // The old plan strips a and sells c, in 65 minutes. The chosen one sells both, in 86.
  expect plan.contains("Profit (zł)        178.75       332.50")
}

test "a short search doesn't leave a working phone on the shelf" {
  write_crate("crate.csv", ["a,Wrobel 4,", "b,Sokol 8 Plus,", "c,Sokol 8 Plus,port"])
  expect run("crate.csv --rounds=1").plan().contains("SELL AS IS\n  a (Wrobel 4), 260.00 zł\n")
}

test "a short search doesn't strip a working phone to repair one that sells for no more" {
  write_crate("crate.csv", [
    "a,Sokol 8,back",
    "b,Wrobel 4,board",
    "c,Orzel X,screen+battery",
    "d,Sokol 8 Plus,back+screen+port",
    "e,Sokol 8,screen+board",
    "f,Wrobel 4,",
  ])
  expect run("crate.csv --rounds=1").plan().contains("SELL AS IS\n  f (Wrobel 4), 260.00 zł\n")
}

test "instructions that couldn't be written aren't a success" {
  write_crate("crate.csv", ["a,Wrobel 3,"])
  Stdout.lost = true
  expect run("crate.csv").complaint(3).starts_with("the output is incomplete")
}

// ---- The old module ----

test "nothing is planned if the old module raises an exception" {
  // The real choose_donors has no price for a model that's only in this catalog.
  var catalog = Legacy.catalog()
  catalog["Dodo"] = catalog["Wrobel 3"]
  Legacy.catalog.answer_next(catalog)
  write_file("workshop.json", example_workshop.replace("Wrobel 3", "Dodo"))
  write_crate("crate.csv", ["a,Dodo,"])
  expect run("crate.csv").complaint(1) == "the old module failed: KeyError: 'Dodo'"
}

test "nothing is planned if the old module invents a phone" {
  Legacy.choose_donors.answer_next([OldRepair { id: "x", donors: Map() }])
  write_crate("crate.csv", [])
  expect run("crate.csv").complaint(1) == "the old module's plan uses x, which isn't in the crate"
}

// ---- Options ----

test "at least one crate file is needed" { expect run("").complaint(2).contains("CRATE") }

test "no option but --keep may be given twice, even with the same value" {
  write_crate("crate.csv", ["a,Wrobel 3,", "b,Sokol 8,board+back"])
  option = each("--minutes", "--cash", "--rounds", "--rest")
  expect run("{option} 10 crate.csv {option}{each(" ", "=")}{each("10", "20")}").complaint(2)
    == "{option} was given twice (see --help)"
}

test "a negative number of rounds is refused" {
  expect run("--rounds=-1 crate.csv").complaint(2).contains("--rounds")
}

test "a limit that isn't valid is refused, by its option's name" {
  write_crate("crate.csv", ["a,Wrobel 3,", "b,Sokol 8,board+back"])
  (option, value) = each(
    ("--minutes", "-1"),
    ("--minutes", "1.5"),
    ("--minutes", "week"),
    ("--minutes", ""),
    ("--cash", "-1"),
    ("--cash", "1,50"),
    ("--cash", "1.500"),
    ("--cash", "1000000.01"),
    ("--cash", ""),
  )
  refused = run("crate.csv --rest rest.csv {option}{each(" ", "=")}{value}")
  expect refused.complaint(2).contains(option)
}

test "the limits that are given come just before the table, minutes first" {
  write_crate("crate.csv", ["a,Sokol 8,port"])
  plan = run("crate.csv --cash 50 --minutes 100000000000000000000 --rounds 100").plan()
  expect plan.contains(
    "port\n\nLIMITS\n  55 of 100000000000000000000 bench minutes\n  24.50 of 50.00 zł for spares\n\nPROFIT"
  )
}

test "each --keep takes one id, so a file may follow it" {
  write_crate("crate.csv", ["-ż,Sokol 8,board", "b,Sokol 8,board"])
  plan = run("--keep=-ż --keep b crate.csv --rounds 0").plan()
  expect plan.starts_with("SHELVE\n  -ż (Sokol 8), keep whole\n  b (Sokol 8), keep whole\n\n")
}

test "an id that names no phone is refused before any planning" {
  write_crate("crate.csv", ["P1,Orzel X Pro,coil", "P2,Orzel X Pro,port"])
  refused = run("crate.csv --keep P1 --keep p2 --rounds 100000{each("", " --rest rest.csv")}")
  expect refused.complaint(2) == `there's no phone "p2" to keep`
  expect Legacy.choose_donors never called
}

// ---- Reading a file ----

test "a missing file is reported" {
  Fs.files = Map()
  expect run("crate.csv").complaint(2) == "workshop.json: no such file or folder"
}

test "a workshop file that isn't JSON is refused" {
  write_file("workshop.json", "rate=75")
  write_crate("crate.csv", [])
  expect run("crate.csv").complaint(2).starts_with("workshop.json: ")
}

test "a workshop file is refused if a part destroys one that its model doesn't have" {
  battery = `"battery": {"remove_minutes": 2, "fit_minutes": 2`
  write_file("workshop.json", example_workshop.replace(battery, battery + `, "destroys": ["coil"]`))
  write_crate("crate.csv", ["A,Orzel X,"])
  expect run("crate.csv").complaint(2) == "workshop.json: Wrobel 3 has no coil"
}

test "a mistake names its file" {
  write_crate("crate.csv", ["a,Wrobel 3,coil"])
  expect run("crate.csv").complaint(2) == "crate.csv: a: Wrobel 3 has no coil"
}

test "a heading in capitals isn't the column that's needed" {
  write_file("crate.csv", "ID;model;broken\nA;Orzel X;\n")
  expect run("crate.csv").complaint(2)
    == "crate.csv: id: there's no column with this name (no field matches 'ID'), on line 1"
}

test "an id can't be repeated with another encoding of its accent and another gap" {
  write_crate("crate.csv", ["ż 1,Orzel X,", "z\u{307}\u{a0}1,Sokol 8,port"])
  expect run("crate.csv").complaint(2) == "crate.csv: z\u{307}\u{a0}1 is listed twice"
}

test "a row that looks empty doesn't get the crate refused" {
  text = each(
    "id;model;broken\nA;Orzel X;\n; ;\n",
    "id,model,broken\nA,Orzel X,\n \n",
    "id;model;broken;uwagi\nA;Orzel X;;\n;;\n",
  )
  write_file("crate.csv", text)
  plan = run("crate.csv --rest rest.csv --rounds 100000").plan()
  expect plan.starts_with("SELL AS IS\n  A (Orzel X), 1150.00 zł\n\nPROFIT")
}

test "several rows that look empty, of any length, don't change the plan" {
  write_crate("plain.csv", ["A,Orzel X,board", "B,Orzel X,camera"])
  text = "id;model;broken;uwagi;\r\nA;Orzel X;board;;\r\n; ;\r\n \r\n;;;;;; ;\r\n"
    + "B;Orzel X;camera;; \r\n; ;;;\r\n;;\r\n"
  write_file("crate.csv", text)
  plan = run("crate.csv --rounds 100000").plan()
  expect plan == run("plain.csv --rounds 100000").plan()
  expect plan.starts_with("STRIP\n  A (Orzel X), 25 min\n    take the camera for B\n")
  expect plan.contains("Profit (zł)       1050.00      1050.00\n")
}

test "a row that has something in it but no id is refused, by its line" {
  text = "id,model,broken,uwagi\nA,Orzel X,,\"rysa\nna boku\"\n,,,\n,Orzel X,board,\n"
  write_file("crate.csv", text)
  expect run("crate.csv --rest rest.csv").complaint(2) == "crate.csv: a phone has no id, on line 5"
}

test "a comma between two faults is refused, by its line" {
  write_crate("crate.csv", ["B,Sokol 8,port", "A,Orzel X,coil,board"])
  expect run("crate.csv").complaint(2)
    == "crate.csv: a row has a different number of cells than the header, on line 3"
}

test "a fault under an empty heading is refused, by its line" {
  (rows, line) =
    each(("A,Orzel X,coil,board\n", 2), ("B,Sokol 8,port, \nA,Orzel X,coil,board\n", 3))
  write_file("crate.csv", "id,model,broken,\n{rows}")
  expect run("crate.csv --rest rest.csv").complaint(2)
    == "crate.csv: a cell is filled in under an empty heading, on line {line}"
}

test "a second broken column is refused, though it has a capital" {
  write_file("crate.csv", "id,model,broken,Broken\nA,Orzel X,,board\n")
  expect run("crate.csv --rest rest.csv").complaint(2) == "crate.csv: two columns are named broken"
}

test "two stray quotes that swallow rows are refused, by the line of the first" {
  (above, line) = each(("", 2), ("D,Sokol 8,,\"rysa\nna boku\"\n", 4))
  rows = "A,Orzel X,board,\"rysa\nB,Orzel X,camera,\nC,Orzel X Pro,,ekran 6.1\"\n"
  write_file("crate.csv", "id,model,broken,uwagi\n{above}{rows}")
  expect run("crate.csv --rest rest.csv").complaint(2)
    == "crate.csv: a cell of several lines seems to hold a phone's row, on line {line}"
}

test "a note may name a model, unless a separator sets it apart in one of several lines" {
  text = """
    id;model;broken;wymienione;uwagi
    A;Orzel X Pro;;screen;"ekran z modelu
    Orzel X
    Orzel X, Orzel X Pro
    z Orzel X; sprawdzony"
    B;Sokol 8;;board;"dawca; Sokol 8"

    """
  write_file("crate.csv", text)
  plan = run("crate.csv --rest rest.csv --rounds 100000").plan()
  expect plan.starts_with(
    "SELL AS IS\n  A (Orzel X Pro), 1499.99 zł\n  B (Sokol 8), 520.00 zł\n\nPROFIT"
  )
}

// ---- Several crate files ----

test "several files are one crate, in the order given, each with its own header and separator" {
  write_crate("b.csv", ["z,Wrobel 3,", "x,Wrobel 4,"])
  write_crate("empty.csv", [])
  write_file("a.csv", "broken;note;model;id\r\n;rysa, z tyłu;Sokol 8;y\r\n")
  plan = run("b.csv empty.csv a.csv --rounds 0").plan()
  expect plan.starts_with(
    "SELL AS IS\n  z (Wrobel 3), 180.00 zł\n  x (Wrobel 4), 260.00 zł\n  y (Sokol 8), 520.00 zł\n\n"
  )
}

test "a mistake in a later file names that file" {
  write_crate("a.csv", ["p,Wrobel 3,"])
  write_crate("b.csv", ["q,Wrobel 3,", "q,Wrobel 3,"])
  expect run("a.csv b.csv").complaint(2) == "b.csv: q is listed twice"
}

test "an id that repeats across files is named with both, even if it only looks the same" {
  id = each("p 1", "p\u{a0}1")
  write_crate("a.csv", ["p 1,Wrobel 3,"])
  write_crate("b.csv", ["P 1,Wrobel 3,"])
  write_crate("c.csv", ["{id},Sokol 8,port"])
  expect run("a.csv b.csv c.csv").complaint(2) == "c.csv: {id} is already listed in a.csv"
}

test "a repeat across files is only reported if no file has a mistake of its own" {
  write_crate("a.csv", ["p,Wrobel 3,", "q,Wrobel 3,"])
  write_crate("b.csv", ["q,Wrobel 3,", "p,Wrobel 3,"])
  write_crate("twice.csv", ["p,Wrobel 3,", "p,Wrobel 3,"])
  (later, message) = each(
    ("b.csv a.csv", "b.csv: q is already listed in a.csv"),
    ("twice.csv", "twice.csv: p is listed twice"),
    ("b.csv twice.csv", "twice.csv: p is listed twice"),
    ("b.csv nowhere.csv", "nowhere.csv: no such file or folder"),
  )
  expect run("a.csv {later}").complaint(2) == message
}

test "a file can't be given twice" {
  write_crate("a.csv", ["p,Wrobel 3,"])
  expect run("a.csv a.csv").complaint(2) == "a.csv: p is already listed in a.csv"
}

// ---- Saving what's left ----

const one_to_carry: List<Text> = ["a,Wrobel 3,", "b,Sokol 8,board+back"]
const carried = "id,model,broken\nb,Sokol 8,back+board\n"

test "saving what's left changes nothing that's printed" {
  write_crate("crate.csv", one_to_carry)
  plan = run("crate.csv --rounds 100").plan()
  expect run("crate.csv --rounds 100 --rest rest.csv").plan() == plan
  expect Fs.files["rest.csv"] == carried.bytes
}

test "an existing file is refused before any planning, even if it's the crate" {
  write_crate("crate.csv", one_to_carry)
  write_file("rest.csv", "")
  name = each("rest.csv", "crate.csv")
  before = copy Fs.files[name]
  expect run("crate.csv --rest {name}").complaint(2) == "{name}: it already exists"
  expect Fs.files[name] == before
  expect Legacy.choose_donors never called
}

test "a file that appears during the search is kept too, even if it holds the same" {
  write_file("rest.csv", carried)
  expect save_and_print("rest.csv", carried, "the plan") == 2
  expect Stdout.out == "" and Log.lines == ["donors: rest.csv: it already exists"]
  expect Fs.files["rest.csv"] == carried.bytes
}

test "a file that can't be written is named, and no plan is printed" {
  write_crate("crate.csv", one_to_carry)
  Fs.denied = ["denied.csv"]
  Fs.free_bytes = 0
  name = each("denied.csv", "nowhere/rest.csv", "no_room.csv")
  expect run("crate.csv --rounds 0 --rest {name}").complaint(3).starts_with("{name}: ")
}

test "a run that fails leaves no new file, whether in reading or in printing" {
  (row, exit_code) = each(("a,Wrobel 3,coil", u8(2)), ("a,Wrobel 3,board", u8(3)))
  write_crate("crate.csv", [row])
  Stdout.lost = true
  failed = run("crate.csv --rounds 0 --rest rest.csv")
  expect failed.exit_code == exit_code and failed.new_files.is_empty()
}

test "whichever step of saving fails, there's a plan and its file, or neither" {
  write_crate("crate.csv", one_to_carry)
  Fs.failing_changes = [each(0..10)]
  ran = run("crate.csv --rounds 0 --rest rest.csv")
  if ran.exit_code == 0 {
    expect ran.printed.starts_with("SELL AS IS") and Fs.files["rest.csv"] == carried.bytes
  } else {
    expect ran.complaint(3).starts_with("rest.csv: ")
  }
}
