// These run main on a fake disk, with the real Python unless a test sets its answer.
import system { FakeDisk, FakeEnv, FakeLog, FakeStdout }
import ./legacy { OldRepair }

const example_workshop: [u8] = embed "../examples/workshop.json"

with Env = FakeEnv.new(),
  Fs, Disk = FakeDisk.new(),
  Log = FakeLog.new(),
  Stdout, Console = FakeStdout.new()

fn run_on(rows: Str, workshop: [u8] = example_workshop, rounds: Size? = none) -> u8 {
  Fs.files["workshop.json"] = copy workshop
  Fs.files["crate.csv"] = concat(["id,model,broken\n", rows])
  Env.arguments = ["workshop.json", "crate.csv"]
  if rounds is some(count) { Env.arguments.push("--rounds={count}") }
  main()
}

fn complained(message: Str) -> Bool { Stdout.out == "" and Log.lines == ["donors: {message}"] }

test "the cheapest handset is saved when a dearer one makes a better donor" {
  expect run_on("a,Wrobel 3,battery\nb,Wrobel 4,board+camera\nc,Wrobel 4,screen") == 0
  text = Stdout.out.utf8_lossy()
  expect text.starts_with("STRIP\n  b (Wrobel 4), 22 min\n")

  // The old plan strips a and sells c, in 65 minutes. The chosen one sells both, in 86.
  expect text.contains("Profit (zł)        178.75       332.50")
}

test "a second try takes a donor's battery, which the first lost by taking the coil above it" {
  expect run_on("A,Orzel X,back\nB,Orzel X,battery+coil") == 0
  text = Stdout.out.utf8_lossy()
  expect text.contains("Profit (zł)        838.50       977.25")
  expect text.ends_with("The chosen plan earns 138.75 zł more.\n")
}

test "a short search doesn't leave a working phone on the shelf" {
  expect run_on("a,Wrobel 4,\nb,Sokol 8 Plus,\nc,Sokol 8 Plus,port", rounds: 1) == 0
  expect Stdout.out.contains("SELL AS IS\n  a (Wrobel 4), 260.00 zł\n")
}

test "a short search doesn't strip a working phone to repair one that sells for no more" {
  rows = "a,Sokol 8,back\nb,Wrobel 4,board\nc,Orzel X,screen+battery\n"
    + "d,Sokol 8 Plus,back+screen+port\ne,Sokol 8,screen+board\nf,Wrobel 4,"
  expect run_on(rows, rounds: 1) == 0
  expect Stdout.out.contains("SELL AS IS\n  f (Wrobel 4), 260.00 zł\n")
}

test "a mistake names its file" {
  expect run_on("a,Wrobel 3,coil") == 2 and complained("crate.csv: a: Wrobel 3 has no coil")
}

test "a workshop file that isn't JSON is refused" {
  expect run_on("", workshop: "rate=75") == 2
    and Log.lines[0].starts_with("donors: workshop.json: ")
}

test "a missing file is reported" {
  Env.arguments = ["nowhere", "crate.csv"]
  expect main() == 2 and complained("nowhere: no such file or folder")
}

test "a negative number of rounds is refused" {
  Env.arguments = ["--rounds=-1", "workshop.json", "crate.csv"]
  expect main() == 2 and Log.lines[0].contains("--rounds")
}

test "nothing is planned if the old module raises an exception" {
  // The real choose_donors has no price for a model that's only in this catalog.
  var catalog = Legacy.catalog()
  catalog["Dodo"] = catalog["Wrobel 3"]
  Legacy.catalog.answer_next(catalog)
  expect run_on("a,Dodo,", example_workshop.replace("Wrobel 3", "Dodo")) == 1
  expect complained("the old module failed: KeyError: 'Dodo'")
}

test "nothing is planned if the old module invents a phone" {
  Legacy.choose_donors.answer_next([OldRepair { id: "x", donors: Map() }])
  expect run_on("") == 1 and complained("the old module's plan uses x, which isn't in the crate")
}

test "instructions that couldn't be written aren't a success" {
  Stdout.lost = true
  expect run_on("a,Wrobel 3,") == 3 and Log.lines[0].starts_with("donors: the output is incomplete")
}
