// These run main on a fake disk, with the real Python unless a test sets its answer.
import system { FakeDisk, FakeEnv, FakeLog, FakeStdout }
import ./legacy { OldRepair }

const example_workshop: [u8] = embed "../examples/workshop.json"

with Env = FakeEnv.new(),
  Fs, Disk, FileInfo, FileControl = FakeDisk.new(),
  Log = FakeLog.new(),
  Stdout, Console = FakeStdout.new()

fn run_on(rows: Str, workshop: [u8] = example_workshop, rounds: Size? = none) -> u8 {
  Fs.files["workshop.json"] = copy workshop
  Fs.files["crate.csv"] = concat(["id,model,broken\n", rows])
  Env.arguments = ["workshop.json", "crate.csv"]
  if rounds is some(count) { Env.arguments.push("--rounds={count}") }
  main()
}

fn complained(message: Str) -> Bool { Stdout.out == "" and Log.lines == ["donors: {message}"] }

test "the cheapest handset is saved when a dearer one makes a better donor" {
  expect run_on("a,Wrobel 3,battery\nb,Wrobel 4,board+camera\nc,Wrobel 4,screen") == 0
  text = Stdout.out.utf8_lossy()
  expect text.starts_with("STRIP\n  b (Wrobel 4), 22 min\n")

  // The old plan strips a and sells c, in 65 minutes. The chosen one sells both, in 86.
  expect text.contains("Profit (zł)        178.75       332.50")
}

test "a short search doesn't leave a working phone on the shelf" {
  expect run_on("a,Wrobel 4,\nb,Sokol 8 Plus,\nc,Sokol 8 Plus,port", rounds: 1) == 0
  expect Stdout.out.contains("SELL AS IS\n  a (Wrobel 4), 260.00 zł\n")
}

test "a short search doesn't strip a working phone to repair one that sells for no more" {
  rows = "a,Sokol 8,back\nb,Wrobel 4,board\nc,Orzel X,screen+battery\n"
    + "d,Sokol 8 Plus,back+screen+port\ne,Sokol 8,screen+board\nf,Wrobel 4,"
  expect run_on(rows, rounds: 1) == 0
  expect Stdout.out.contains("SELL AS IS\n  f (Wrobel 4), 260.00 zł\n")
}

test "a mistake names its file" {
  expect run_on("a,Wrobel 3,coil") == 2 and complained("crate.csv: a: Wrobel 3 has no coil")
}

test "a workshop file that isn't JSON is refused" {
  expect run_on("", workshop: "rate=75") == 2
    and Log.lines[0].starts_with("donors: workshop.json: ")
}

test "a missing file is reported" {
  Env.arguments = ["nowhere", "crate.csv"]
  expect main() == 2 and complained("nowhere: no such file or folder")
}

test "a negative number of rounds is refused" {
  Env.arguments = ["--rounds=-1", "workshop.json", "crate.csv"]
  expect main() == 2 and Log.lines[0].contains("--rounds")
}

test "nothing is planned if the old module raises an exception" {
  // The real choose_donors has no price for a model that's only in this catalog.
  var catalog = Legacy.catalog()
  catalog["Dodo"] = catalog["Wrobel 3"]
  Legacy.catalog.answer_next(catalog)
  expect run_on("a,Dodo,", example_workshop.replace("Wrobel 3", "Dodo")) == 1
  expect complained("the old module failed: KeyError: 'Dodo'")
}

test "nothing is planned if the old module invents a phone" {
  Legacy.choose_donors.answer_next([OldRepair { id: "x", donors: Map() }])
  expect run_on("") == 1 and complained("the old module's plan uses x, which isn't in the crate")
}

test "instructions that couldn't be written aren't a success" {
  Stdout.lost = true
  expect run_on("a,Wrobel 3,") == 3 and Log.lines[0].starts_with("donors: the output is incomplete")
}

// Runs a command line, with the example workshop before it.
fn run(line: Str) -> u8 {
  Fs.files["workshop.json"] = copy example_workshop
  Env.arguments = ["workshop.json"]
  for word in line.words() { Env.arguments.push(word) }
  main()
}

fn write_crate(name: Str, rows: [Text]) {
  Fs.files[name] = concat(["id,model,broken\n", rows.join("\n")])
}

test "several files are one crate, in the order given, each with its own header and separator" {
  write_crate("b.csv", ["z,Wrobel 3,", "x,Wrobel 4,"])
  write_crate("empty.csv", [])
  Fs.files["a.csv"] = concat(["broken;note;model;id\r\n;rysa, z tyłu;Sokol 8;y\r\n"])
  expect run("b.csv empty.csv a.csv --rounds 0") == 0
  expect Stdout.out.starts_with(
    "SELL AS IS\n  z (Wrobel 3), 180.00 zł\n  x (Wrobel 4), 260.00 zł\n  y (Sokol 8), 520.00 zł\n\n"
  )
}

test "an id that repeats across files is named with both, even if it only looks the same" {
  id = each("p 1", "p\u{a0}1")
  write_crate("a.csv", ["p 1,Wrobel 3,"])
  write_crate("b.csv", ["P 1,Wrobel 3,"])
  write_crate("c.csv", ["{id},Sokol 8,port"])
  expect run("a.csv b.csv c.csv") == 2 and complained("c.csv: {id} is already listed in a.csv")
}

test "a file can't be given twice" {
  write_crate("a.csv", ["p,Wrobel 3,"])
  expect run("a.csv a.csv") == 2 and complained("a.csv: p is already listed in a.csv")
}

test "a mistake in a later file names that file" {
  write_crate("a.csv", ["p,Wrobel 3,"])
  write_crate("b.csv", ["q,Wrobel 3,", "q,Wrobel 3,"])
  expect run("a.csv b.csv") == 2 and complained("b.csv: q is listed twice")
}

test "at least one crate file is needed" {
  expect run("") == 2 and Stdout.out == "" and Log.lines[0].contains("CRATE")
}

const one_to_carry: List<Text> = ["a,Wrobel 3,", "b,Sokol 8,board+back"]
const carried = "id,model,broken\nb,Sokol 8,back+board\n"

test "saving what's left changes nothing that's printed" {
  write_crate("crate.csv", one_to_carry)
  expect run("crate.csv --rounds 100") == 0
  printed = Stdout.out.utf8_lossy()
  expect run("crate.csv --rounds 100 --rest rest.csv") == 0
  expect Stdout.out.utf8_lossy() == printed + printed and Fs.files["rest.csv"] == carried.bytes
}

test "an existing file is refused before any planning, even if it's the crate" {
  write_crate("crate.csv", one_to_carry)
  Fs.files["rest.csv"] = []
  name = each("rest.csv", "crate.csv")
  before = copy Fs.files[name]
  expect run("crate.csv --rest {name}") == 2 and complained("{name}: it already exists")
  expect Fs.files[name] == before
  expect Legacy.choose_donors never called
}

test "a file that appears during the search is kept too, even if it holds the same" {
  Fs.files["rest.csv"] = copy carried.bytes
  expect save_and_print("rest.csv", carried, "the plan") == 2
  expect complained("rest.csv: it already exists") and Fs.files["rest.csv"] == carried.bytes
}

test "a file that can't be written is named, and no plan is printed" {
  write_crate("crate.csv", one_to_carry)
  Fs.denied = ["denied.csv"]
  Fs.free_bytes = 0
  name = each("denied.csv", "nowhere/rest.csv", "no_room.csv")
  expect run("crate.csv --rounds 0 --rest {name}") == 3
  expect Stdout.out == "" and Log.lines[0].starts_with("donors: {name}: ")
  expect Fs.files.keys() == ["crate.csv", "workshop.json"]
}

test "a run that fails leaves no new file, whether in reading or in printing" {
  (row, exit_code) = each(("a,Wrobel 3,coil", u8(2)), ("a,Wrobel 3,board", u8(3)))
  write_crate("crate.csv", [row])
  Stdout.lost = true
  expect run("crate.csv --rounds 0 --rest rest.csv") == exit_code
  expect Fs.files.keys() == ["crate.csv", "workshop.json"]
}

test "whichever step of saving fails, there's a plan and its file, or neither" {
  write_crate("crate.csv", one_to_carry)
  Fs.failing_changes = [each(0..10)]
  exit_code = run("crate.csv --rounds 0 --rest rest.csv")
  if exit_code == 0 {
    expect Stdout.out.starts_with("SELL AS IS") and Fs.files["rest.csv"] == carried.bytes
  } else {
    expect exit_code == 3 and Stdout.out == "" and Log.lines[0].starts_with("donors: rest.csv: ")
    expect Fs.files.keys() == ["crate.csv", "workshop.json"]
  }
}

test "a limit that isn't valid is refused, by its option's name" {
  write_crate("crate.csv", one_to_carry)
  (option, value) = each(
    ("--minutes", "-1"),
    ("--minutes", "1.5"),
    ("--minutes", "week"),
    ("--minutes", ""),
    ("--cash", "-1"),
    ("--cash", "1,50"),
    ("--cash", "1.500"),
    ("--cash", "1000000.01"),
    ("--cash", ""),
  )
  expect run("crate.csv --rest rest.csv {option}{each(" ", "=")}{value}") == 2
  expect Stdout.out == "" and Log.lines[0].contains(option) and not Fs.files.has("rest.csv")
}

test "the limits that are given come just before the table, minutes first" {
  write_crate("crate.csv", ["a,Sokol 8,port"])
  expect run("crate.csv --cash 50 --minutes 100000000000000000000 --rounds 100") == 0
  expect Stdout.out.contains(
    "port\n\nLIMITS\n  55 of 100000000000000000000 bench minutes\n  24.50 of 50.00 zł for spares\n\nPROFIT"
  )
}

fn output_for(rows: [Text]) -> Text {
  expect run_on(rows.join("\n"), rounds: 100_000) == 0
  Stdout.out.utf8_lossy()
}

test "a second try takes a donor's battery, which the first lost by taking the coil above it" {
  expect output_for(["A,Orzel X,back", "B,Orzel X,battery+coil"]) == """
    BUY
      1 x Orzel X back at 79.00 zł

    REPAIR AND SELL
      A (Orzel X), 75 min, 1150.00 zł
        remove the broken back
        fit a new Orzel X back

    SHELVE
      B (Orzel X)

    PROFIT             Old plan  Chosen plan
      Phones sold             1            1
      Phones stripped         1            0
      Bench minutes         150           75
      Sales (zł)        1150.00      1150.00
      Spares (zł)        124.00        79.00
      Labor (zł)         187.50        93.75
      Profit (zł)        838.50       977.25

    The chosen plan earns 138.75 zł more.

    """
}

test "a second try takes a part from the donor that it opened for another" {
  expect output_for(["A,Orzel X,coil", "B,Orzel X,board", "C,Orzel X,screen+coil+port"]) == """
    BUY
      1 x Orzel X back at 79.00 zł
      1 x Orzel X coil at 45.00 zł

    STRIP
      C (Orzel X), 45 min
        take the board for B

    REPAIR AND SELL
      A (Orzel X), 95 min, 1150.00 zł
        remove the back, which won't survive
        remove the broken coil
        fit a new Orzel X coil
        fit a new Orzel X back
      B (Orzel X), 100 min, 1150.00 zł
        remove the broken board
        fit the board from C

    PROFIT             Old plan  Chosen plan
      Phones sold             1            2
      Phones stripped         2            1
      Bench minutes         255          240
      Sales (zł)        1150.00      2300.00
      Spares (zł)         79.00       124.00
      Labor (zł)         318.75       300.00
      Profit (zł)        752.25      1876.00

    The chosen plan earns 1123.75 zł more.

    """
}

test "a second try takes an unnamed part from an open donor, before any spare" {
  expect output_for([
    "A,Orzel X Pro,screen",
    "B,Orzel X Pro,screen+battery+port",
    "C,Orzel X,battery",
  ]) == """
    STRIP
      C (Orzel X), 35 min
        take the screen for A

    REPAIR AND SELL
      A (Orzel X Pro), 75 min, 1499.99 zł
        remove the broken screen
        fit the screen from C

    SHELVE
      B (Orzel X Pro)

    PROFIT             Old plan  Chosen plan
      Phones sold             1            1
      Phones stripped         2            1
      Bench minutes         295          110
      Sales (zł)        1499.99      1499.99
      Spares (zł)         99.00         0.00
      Labor (zł)         368.75       137.50
      Profit (zł)       1032.24      1362.49

    The chosen plan earns 330.25 zł more.

    """
}

test "a second try that loses money is still part of the old plan" {
  expect output_for(["A,Orzel X,back", "B,Orzel X,screen+battery+port+board"]) == """
    BUY
      1 x Orzel X back at 79.00 zł

    REPAIR AND SELL
      A (Orzel X), 75 min, 1150.00 zł
        remove the broken back
        fit a new Orzel X back

    SHELVE
      B (Orzel X)

    PROFIT             Old plan  Chosen plan
      Phones sold             1            1
      Phones stripped         1            0
      Bench minutes         345           75
      Sales (zł)        1150.00      1150.00
      Spares (zł)        814.00        79.00
      Labor (zł)         431.25        93.75
      Profit (zł)        -95.25       977.25

    The chosen plan earns 1072.50 zł more.

    """
}

test "a repair that fails from both directions stays left out" {
  expect output_for(["A,Orzel X,board", "B,Orzel X Pro,screen", "C,Orzel X Pro,coil+battery+port"])
    == """
      STRIP
        A (Orzel X), 35 min
          take the screen for B

      REPAIR AND SELL
        B (Orzel X Pro), 75 min, 1499.99 zł
          remove the broken screen
          fit the screen from A

      SHELVE
        C (Orzel X Pro)

      PROFIT             Old plan  Chosen plan
        Phones sold             1            1
        Phones stripped         1            1
        Bench minutes         110          110
        Sales (zł)        1499.99      1499.99
        Spares (zł)          0.00         0.00
        Labor (zł)         137.50       137.50
        Profit (zł)       1362.49      1362.49

      The search found nothing better, so the old plan is kept.

      LEFT OUT OF THE OLD PLAN, FOR LACK OF A PART
        C

      """
}

test "when the old plan is kept, the instructions include its second tries" {
  expect output_for(["A,Orzel X Pro,port", "B,Orzel X Pro,screen+coil+port", "C,Orzel X,coil"])
    == """
      BUY
        1 x Orzel X Pro back at 99.00 zł

      STRIP
        A (Orzel X Pro), 45 min
          take the screen for B
          take the coil for B, at the cost of the back
        C (Orzel X), 35 min
          take the port for B, at the cost of the screen

      REPAIR AND SELL
        B (Orzel X Pro), 175 min, 1499.99 zł
          remove the back, which won't survive
          remove the broken screen
          remove the broken coil
          remove the broken port
          fit the port from C
          fit the coil from A
          fit the screen from A
          fit a new Orzel X Pro back

      PROFIT             Old plan  Chosen plan
        Phones sold             1            1
        Phones stripped         2            2
        Bench minutes         255          255
        Sales (zł)        1499.99      1499.99
        Spares (zł)         99.00        99.00
        Labor (zł)         318.75       318.75
        Profit (zł)       1082.24      1082.24

      The search found nothing better, so the old plan is kept.

      """
}

test "second tries go in the old module's order, and one that fails leaves no donor open" {
  expect output_for([
    "A,Orzel X,board",
    "B,Orzel X Pro,screen+port",
    "C,Orzel X,camera",
    "D,Orzel X,screen+port+board",
  ]) == """
    BUY
      1 x Orzel X screen at 690.00 zł

    STRIP
      A (Orzel X), 45 min
        take the camera for C
        take the port for B, at the cost of the screen

    REPAIR AND SELL
      B (Orzel X Pro), 115 min, 1499.99 zł
        remove the broken screen
        remove the broken port
        fit the port from A
        fit a new Orzel X screen
      C (Orzel X), 55 min, 1150.00 zł
        remove the broken camera
        fit the camera from A

    SHELVE
      D (Orzel X)

    PROFIT             Old plan  Chosen plan
      Phones sold             1            2
      Phones stripped         1            1
      Bench minutes         150          215
      Sales (zł)        1499.99      2649.99
      Spares (zł)        690.00       690.00
      Labor (zł)         187.50       268.75
      Profit (zł)        622.49      1691.24

    The chosen plan earns 1068.75 zł more.

    LEFT OUT OF THE OLD PLAN, FOR LACK OF A PART
      D

    """
}

test "a second try uses the donors of a finished repair, and opens one that's named" {
  expect output_for([
    "A,Orzel X Pro,board",
    "B,Orzel X Pro,back+coil",
    "C,Orzel X,back+board",
    "D,Orzel X Pro,back+battery+camera",
    "E,Orzel X Pro,coil+camera",
  ]) == """
    BUY
      1 x Orzel X Pro back at 99.00 zł

    STRIP
      D (Orzel X Pro), 55 min
        take the coil for B
        take the board for A

    REPAIR AND SELL
      A (Orzel X Pro), 100 min, 1499.99 zł
        remove the broken board
        fit the board from D
      B (Orzel X Pro), 95 min, 1499.99 zł
        remove the broken back
        remove the broken coil
        fit the coil from D
        fit a new Orzel X Pro back

    SHELVE
      C (Orzel X)
      E (Orzel X Pro)

    PROFIT             Old plan  Chosen plan
      Phones sold             2            2
      Phones stripped         3            1
      Bench minutes         345          250
      Sales (zł)        2999.98      2999.98
      Spares (zł)        243.00        99.00
      Labor (zł)         431.25       312.50
      Profit (zł)       2325.73      2588.48

    The chosen plan earns 262.75 zł more.

    """
}

const example_crate: [u8] = embed "../examples/crate.csv"

// Returns what this run prints.
fn output_of(line: Str) -> Text {
  start = Stdout.out.size
  expect run("{line} --rounds 100000") == 0
  Stdout.out[start..].utf8_lossy()
}

test "with less time, four cheap repairs beat one dear one" {
  Fs.files["crate.csv"] = copy example_crate
  expect output_of("crate.csv --minutes 200") == """
    BUY
      1 x Wrobel 4 battery at 39.00 zł
      1 x Sokol 8 Plus back at 35.00 zł
      1 x Sokol 8 battery at 65.00 zł
      1 x Sokol 8 port at 24.50 zł

    STRIP
      P03 (Wrobel 4), 20 min
        take the screen for P02

    REPAIR AND SELL
      P01 (Wrobel 3), 19 min, 180.00 zł
        remove the broken battery
        fit a new Wrobel 4 battery
      P02 (Wrobel 4), 45 min, 260.00 zł
        remove the broken screen
        fit the screen from P03
      P05 (Sokol 8), 55 min, 520.00 zł
        remove the broken port
        fit a new Sokol 8 port
      P06 (Sokol 8 Plus), 61 min, 640.00 zł
        remove the back, which won't survive
        remove the broken battery
        fit a new Sokol 8 battery
        fit a new Sokol 8 Plus back

    SELL AS IS
      P04 (Wrobel 3), 180.00 zł

    SHELVE
      P07 (Orzel X)
      P08 (Orzel X Pro)
      P09 (Sokol 8 Plus)

    LIMITS
      200 of 200 bench minutes

    PROFIT             Old plan  Chosen plan
      Phones sold             3            5
      Phones stripped         2            1
      Bench minutes         176          200
      Sales (zł)        1859.99      1780.00
      Spares (zł)        690.00       163.50
      Labor (zł)         220.00       250.00
      Profit (zł)        949.99      1366.50

    The chosen plan earns 416.51 zł more.

    LEFT OUT OF THE OLD PLAN, FOR LACK OF TIME OR CASH
      P09, P03

    """
}

test "with less cash, parts come from donors" {
  Fs.files["crate.csv"] = copy example_crate
  expect output_of("crate.csv --cash 89.5") == """
    BUY
      1 x Sokol 8 battery at 65.00 zł
      1 x Sokol 8 port at 24.50 zł

    STRIP
      P03 (Wrobel 4), 22 min
        take the screen for P02
        take the battery for P01
      P09 (Sokol 8 Plus), 18 min
        take the back for P06

    REPAIR AND SELL
      P01 (Wrobel 3), 19 min, 180.00 zł
        remove the broken battery
        fit the battery from P03
      P02 (Wrobel 4), 45 min, 260.00 zł
        remove the broken screen
        fit the screen from P03
      P05 (Sokol 8), 55 min, 520.00 zł
        remove the broken port
        fit a new Sokol 8 port
      P06 (Sokol 8 Plus), 61 min, 640.00 zł
        remove the back, which won't survive
        remove the broken battery
        fit a new Sokol 8 battery
        fit the back from P09

    SELL AS IS
      P04 (Wrobel 3), 180.00 zł

    SHELVE
      P07 (Orzel X)
      P08 (Orzel X Pro)

    LIMITS
      89.50 of 89.50 zł for spares

    PROFIT             Old plan  Chosen plan
      Phones sold             4            5
      Phones stripped         3            2
      Bench minutes         364          220
      Sales (zł)        1260.00      1780.00
      Spares (zł)         35.00        89.50
      Labor (zł)         455.00       275.00
      Profit (zł)        770.00      1415.50

    The chosen plan earns 645.50 zł more.

    LEFT OUT OF THE OLD PLAN, FOR LACK OF TIME OR CASH
      P08

    """
}

test "with no time and no cash, only a working phone is sold" {
  Fs.files["crate.csv"] = copy example_crate
  expect output_of("crate.csv --minutes 0 --cash 0") == """
    SELL AS IS
      P04 (Wrobel 3), 180.00 zł

    SHELVE
      P01 (Wrobel 3)
      P02 (Wrobel 4)
      P03 (Wrobel 4)
      P05 (Sokol 8)
      P06 (Sokol 8 Plus)
      P07 (Orzel X)
      P08 (Orzel X Pro)
      P09 (Sokol 8 Plus)

    LIMITS
      0 of 0 bench minutes
      0.00 of 0.00 zł for spares

    PROFIT             Old plan  Chosen plan
      Phones sold             1            1
      Phones stripped         0            0
      Bench minutes           0            0
      Sales (zł)         180.00       180.00
      Spares (zł)          0.00         0.00
      Labor (zł)           0.00         0.00
      Profit (zł)        180.00       180.00

    The search found nothing better, so the old plan is kept.

    LEFT OUT OF THE OLD PLAN, FOR LACK OF TIME OR CASH
      P08, P09, P03, P01

    """
}

test "under both limits, each dropped repair is in one list" {
  write_crate("crate.csv", [
    "P0,Sokol 8,back",
    "P1,Sokol 8,battery+board",
    "P2,Orzel X,screen",
    "P3,Sokol 8 Plus,board",
    "P4,Orzel X Pro,back",
    "P5,Orzel X Pro,camera+port",
    "P6,Orzel X Pro,battery",
    "P7,Orzel X,screen+port",
  ])
  expect output_of("crate.csv --minutes 360 --cash 100") == """
    BUY
      1 x Orzel X Pro back at 99.00 zł

    STRIP
      P1 (Sokol 8), 18 min
        take the back for P0
      P2 (Orzel X), 35 min
        take the port for P5
      P6 (Orzel X Pro), 45 min
        take the screen for P5
        take the camera for P5

    REPAIR AND SELL
      P0 (Sokol 8), 41 min, 520.00 zł
        remove the broken back
        fit the back from P1
      P4 (Orzel X Pro), 75 min, 1499.99 zł
        remove the broken back
        fit a new Orzel X Pro back
      P5 (Orzel X Pro), 135 min, 1499.99 zł
        remove the screen, which won't survive
        remove the broken camera
        remove the broken port
        fit the port from P2
        fit the camera from P6
        fit the screen from P6

    SHELVE
      P3 (Sokol 8 Plus)
      P7 (Orzel X)

    LIMITS
      349 of 360 bench minutes
      99.00 of 100.00 zł for spares

    PROFIT             Old plan  Chosen plan
      Phones sold             2            3
      Phones stripped         3            3
      Bench minutes         315          349
      Sales (zł)        2139.99      3519.98
      Spares (zł)          0.00        99.00
      Labor (zł)         393.75       436.25
      Profit (zł)       1746.24      2984.73

    The chosen plan earns 1238.49 zł more.

    LEFT OUT OF THE OLD PLAN, FOR LACK OF A PART
      P7

    LEFT OUT OF THE OLD PLAN, FOR LACK OF TIME OR CASH
      P6

    """
}

test "what's left of one week is planned with the next week's crate" {
  write_crate("crate.csv", [
    "A,Orzel X,board+camera",
    "B,Orzel X Pro,port",
    "C,Sokol 8,port",
    "D,Wrobel 3,",
  ])
  Fs.files["new.csv"] =
    concat(["model;id;broken;note\nOrzel X;E;screen;cracked\nOrzel X Pro;F;battery;\n"])
  expect output_of("crate.csv --minutes 150 --rest rest.csv") == """
    BUY
      1 x Orzel X screen at 690.00 zł

    STRIP
      A (Orzel X), 35 min
        take the port for B, at the cost of the screen

    REPAIR AND SELL
      B (Orzel X Pro), 115 min, 1499.99 zł
        remove the screen, which won't survive
        remove the broken port
        fit the port from A
        fit a new Orzel X screen

    SELL AS IS
      D (Wrobel 3), 180.00 zł

    SHELVE
      C (Sokol 8)

    LIMITS
      150 of 150 bench minutes

    PROFIT             Old plan  Chosen plan
      Phones sold             2            2
      Phones stripped         1            1
      Bench minutes         150          150
      Sales (zł)        1679.99      1679.99
      Spares (zł)        690.00       690.00
      Labor (zł)         187.50       187.50
      Profit (zł)        802.49       802.49

    The search found nothing better, so the old plan is kept.

    """

  expect run("new.csv --rest rest.csv") == 2
    and Log.lines == ["donors: rest.csv: it already exists"]
  expect Fs.files["rest.csv"]
    == "id,model,broken\nA,Orzel X,screen+camera+port+board\nC,Sokol 8,port\n".bytes

  expect output_of("rest.csv new.csv") == """
    BUY
      1 x Sokol 8 port at 24.50 zł
      1 x Orzel X Pro back at 99.00 zł
      1 x Orzel X coil at 45.00 zł
      1 x Orzel X screen at 690.00 zł

    STRIP
      A (Orzel X), 30 min
        take the battery for F, at the cost of the coil and the back

    REPAIR AND SELL
      C (Sokol 8), 55 min, 520.00 zł
        remove the broken port
        fit a new Sokol 8 port
      E (Orzel X), 75 min, 1150.00 zł
        remove the broken screen
        fit a new Orzel X screen
      F (Orzel X Pro), 120 min, 1499.99 zł
        remove the back, which won't survive
        remove the coil, which won't survive
        remove the broken battery
        fit the battery from A
        fit a new Orzel X coil
        fit a new Orzel X Pro back

    PROFIT             Old plan  Chosen plan
      Phones sold             1            3
      Phones stripped         1            1
      Bench minutes         150          280
      Sales (zł)        1499.99      3169.99
      Spares (zł)        144.00       858.50
      Labor (zł)         187.50       350.00
      Profit (zł)       1168.49      1961.49

    The chosen plan earns 793.00 zł more.

    """

  printed = copy Stdout.out
  expect run("rest.csv crate.csv") == 2 and Stdout.out == printed
  expect Log.lines[1] == "donors: crate.csv: A is already listed in rest.csv"
}

test "a kept phone is shelved whole, and is carried to a week in which it may be stripped" {
  write_crate("crate.csv", ["A,Orzel X Pro,coil", "B,Orzel X Pro,port"])
  expect output_of("crate.csv --keep B --rest rest.csv") == """
    BUY
      1 x Orzel X Pro back at 99.00 zł
      1 x Orzel X coil at 45.00 zł

    REPAIR AND SELL
      A (Orzel X Pro), 95 min, 1499.99 zł
        remove the back, which won't survive
        remove the broken coil
        fit a new Orzel X coil
        fit a new Orzel X Pro back

    SHELVE
      B (Orzel X Pro), keep whole

    PROFIT             Old plan  Chosen plan
      Phones sold             1            1
      Phones stripped         1            0
      Bench minutes         150           95
      Sales (zł)        1499.99      1499.99
      Spares (zł)        690.00       144.00
      Labor (zł)         187.50       118.75
      Profit (zł)        622.49      1237.24

    The chosen plan earns 614.75 zł more.

    """

  expect Fs.files["rest.csv"] == "id,model,broken\nB,Orzel X Pro,port\n".bytes

  write_crate("next.csv", ["C,Orzel X Pro,coil"])
  expect output_of("rest.csv next.csv") == """
    BUY
      1 x Orzel X Pro back at 99.00 zł

    STRIP
      B (Orzel X Pro), 25 min
        take the coil for C, at the cost of the back

    REPAIR AND SELL
      C (Orzel X Pro), 95 min, 1499.99 zł
        remove the back, which won't survive
        remove the broken coil
        fit the coil from B
        fit a new Orzel X Pro back

    PROFIT             Old plan  Chosen plan
      Phones sold             1            1
      Phones stripped         1            1
      Bench minutes         120          120
      Sales (zł)        1499.99      1499.99
      Spares (zł)         99.00        99.00
      Labor (zł)         150.00       150.00
      Profit (zł)       1250.99      1250.99

    The search found nothing better, so the old plan is kept.

    """
}

test "a kept phone that works is sold like any other" {
  write_crate("crate.csv", ["A,Sokol 8 Plus,port", "B,Sokol 8 Plus,board", "C,Sokol 8,"])
  expect output_of("crate.csv --keep C") == """
    BUY
      1 x Sokol 8 port at 24.50 zł

    REPAIR AND SELL
      A (Sokol 8 Plus), 55 min, 640.00 zł
        remove the broken port
        fit a new Sokol 8 port

    SELL AS IS
      C (Sokol 8), 520.00 zł

    SHELVE
      B (Sokol 8 Plus)

    PROFIT             Old plan  Chosen plan
      Phones sold             2            2
      Phones stripped         1            0
      Bench minutes         100           55
      Sales (zł)        1160.00      1160.00
      Spares (zł)          0.00        24.50
      Labor (zł)         125.00        68.75
      Profit (zł)       1035.00      1066.75

    The chosen plan earns 31.75 zł more.

    """
}

test "a kept phone is repaired like any other" {
  write_crate("crate.csv", ["A,Sokol 8,port", "B,Sokol 8 Plus,port+board"])
  expect output_of("crate.csv --keep A") == """
    BUY
      1 x Sokol 8 port at 24.50 zł

    REPAIR AND SELL
      A (Sokol 8), 55 min, 520.00 zł
        remove the broken port
        fit a new Sokol 8 port

    SHELVE
      B (Sokol 8 Plus)

    PROFIT             Old plan  Chosen plan
      Phones sold             0            1
      Phones stripped         0            0
      Bench minutes           0           55
      Sales (zł)           0.00       520.00
      Spares (zł)          0.00        24.50
      Labor (zł)           0.00        68.75
      Profit (zł)          0.00       426.75

    The chosen plan earns 426.75 zł more.

    """
}

test "phones are kept in any of the files, by how their ids look, and under limits" {
  Fs.files["workshop.json"] = copy example_workshop
  write_crate("one.csv", ["A,Sokol 8,back", "\"B,2\",Sokol 8,screen", "C,Orzel X Pro,screen"])
  write_crate("two.csv", ["D 4,Sokol 8,port", "E,Orzel X Pro,camera+port"])
  Env.arguments = [
    "workshop.json", "one.csv", "two.csv", "--keep", "B,2", "--keep", "D  4", "--keep", "B,2",
    "--minutes", "200", "--cash", "150.00", "--rounds", "100000",
  ]

  expect main() == 0
  expect Stdout.out.utf8_lossy() == """
    BUY
      1 x Sokol 8 back at 29.00 zł

    STRIP
      E (Orzel X Pro), 35 min
        take the screen for C

    REPAIR AND SELL
      A (Sokol 8), 41 min, 520.00 zł
        remove the broken back
        fit a new Sokol 8 back
      C (Orzel X Pro), 75 min, 1499.99 zł
        remove the broken screen
        fit the screen from E

    SHELVE
      B,2 (Sokol 8), keep whole
      D 4 (Sokol 8), keep whole

    LIMITS
      151 of 200 bench minutes
      29.00 of 150.00 zł for spares

    PROFIT             Old plan  Chosen plan
      Phones sold             2            2
      Phones stripped         1            1
      Bench minutes         165          151
      Sales (zł)        1040.00      2019.99
      Spares (zł)          0.00        29.00
      Labor (zł)         206.25       188.75
      Profit (zł)        833.75      1802.24

    The chosen plan earns 968.49 zł more.

    LEFT OUT OF THE OLD PLAN, FOR LACK OF TIME OR CASH
      E

    """
}

test "an id that names no phone is refused before any planning" {
  write_crate("crate.csv", ["P1,Orzel X Pro,coil", "P2,Orzel X Pro,port"])
  expect run("crate.csv --keep P1 --keep p2 --rounds 100000{each("", " --rest rest.csv")}") == 2
  expect complained(`there's no phone "p2" to keep`) and not Fs.files.has("rest.csv")
  expect Legacy.choose_donors never called
}

test "each --keep takes one id, so a file may follow it" {
  write_crate("crate.csv", ["-ż,Sokol 8,board", "b,Sokol 8,board"])
  expect run("--keep=-ż --keep b crate.csv --rounds 0") == 0
  expect Stdout.out.starts_with("SHELVE\n  -ż (Sokol 8), keep whole\n  b (Sokol 8), keep whole\n\n")
}

test "the old plan's only donor is spared if it's kept, however short the search" {
  // Only A has a port for B, once the spare that fits is out of reach.
  write_crate("crate.csv", ["A,Wrobel 3,board", "B,Wrobel 4,port"])
  expect run("crate.csv --keep A --cash 0 --rounds {each(0, 1, 2_000)}") == 0
  expect Stdout.out.utf8_lossy() == """
    SHELVE
      A (Wrobel 3), keep whole
      B (Wrobel 4)

    LIMITS
      0.00 of 0.00 zł for spares

    PROFIT             Old plan  Chosen plan
      Phones sold             0            0
      Phones stripped         0            0
      Bench minutes           0            0
      Sales (zł)           0.00         0.00
      Spares (zł)          0.00         0.00
      Labor (zł)           0.00         0.00
      Profit (zł)          0.00         0.00

    The search found nothing better, so the old plan is kept.

    LEFT OUT OF THE OLD PLAN, FOR LACK OF TIME OR CASH
      B

    """
}

// Runs on a crate's whole file, with a file to save.
fn run_on_file(text: Str) -> u8 {
  Fs.files["crate.csv"] = copy text.bytes
  run("crate.csv --rest rest.csv --rounds 100000")
}

fn refused(message: Str) -> Bool {
  complained("crate.csv: {message}") and not Fs.files.has("rest.csv")
}

test "a fault under an empty heading is refused, by its line" {
  (rows, line) =
    each(("A,Orzel X,coil,board\n", 2), ("B,Sokol 8,port, \nA,Orzel X,coil,board\n", 3))
  expect run_on_file("id,model,broken,\n{rows}") == 2
  expect refused("a cell is filled in under an empty heading, on line {line}")
}

test "a second broken column is refused, though it has a capital" {
  expect run_on_file("id,model,broken,Broken\nA,Orzel X,,board\n") == 2
  expect refused("two columns are named broken")
}

test "two stray quotes that swallow rows are refused, by the line of the first" {
  (above, line) = each(("", 2), ("D,Sokol 8,,\"rysa\nna boku\"\n", 4))
  rows = "A,Orzel X,board,\"rysa\nB,Orzel X,camera,\nC,Orzel X Pro,,ekran 6.1\"\n"
  expect run_on_file("id,model,broken,uwagi\n{above}{rows}") == 2
  expect refused("a cell of several lines seems to hold a phone's row, on line {line}")
}

test "a note may name a model, unless a separator sets it apart in one of several lines" {
  text = """
    id;model;broken;wymienione;uwagi
    A;Orzel X Pro;;screen;"ekran z modelu
    Orzel X
    Orzel X, Orzel X Pro
    z Orzel X; sprawdzony"
    B;Sokol 8;;board;"dawca; Sokol 8"

    """
  expect run_on_file(text) == 0
  expect Stdout.out.starts_with(
    "SELL AS IS\n  A (Orzel X Pro), 1499.99 zł\n  B (Sokol 8), 520.00 zł\n\nPROFIT"
  )
}

test "a row that looks empty doesn't get the crate refused" {
  text = each(
    "id;model;broken\nA;Orzel X;\n; ;\n",
    "id,model,broken\nA,Orzel X,\n \n",
    "id;model;broken;uwagi\nA;Orzel X;;\n;;\n",
  )
  expect run_on_file(text) == 0
  expect Stdout.out.starts_with("SELL AS IS\n  A (Orzel X), 1150.00 zł\n\nPROFIT")
}

test "nor do several of any length change the plan" {
  write_crate("plain.csv", ["A,Orzel X,board", "B,Orzel X,camera"])
  text = "id;model;broken;uwagi;\r\nA;Orzel X;board;;\r\n; ;\r\n \r\n;;;;;; ;\r\n"
    + "B;Orzel X;camera;; \r\n; ;;;\r\n;;\r\n"
  Fs.files["crate.csv"] = copy text.bytes
  plan = output_of("crate.csv")
  expect plan == output_of("plain.csv")
  expect plan.starts_with("STRIP\n  A (Orzel X), 25 min\n    take the camera for B\n")
  expect plan.contains("Profit (zł)       1050.00      1050.00\n")
}

test "a row that has something in it but no id is refused, by its line" {
  text = "id,model,broken,uwagi\nA,Orzel X,,\"rysa\nna boku\"\n,,,\n,Orzel X,board,\n"
  expect run_on_file(text) == 2 and refused("a phone has no id, on line 5")
}

test "punctuation in a note or its heading doesn't get the crate refused" {
  files = [
    (
      "one.csv",
      "id;model;broken;uwagi (rysy, wgniecenia, zalanie, blokada, inne)\nA;Orzel X;;rysy, zalanie\n",
    ),
    (
      "two.csv",
      "id;model;broken;uwagi\nB;Sokol 8;port;\"rysy, wgniecenia\nbez pudełka, bez kabla\nzalany, suszony\"\n",
    ),
    (
      "three.csv",
      "id,model,broken,uwagi\nC,Wrobel 3,board+screen+port,\"rysy; wgniecenia\nbez pudełka; bez kabla\nzalany; suszony\"\n",
    ),
  ]

  for (name, text) in files { Fs.files[name] = copy text.bytes }
  expect output_of("one.csv two.csv three.csv") == """
    BUY
      1 x Sokol 8 port at 24.50 zł

    REPAIR AND SELL
      B (Sokol 8), 55 min, 520.00 zł
        remove the broken port
        fit a new Sokol 8 port

    SELL AS IS
      A (Orzel X), 1150.00 zł

    SHELVE
      C (Wrobel 3)

    PROFIT             Old plan  Chosen plan
      Phones sold             1            2
      Phones stripped         0            0
      Bench minutes           0           55
      Sales (zł)        1150.00      1670.00
      Spares (zł)          0.00        24.50
      Labor (zł)           0.00        68.75
      Profit (zł)       1150.00      1576.75

    The chosen plan earns 426.75 zł more.

    """
}

test "a second limit doesn't replace the first" {
  write_crate("crate.csv", ["A,Orzel X,board", "B,Orzel X,camera"])
  expect run("crate.csv --minutes 10 --minutes 1000 --rounds 100000") == 2
  expect Stdout.out == "" and Log.lines[0] == "donors: --minutes was given twice (see --help)"
}

test "no option but --keep may be given twice, even with the same value" {
  write_crate("crate.csv", one_to_carry)
  option = each("--minutes", "--cash", "--rounds", "--rest")
  expect run("{option} 10 crate.csv {option}{each(" ", "=")}{each("10", "20")}") == 2
  expect Stdout.out == "" and Log.lines[0] == "donors: {option} was given twice (see --help)"
  expect not Fs.files.has("10") and not Fs.files.has("20")
}
