// All that's printed for a crate that's in several files.
import system { FakeEnv, FakeLog, FakeStdout }
import ../main { disk_with_workshop, run, write_crate, write_file }

with Env = FakeEnv.new(),
  Fs, Disk, FileInfo, FileControl = disk_with_workshop(),
  Log = FakeLog.new(),
  Stdout, Console = FakeStdout.new()

test "what's left of one week is planned with the next week's crate" {
  write_crate("crate.csv", [
    "A,Orzel X,board+camera",
    "B,Orzel X Pro,port",
    "C,Sokol 8,port",
    "D,Wrobel 3,",
  ])
  write_file("new.csv", "model;id;broken;note\nOrzel X;E;screen;cracked\nOrzel X Pro;F;battery;\n")
  expect run("crate.csv --minutes 150 --rest rest.csv --rounds 100000").plan() == """
    BUY
      1 x Orzel X screen at 690.00 zł

    STRIP
      A (Orzel X), 35 min
        take the port for B, at the cost of the screen

    REPAIR AND SELL
      B (Orzel X Pro), 115 min, 1499.99 zł
        remove the screen, which won't survive
        remove the broken port
        fit the port from A
        fit a new Orzel X screen

    SELL AS IS
      D (Wrobel 3), 180.00 zł

    SHELVE
      C (Sokol 8)

    LIMITS
      150 of 150 bench minutes

    PROFIT             Old plan  Chosen plan
      Phones sold             2            2
      Phones stripped         1            1
      Bench minutes         150          150
      Sales (zł)        1679.99      1679.99
      Spares (zł)        690.00       690.00
      Labor (zł)         187.50       187.50
      Profit (zł)        802.49       802.49

    The search found nothing better, so the old plan is kept.

    """

  expect run("new.csv --rest rest.csv").complaint(2) == "rest.csv: it already exists"
  expect Fs.files["rest.csv"]
    == "id,model,broken\nA,Orzel X,screen+camera+port+board\nC,Sokol 8,port\n".bytes

  expect run("rest.csv new.csv --rounds 100000").plan() == """
    BUY
      1 x Sokol 8 port at 24.50 zł
      1 x Orzel X Pro back at 99.00 zł
      1 x Orzel X coil at 45.00 zł
      1 x Orzel X screen at 690.00 zł

    STRIP
      A (Orzel X), 30 min
        take the battery for F, at the cost of the coil and the back

    REPAIR AND SELL
      C (Sokol 8), 55 min, 520.00 zł
        remove the broken port
        fit a new Sokol 8 port
      E (Orzel X), 75 min, 1150.00 zł
        remove the broken screen
        fit a new Orzel X screen
      F (Orzel X Pro), 120 min, 1499.99 zł
        remove the back, which won't survive
        remove the coil, which won't survive
        remove the broken battery
        fit the battery from A
        fit a new Orzel X coil
        fit a new Orzel X Pro back

    PROFIT             Old plan  Chosen plan
      Phones sold             1            3
      Phones stripped         1            1
      Bench minutes         150          280
      Sales (zł)        1499.99      3169.99
      Spares (zł)        144.00       858.50
      Labor (zł)         187.50       350.00
      Profit (zł)       1168.49      1961.49

    The chosen plan earns 793.00 zł more.

    """

  expect run("rest.csv crate.csv").complaint(2) == "crate.csv: A is already listed in rest.csv"
}

test "punctuation in a note or its heading doesn't get the crate refused" {
  files = [
    (
      "one.csv",
      "id;model;broken;uwagi (rysy, wgniecenia, zalanie, blokada, inne)\nA;Orzel X;;rysy, zalanie\n",
    ),
    (
      "two.csv",
      "id;model;broken;uwagi\nB;Sokol 8;port;\"rysy, wgniecenia\nbez pudełka, bez kabla\nzalany, suszony\"\n",
    ),
    (
      "three.csv",
      "id,model,broken,uwagi\nC,Wrobel 3,board+screen+port,\"rysy; wgniecenia\nbez pudełka; bez kabla\nzalany; suszony\"\n",
    ),
  ]

  for (name, text) in files { write_file(name, text) }
  expect run("one.csv two.csv three.csv --rounds 100000").plan() == """
    BUY
      1 x Sokol 8 port at 24.50 zł

    REPAIR AND SELL
      B (Sokol 8), 55 min, 520.00 zł
        remove the broken port
        fit a new Sokol 8 port

    SELL AS IS
      A (Orzel X), 1150.00 zł

    SHELVE
      C (Wrobel 3)

    PROFIT             Old plan  Chosen plan
      Phones sold             1            2
      Phones stripped         0            0
      Bench minutes           0           55
      Sales (zł)        1150.00      1670.00
      Spares (zł)          0.00        24.50
      Labor (zł)           0.00        68.75
      Profit (zł)       1150.00      1576.75

    The chosen plan earns 426.75 zł more.

    """
}

test "a Latin P1, a Cyrillic one and p1 are three phones, in files with tabs and bars" {
  write_file("tab.csv", "\u{feff}broken\tid\tmodel\r\nboard\tP1\tOrzel X\r\n")
  write_crate("none.csv", [])
  rows = "\u{420}1 | Orzel X | camera + + board+camera\np1|Orzel X Pro|screen"
  write_file("bar.csv", "\nid | model | broken\n{rows}")
  expect run("tab.csv none.csv bar.csv --keep P1 --rounds 100000").plan() == """
    STRIP
      \u{420}1 (Orzel X), 35 min
        take the screen for p1

    REPAIR AND SELL
      p1 (Orzel X Pro), 75 min, 1499.99 zł
        remove the broken screen
        fit the screen from \u{420}1

    SHELVE
      P1 (Orzel X), keep whole

    PROFIT             Old plan  Chosen plan
      Phones sold             1            1
      Phones stripped         0            1
      Bench minutes          75          110
      Sales (zł)        1499.99      1499.99
      Spares (zł)        690.00         0.00
      Labor (zł)          93.75       137.50
      Profit (zł)        716.24      1362.49

    The chosen plan earns 646.25 zł more.

    """
}
