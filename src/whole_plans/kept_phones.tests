// All that's printed when phones are kept whole.
import system { FakeEnv, FakeLog, FakeStdout }
import ../main { disk_with_workshop, run, write_crate }

with Env = FakeEnv.new(),
  Fs, Disk, FileInfo, FileControl = disk_with_workshop(),
  Log = FakeLog.new(),
  Stdout, Console = FakeStdout.new()

test "a kept phone is shelved whole, and is carried to a week in which it may be stripped" {
  write_crate("crate.csv", ["A,Orzel X Pro,coil", "B,Orzel X Pro,port"])
  expect run("crate.csv --keep B --rest rest.csv --rounds 100000").plan() == """
    BUY
      1 x Orzel X Pro back at 99.00 zł
      1 x Orzel X coil at 45.00 zł

    REPAIR AND SELL
      A (Orzel X Pro), 95 min, 1499.99 zł
        remove the back, which won't survive
        remove the broken coil
        fit a new Orzel X coil
        fit a new Orzel X Pro back

    SHELVE
      B (Orzel X Pro), keep whole

    PROFIT             Old plan  Chosen plan
      Phones sold             1            1
      Phones stripped         1            0
      Bench minutes         150           95
      Sales (zł)        1499.99      1499.99
      Spares (zł)        690.00       144.00
      Labor (zł)         187.50       118.75
      Profit (zł)        622.49      1237.24

    The chosen plan earns 614.75 zł more.

    """

  expect Fs.files["rest.csv"] == "id,model,broken\nB,Orzel X Pro,port\n".bytes

  write_crate("next.csv", ["C,Orzel X Pro,coil"])
  expect run("rest.csv next.csv --rounds 100000").plan() == """
    BUY
      1 x Orzel X Pro back at 99.00 zł

    STRIP
      B (Orzel X Pro), 25 min
        take the coil for C, at the cost of the back

    REPAIR AND SELL
      C (Orzel X Pro), 95 min, 1499.99 zł
        remove the back, which won't survive
        remove the broken coil
        fit the coil from B
        fit a new Orzel X Pro back

    PROFIT             Old plan  Chosen plan
      Phones sold             1            1
      Phones stripped         1            1
      Bench minutes         120          120
      Sales (zł)        1499.99      1499.99
      Spares (zł)         99.00        99.00
      Labor (zł)         150.00       150.00
      Profit (zł)       1250.99      1250.99

    The search found nothing better, so the old plan is kept.

    """
}

test "a kept phone that works is sold like any other" {
  write_crate("crate.csv", ["A,Sokol 8 Plus,port", "B,Sokol 8 Plus,board", "C,Sokol 8,"])
  expect run("crate.csv --keep C --rounds 100000").plan() == """
    BUY
      1 x Sokol 8 port at 24.50 zł

    REPAIR AND SELL
      A (Sokol 8 Plus), 55 min, 640.00 zł
        remove the broken port
        fit a new Sokol 8 port

    SELL AS IS
      C (Sokol 8), 520.00 zł

    SHELVE
      B (Sokol 8 Plus)

    PROFIT             Old plan  Chosen plan
      Phones sold             2            2
      Phones stripped         1            0
      Bench minutes         100           55
      Sales (zł)        1160.00      1160.00
      Spares (zł)          0.00        24.50
      Labor (zł)         125.00        68.75
      Profit (zł)       1035.00      1066.75

    The chosen plan earns 31.75 zł more.

    """
}

test "a kept phone is repaired like any other" {
  write_crate("crate.csv", ["A,Sokol 8,port", "B,Sokol 8 Plus,port+board"])
  expect run("crate.csv --keep A --rounds 100000").plan() == """
    BUY
      1 x Sokol 8 port at 24.50 zł

    REPAIR AND SELL
      A (Sokol 8), 55 min, 520.00 zł
        remove the broken port
        fit a new Sokol 8 port

    SHELVE
      B (Sokol 8 Plus)

    PROFIT             Old plan  Chosen plan
      Phones sold             0            1
      Phones stripped         0            0
      Bench minutes           0           55
      Sales (zł)           0.00       520.00
      Spares (zł)          0.00        24.50
      Labor (zł)           0.00        68.75
      Profit (zł)          0.00       426.75

    The chosen plan earns 426.75 zł more.

    """
}

test "phones are kept in any of the files, by how their ids look, and under limits" {
  write_crate("one.csv", ["A,Sokol 8,back", "\"B,2\",Sokol 8,screen", "C,Orzel X Pro,screen"])
  write_crate("two.csv", ["D 4,Sokol 8,port", "E,Orzel X Pro,camera+port"])
  keeps = "--keep B,2 --keep 'D  4' --keep B,2"
  expect run("one.csv two.csv {keeps} --minutes 200 --cash 150.00 --rounds 100000").plan() == """
    BUY
      1 x Sokol 8 back at 29.00 zł

    STRIP
      E (Orzel X Pro), 35 min
        take the screen for C

    REPAIR AND SELL
      A (Sokol 8), 41 min, 520.00 zł
        remove the broken back
        fit a new Sokol 8 back
      C (Orzel X Pro), 75 min, 1499.99 zł
        remove the broken screen
        fit the screen from E

    SHELVE
      B,2 (Sokol 8), keep whole
      D 4 (Sokol 8), keep whole

    LIMITS
      151 of 200 bench minutes
      29.00 of 150.00 zł for spares

    PROFIT             Old plan  Chosen plan
      Phones sold             2            2
      Phones stripped         1            1
      Bench minutes         165          151
      Sales (zł)        1040.00      2019.99
      Spares (zł)          0.00        29.00
      Labor (zł)         206.25       188.75
      Profit (zł)        833.75      1802.24

    The chosen plan earns 968.49 zł more.

    LEFT OUT OF THE OLD PLAN, FOR LACK OF TIME OR CASH
      E

    """
}

test "the old plan's only donor is spared if it's kept, however short the search" {
  // Only A has a port for B, once the spare that fits is out of reach.
  write_crate("crate.csv", ["A,Wrobel 3,board", "B,Wrobel 4,port"])
  expect run("crate.csv --keep A --cash 0 --rounds {each(0, 1, 2_000)}").plan() == """
    SHELVE
      A (Wrobel 3), keep whole
      B (Wrobel 4)

    LIMITS
      0.00 of 0.00 zł for spares

    PROFIT             Old plan  Chosen plan
      Phones sold             0            0
      Phones stripped         0            0
      Bench minutes           0            0
      Sales (zł)           0.00         0.00
      Spares (zł)          0.00         0.00
      Labor (zł)           0.00         0.00
      Profit (zł)          0.00         0.00

    The search found nothing better, so the old plan is kept.

    LEFT OUT OF THE OLD PLAN, FOR LACK OF TIME OR CASH
      B

    """
}
