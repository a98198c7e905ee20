// All that's printed for crates in which the old plan gives a repair a second try.
import system { FakeEnv, FakeLog, FakeStdout }
import ../main { disk_with_workshop, run, write_crate }

with Env = FakeEnv.new(),
  Fs, Disk, FileInfo, FileControl = disk_with_workshop(),
  Log = FakeLog.new(),
  Stdout, Console = FakeStdout.new()

test "a second try takes a donor's battery, which the first lost by taking the coil above it" {
  write_crate("crate.csv", ["A,Orzel X,back", "B,Orzel X,battery+coil"])
  expect run("crate.csv --rounds 100000").plan() == """
    BUY
      1 x Orzel X back at 79.00 zł

    REPAIR AND SELL
      A (Orzel X), 75 min, 1150.00 zł
        remove the broken back
        fit a new Orzel X back

    SHELVE
      B (Orzel X)

    PROFIT             Old plan  Chosen plan
      Phones sold             1            1
      Phones stripped         1            0
      Bench minutes         150           75
      Sales (zł)        1150.00      1150.00
      Spares (zł)        124.00        79.00
      Labor (zł)         187.50        93.75
      Profit (zł)        838.50       977.25

    The chosen plan earns 138.75 zł more.

    """
}

test "a second try takes a part from the donor that it opened for another" {
  write_crate("crate.csv", ["A,Orzel X,coil", "B,Orzel X,board", "C,Orzel X,screen+coil+port"])
  expect run("crate.csv --rounds 100000").plan() == """
    BUY
      1 x Orzel X back at 79.00 zł
      1 x Orzel X coil at 45.00 zł

    STRIP
      C (Orzel X), 45 min
        take the board for B

    REPAIR AND SELL
      A (Orzel X), 95 min, 1150.00 zł
        remove the back, which won't survive
        remove the broken coil
        fit a new Orzel X coil
        fit a new Orzel X back
      B (Orzel X), 100 min, 1150.00 zł
        remove the broken board
        fit the board from C

    PROFIT             Old plan  Chosen plan
      Phones sold             1            2
      Phones stripped         2            1
      Bench minutes         255          240
      Sales (zł)        1150.00      2300.00
      Spares (zł)         79.00       124.00
      Labor (zł)         318.75       300.00
      Profit (zł)        752.25      1876.00

    The chosen plan earns 1123.75 zł more.

    """
}

test "a second try takes an unnamed part from an open donor, before any spare" {
  write_crate("crate.csv", [
    "A,Orzel X Pro,screen",
    "B,Orzel X Pro,screen+battery+port",
    "C,Orzel X,battery",
  ])
  expect run("crate.csv --rounds 100000").plan() == """
    STRIP
      C (Orzel X), 35 min
        take the screen for A

    REPAIR AND SELL
      A (Orzel X Pro), 75 min, 1499.99 zł
        remove the broken screen
        fit the screen from C

    SHELVE
      B (Orzel X Pro)

    PROFIT             Old plan  Chosen plan
      Phones sold             1            1
      Phones stripped         2            1
      Bench minutes         295          110
      Sales (zł)        1499.99      1499.99
      Spares (zł)         99.00         0.00
      Labor (zł)         368.75       137.50
      Profit (zł)       1032.24      1362.49

    The chosen plan earns 330.25 zł more.

    """
}

test "a second try that loses money is still part of the old plan" {
  write_crate("crate.csv", ["A,Orzel X,back", "B,Orzel X,screen+battery+port+board"])
  expect run("crate.csv --rounds 100000").plan() == """
    BUY
      1 x Orzel X back at 79.00 zł

    REPAIR AND SELL
      A (Orzel X), 75 min, 1150.00 zł
        remove the broken back
        fit a new Orzel X back

    SHELVE
      B (Orzel X)

    PROFIT             Old plan  Chosen plan
      Phones sold             1            1
      Phones stripped         1            0
      Bench minutes         345           75
      Sales (zł)        1150.00      1150.00
      Spares (zł)        814.00        79.00
      Labor (zł)         431.25        93.75
      Profit (zł)        -95.25       977.25

    The chosen plan earns 1072.50 zł more.

    """
}

test "a repair that fails from both directions stays left out" {
  write_crate("crate.csv", [
    "A,Orzel X,board",
    "B,Orzel X Pro,screen",
    "C,Orzel X Pro,coil+battery+port",
  ])
  expect run("crate.csv --rounds 100000").plan() == """
    STRIP
      A (Orzel X), 35 min
        take the screen for B

    REPAIR AND SELL
      B (Orzel X Pro), 75 min, 1499.99 zł
        remove the broken screen
        fit the screen from A

    SHELVE
      C (Orzel X Pro)

    PROFIT             Old plan  Chosen plan
      Phones sold             1            1
      Phones stripped         1            1
      Bench minutes         110          110
      Sales (zł)        1499.99      1499.99
      Spares (zł)          0.00         0.00
      Labor (zł)         137.50       137.50
      Profit (zł)       1362.49      1362.49

    The search found nothing better, so the old plan is kept.

    LEFT OUT OF THE OLD PLAN, FOR LACK OF A PART
      C

    """
}

test "when the old plan is kept, the instructions include its second tries" {
  write_crate("crate.csv", [
    "A,Orzel X Pro,port",
    "B,Orzel X Pro,screen+coil+port",
    "C,Orzel X,coil",
  ])
  expect run("crate.csv --rounds 100000").plan() == """
    BUY
      1 x Orzel X Pro back at 99.00 zł

    STRIP
      A (Orzel X Pro), 45 min
        take the screen for B
        take the coil for B, at the cost of the back
      C (Orzel X), 35 min
        take the port for B, at the cost of the screen

    REPAIR AND SELL
      B (Orzel X Pro), 175 min, 1499.99 zł
        remove the back, which won't survive
        remove the broken screen
        remove the broken coil
        remove the broken port
        fit the port from C
        fit the coil from A
        fit the screen from A
        fit a new Orzel X Pro back

    PROFIT             Old plan  Chosen plan
      Phones sold             1            1
      Phones stripped         2            2
      Bench minutes         255          255
      Sales (zł)        1499.99      1499.99
      Spares (zł)         99.00        99.00
      Labor (zł)         318.75       318.75
      Profit (zł)       1082.24      1082.24

    The search found nothing better, so the old plan is kept.

    """
}

test "second tries go in the old module's order, and one that fails leaves no donor open" {
  write_crate("crate.csv", [
    "A,Orzel X,board",
    "B,Orzel X Pro,screen+port",
    "C,Orzel X,camera",
    "D,Orzel X,screen+port+board",
  ])
  expect run("crate.csv --rounds 100000").plan() == """
    BUY
      1 x Orzel X screen at 690.00 zł

    STRIP
      A (Orzel X), 45 min
        take the camera for C
        take the port for B, at the cost of the screen

    REPAIR AND SELL
      B (Orzel X Pro), 115 min, 1499.99 zł
        remove the broken screen
        remove the broken port
        fit the port from A
        fit a new Orzel X screen
      C (Orzel X), 55 min, 1150.00 zł
        remove the broken camera
        fit the camera from A

    SHELVE
      D (Orzel X)

    PROFIT             Old plan  Chosen plan
      Phones sold             1            2
      Phones stripped         1            1
      Bench minutes         150          215
      Sales (zł)        1499.99      2649.99
      Spares (zł)        690.00       690.00
      Labor (zł)         187.50       268.75
      Profit (zł)        622.49      1691.24

    The chosen plan earns 1068.75 zł more.

    LEFT OUT OF THE OLD PLAN, FOR LACK OF A PART
      D

    """
}

test "a second try uses the donors of a finished repair, and opens one that's named" {
  write_crate("crate.csv", [
    "A,Orzel X Pro,board",
    "B,Orzel X Pro,back+coil",
    "C,Orzel X,back+board",
    "D,Orzel X Pro,back+battery+camera",
    "E,Orzel X Pro,coil+camera",
  ])
  expect run("crate.csv --rounds 100000").plan() == """
    BUY
      1 x Orzel X Pro back at 99.00 zł

    STRIP
      D (Orzel X Pro), 55 min
        take the coil for B
        take the board for A

    REPAIR AND SELL
      A (Orzel X Pro), 100 min, 1499.99 zł
        remove the broken board
        fit the board from D
      B (Orzel X Pro), 95 min, 1499.99 zł
        remove the broken back
        remove the broken coil
        fit the coil from D
        fit a new Orzel X Pro back

    SHELVE
      C (Orzel X)
      E (Orzel X Pro)

    PROFIT             Old plan  Chosen plan
      Phones sold             2            2
      Phones stripped         3            1
      Bench minutes         345          250
      Sales (zł)        2999.98      2999.98
      Spares (zł)        243.00        99.00
      Labor (zł)         431.25       312.50
      Profit (zł)       2325.73      2588.48

    The chosen plan earns 262.75 zł more.

    """
}
