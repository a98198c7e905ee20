// All that's printed under limits on time and cash.
import system { FakeEnv, FakeLog, FakeStdout }
import ../main { disk_with_workshop, run, write_crate, write_file }

with Env = FakeEnv.new(),
  Fs, Disk, FileInfo, FileControl = disk_with_workshop(),
  Log = FakeLog.new(),
  Stdout, Console = FakeStdout.new()

const example_crate: Str = embed "../../examples/crate.csv"

test "with less time, four cheap repairs beat one dear one" {
  write_file("crate.csv", example_crate)
  expect run("crate.csv --minutes 200 --rounds 100000").plan() == """
    BUY
      1 x Wrobel 4 battery at 39.00 zł
      1 x Sokol 8 Plus back at 35.00 zł
      1 x Sokol 8 battery at 65.00 zł
      1 x Sokol 8 port at 24.50 zł

    STRIP
      P03 (Wrobel 4), 20 min
        take the screen for P02

    REPAIR AND SELL
      P01 (Wrobel 3), 19 min, 180.00 zł
        remove the broken battery
        fit a new Wrobel 4 battery
      P02 (Wrobel 4), 45 min, 260.00 zł
        remove the broken screen
        fit the screen from P03
      P05 (Sokol 8), 55 min, 520.00 zł
        remove the broken port
        fit a new Sokol 8 port
      P06 (Sokol 8 Plus), 61 min, 640.00 zł
        remove the back, which won't survive
        remove the broken battery
        fit a new Sokol 8 battery
        fit a new Sokol 8 Plus back

    SELL AS IS
      P04 (Wrobel 3), 180.00 zł

    SHELVE
      P07 (Orzel X)
      P08 (Orzel X Pro)
      P09 (Sokol 8 Plus)

    LIMITS
      200 of 200 bench minutes

    PROFIT             Old plan  Chosen plan
      Phones sold             3            5
      Phones stripped         2            1
      Bench minutes         176          200
      Sales (zł)        1859.99      1780.00
      Spares (zł)        690.00       163.50
      Labor (zł)         220.00       250.00
      Profit (zł)        949.99      1366.50

    The chosen plan earns 416.51 zł more.

    LEFT OUT OF THE OLD PLAN, FOR LACK OF TIME OR CASH
      P09, P03

    """
}

test "with less cash, parts come from donors" {
  write_file("crate.csv", example_crate)
  expect run("crate.csv --cash 89.5 --rounds 100000").plan() == """
    BUY
      1 x Sokol 8 battery at 65.00 zł
      1 x Sokol 8 port at 24.50 zł

    STRIP
      P03 (Wrobel 4), 22 min
        take the screen for P02
        take the battery for P01
      P09 (Sokol 8 Plus), 18 min
        take the back for P06

    REPAIR AND SELL
      P01 (Wrobel 3), 19 min, 180.00 zł
        remove the broken battery
        fit the battery from P03
      P02 (Wrobel 4), 45 min, 260.00 zł
        remove the broken screen
        fit the screen from P03
      P05 (Sokol 8), 55 min, 520.00 zł
        remove the broken port
        fit a new Sokol 8 port
      P06 (Sokol 8 Plus), 61 min, 640.00 zł
        remove the back, which won't survive
        remove the broken battery
        fit a new Sokol 8 battery
        fit the back from P09

    SELL AS IS
      P04 (Wrobel 3), 180.00 zł

    SHELVE
      P07 (Orzel X)
      P08 (Orzel X Pro)

    LIMITS
      89.50 of 89.50 zł for spares

    PROFIT             Old plan  Chosen plan
      Phones sold             4            5
      Phones stripped         3            2
      Bench minutes         364          220
      Sales (zł)        1260.00      1780.00
      Spares (zł)         35.00        89.50
      Labor (zł)         455.00       275.00
      Profit (zł)        770.00      1415.50

    The chosen plan earns 645.50 zł more.

    LEFT OUT OF THE OLD PLAN, FOR LACK OF TIME OR CASH
      P08

    """
}

test "with no time and no cash, only a working phone is sold" {
  write_file("crate.csv", example_crate)
  expect run("crate.csv --minutes 0 --cash 0 --rounds 100000").plan() == """
    SELL AS IS
      P04 (Wrobel 3), 180.00 zł

    SHELVE
      P01 (Wrobel 3)
      P02 (Wrobel 4)
      P03 (Wrobel 4)
      P05 (Sokol 8)
      P06 (Sokol 8 Plus)
      P07 (Orzel X)
      P08 (Orzel X Pro)
      P09 (Sokol 8 Plus)

    LIMITS
      0 of 0 bench minutes
      0.00 of 0.00 zł for spares

    PROFIT             Old plan  Chosen plan
      Phones sold             1            1
      Phones stripped         0            0
      Bench minutes           0            0
      Sales (zł)         180.00       180.00
      Spares (zł)          0.00         0.00
      Labor (zł)           0.00         0.00
      Profit (zł)        180.00       180.00

    The search found nothing better, so the old plan is kept.

    LEFT OUT OF THE OLD PLAN, FOR LACK OF TIME OR CASH
      P08, P09, P03, P01

    """
}

test "under both limits, each dropped repair is in one list" {
  write_crate("crate.csv", [
    "P0,Sokol 8,back",
    "P1,Sokol 8,battery+board",
    "P2,Orzel X,screen",
    "P3,Sokol 8 Plus,board",
    "P4,Orzel X Pro,back",
    "P5,Orzel X Pro,camera+port",
    "P6,Orzel X Pro,battery",
    "P7,Orzel X,screen+port",
  ])
  expect run("crate.csv --minutes 360 --cash 100 --rounds 100000").plan() == """
    BUY
      1 x Orzel X Pro back at 99.00 zł

    STRIP
      P1 (Sokol 8), 18 min
        take the back for P0
      P2 (Orzel X), 35 min
        take the port for P5
      P6 (Orzel X Pro), 45 min
        take the screen for P5
        take the camera for P5

    REPAIR AND SELL
      P0 (Sokol 8), 41 min, 520.00 zł
        remove the broken back
        fit the back from P1
      P4 (Orzel X Pro), 75 min, 1499.99 zł
        remove the broken back
        fit a new Orzel X Pro back
      P5 (Orzel X Pro), 135 min, 1499.99 zł
        remove the screen, which won't survive
        remove the broken camera
        remove the broken port
        fit the port from P2
        fit the camera from P6
        fit the screen from P6

    SHELVE
      P3 (Sokol 8 Plus)
      P7 (Orzel X)

    LIMITS
      349 of 360 bench minutes
      99.00 of 100.00 zł for spares

    PROFIT             Old plan  Chosen plan
      Phones sold             2            3
      Phones stripped         3            3
      Bench minutes         315          349
      Sales (zł)        2139.99      3519.98
      Spares (zł)          0.00        99.00
      Labor (zł)         393.75       436.25
      Profit (zł)       1746.24      2984.73

    The chosen plan earns 1238.49 zł more.

    LEFT OUT OF THE OLD PLAN, FOR LACK OF A PART
      P7

    LEFT OUT OF THE OLD PLAN, FOR LACK OF TIME OR CASH
      P6

    """
}
