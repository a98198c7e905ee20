// All that's printed for plans that only the search finds.
import system { FakeEnv, FakeLog, FakeStdout }
import ../main { disk_with_workshop, example_workshop, run, write_crate, write_file }

with Env = FakeEnv.new(),
  Fs, Disk, FileInfo, FileControl = disk_with_workshop(),
  Log = FakeLog.new(),
  Stdout, Console = FakeStdout.new()

// This plan isn't the best. It depends on each random number that the search draws, and so on the
// order in which they're drawn.
test "a short search always finds the same plan" {
  write_crate("crate.csv", [
    "P0,Sokol 8,battery+port",
    "P1,Orzel X,back+screen+camera+board",
    "P2,Wrobel 4,battery+port+board",
    "P3,Orzel X,battery+camera+coil",
    "P4,Orzel X,screen+battery",
    "P5,Orzel X,",
    "P6,Wrobel 4,back",
    "P7,Wrobel 3,back+camera+board",
    "P8,Orzel X Pro,back",
    "P9,Sokol 8 Plus,back+screen+port",
    "P10,Sokol 8,",
    "P11,Wrobel 3,port",
    "P12,Orzel X Pro,back+camera",
    "P13,Sokol 8 Plus,",
    "P14,Wrobel 4,back+screen+camera+board",
    "P15,Sokol 8,back",
    "P16,Orzel X,",
    "P17,Orzel X,battery+port+board+coil",
    "P18,Wrobel 4,back+battery",
    "P19,Orzel X,back+camera",
    "P20,Wrobel 3,back+board",
    "P21,Orzel X Pro,camera+port",
    "P22,Wrobel 4,board",
    "P23,Sokol 8,camera",
  ])
  expect run("crate.csv --keep P3 --minutes 700 --cash 250.00 --rounds 300").plan() == """
    BUY
      1 x Orzel X back at 79.00 zł
      1 x Orzel X Pro back at 99.00 zł

    STRIP
      P0 (Sokol 8), 24 min
        take the back for P15
        take the camera for P23
      P2 (Wrobel 4), 6 min
        take the back for P6
      P11 (Wrobel 3), 21 min
        take the back for P20
        take the board for P20
      P17 (Orzel X), 25 min
        take the camera for P19
      P22 (Wrobel 4), 8 min
        take the back for P18
        take the battery for P18

    REPAIR AND SELL
      P6 (Wrobel 4), 17 min, 260.00 zł
        remove the broken back
        fit the back from P2
      P8 (Orzel X Pro), 75 min, 1499.99 zł
        remove the broken back
        fit a new Orzel X Pro back
      P15 (Sokol 8), 41 min, 520.00 zł
        remove the broken back
        fit the back from P0
      P18 (Wrobel 4), 21 min, 260.00 zł
        remove the broken back
        remove the broken battery
        fit the battery from P22
        fit the back from P22
      P19 (Orzel X), 95 min, 1150.00 zł
        remove the broken back
        remove the broken camera
        fit the camera from P17
        fit a new Orzel X back
      P20 (Wrobel 3), 47 min, 180.00 zł
        remove the broken back
        remove the broken board
        fit the board from P11
        fit the back from P11
      P23 (Sokol 8), 37 min, 520.00 zł
        remove the broken camera
        fit the camera from P0

    SELL AS IS
      P5 (Orzel X), 1150.00 zł
      P10 (Sokol 8), 520.00 zł
      P13 (Sokol 8 Plus), 640.00 zł
      P16 (Orzel X), 1150.00 zł

    SHELVE
      P1 (Orzel X)
      P3 (Orzel X), keep whole
      P4 (Orzel X)
      P7 (Wrobel 3)
      P9 (Sokol 8 Plus)
      P12 (Orzel X Pro)
      P14 (Wrobel 4)
      P21 (Orzel X Pro)

    LIMITS
      417 of 700 bench minutes
      178.00 of 250.00 zł for spares

    PROFIT             Old plan  Chosen plan
      Phones sold            11           11
      Phones stripped         8            5
      Bench minutes         604          417
      Sales (zł)        7849.99      7849.99
      Spares (zł)         79.00       178.00
      Labor (zł)         755.00       521.25
      Profit (zł)       7015.99      7150.74

    The chosen plan earns 134.75 zł more.

    LEFT OUT OF THE OLD PLAN, FOR LACK OF TIME OR CASH
      P17

    """
}

test "the only cheap spare goes to the dearer phone, and the other isn't repaired at a loss" {
  (teardowns, _) =
    example_workshop.replace(`"hourly_rate": 75`, `"hourly_rate": 75.3`).cut_text(`"spares"`)
  spares = `{"model": "Sokol 8", "part": "port", "price": 500},`
    + `{"model": "Sokol 8", "part": "port", "price": 20, "stock": 1}`
  write_file("workshop.json", teardowns + `"spares": [` + spares + `]}`)
  write_crate("crate.csv", ["A,Sokol 8,port", "B,Sokol 8 Plus,port"])
  expect run("crate.csv --rounds 100000").plan() == """
    BUY
      1 x Sokol 8 port at 20.00 zł

    REPAIR AND SELL
      B (Sokol 8 Plus), 55 min, 640.00 zł
        remove the broken port
        fit a new Sokol 8 port

    SHELVE
      A (Sokol 8)

    PROFIT             Old plan  Chosen plan
      Phones sold             0            1
      Phones stripped         0            0
      Bench minutes           0           55
      Sales (zł)           0.00       640.00
      Spares (zł)          0.00        20.00
      Labor (zł)           0.00        69.03
      Profit (zł)          0.00       550.97

    The chosen plan earns 550.97 zł more.

    """
}
