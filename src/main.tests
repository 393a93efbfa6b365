// The command line's tests. Those of the game that's then played are in end_to_end/.
import server/scenarios { run_command }
import ./end_to_end/script { transcript }

// Runs a test's commands on a simulated machine, which has the real main.
pub fn with_game(scene: fn()) { scenarios.run(main, autostart: false, scene) }

test "a random park has a number below 10,000, which gives the same park again" with scenarios {
  set_time_limit(120s)
  with_game(() => {
    var numbers = Set<u64>()
    for _ in 0..3 {
      opening = transcript("", [])
      (digits, _) = opening.trim_prefix("Leave Me and My Cloud, park ").cut('.')
      number = digits.to_u64() else panic("the first line has the park's number")
      expect number < 10_000
      expect transcript("--park {number}", ["park {number}"]) == opening + opening
      numbers.add(number)
    }

    expect numbers.size > 1
  })
}

test "a bad option is refused" with scenarios {
  with_game(() => {
    bad = ["--side cloud", "--level silly", "--park -1", "--park 18446744073709551616", "extra"]
    for arguments in bad {
      run = run_command(arguments)
      expect run.exit_code == 2 and run.stdout == ""
    }
  })
}
