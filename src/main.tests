// These tests run the real main on a simulated machine.
import server/scenarios { CommandResult, run_command }

fn with_tool(scene: fn()) { scenarios.run(main, autostart: false, scene) }

test "a seed always gives the same answers" with scenarios {
  with_tool(() => {
    answers = """
      Quiz 7
      1. C  trapezoid (pentagonal pyramid, easy)
      2. D  quadrilateral (square pyramid, medium)
      3. B  hexagon (square frustum, hard)
      """
    expect run_command("--seed 7 -n 3") == CommandResult { stdout: answers + "\n" }
  })
}

test "without a seed, it prints the one that it chose" with scenarios {
  with_tool(() => {
    first = run_command("-n 2")
    seed = first.stdout.lines()[0].trim_prefix("Quiz ")
    expect run_command("-n 2 --seed {seed}") == first
  })
}

test "it keeps to the grade and the solids that are asked for" with scenarios {
  with_tool(() => {
    printed = run_command("-s 1 -n 6 --grade hard --solid cube --solid square-pyramid").stdout
    expect printed.count("(cube, hard)") == 3 and printed.count("(square pyramid, hard)") == 3
  })
}

test "wrong options are refused" with scenarios {
  with_tool(() => {
    for arguments in ["-n 0", "-n -1", "--seed x", "--grade brutal", "--solid sphere"] {
      refused = run_command(arguments)
      expect refused.exit_code == 2 and refused.stdout == ""
    }
  })
}
