// These tests are of the options. The command's other tests are with their subjects.
import server/scenarios { run_command }

// Lets the scene run the real main on a simulated machine.
pub fn with_tool(scene: fn()) { scenarios.run(main, autostart: false, scene) }

test "without a seed, it prints the one that it chose" with scenarios {
  with_tool(() => {
    first = run_command("out -n 2")
    seed = first.stdout.lines()[0].trim_prefix("Quiz ")
    expect run_command("out -n 2 --seed {seed}") == first
  })
}

test "by default it asks eight questions, with a new seed" with scenarios {
  with_tool(() => {
    (first, second) = (run_command("out").stdout.lines(), run_command("out").stdout.lines())
    expect first.size == 1 + 8 and first[0] != second[0]
  })
}

test "neither repeating a solid nor the order of solids changes the quiz" with scenarios {
  with_tool(() => {
    expect run_command("out -s 1 -n 4 --solid house --solid cube --solid house")
      == run_command("out -s 1 -n 4 --solid cube --solid house")
  })
}

test "the smallest and the largest seeds work" with scenarios {
  with_tool(() => {
    for seed in [Int.min_value(), -1, 0, Int.max_value()] {
      ran = run_command("out -n 1 --seed={seed}")
      expect ran.exit_code == 0 and ran.stdout.starts_with("Quiz {seed}\n1. ")
    }
  })
}

test "it keeps to the grade and the solids that are asked for" with scenarios {
  with_tool(() => {
    printed = run_command("out -s 1 -n 6 --grade hard --solid cube --solid square-pyramid").stdout
    expect printed.count("(cube, hard)") == 3 and printed.count("(square pyramid, hard)") == 3
  })
}

test "wrong options are refused" with scenarios {
  with_tool(() => {
    for arguments in [
      "-n 0", "-n -1", "--seed x", "--grade brutal", "--solid sphere", "--versions 0",
      "--versions 5",
    ] {
      refused = run_command("out {arguments}")
      expect refused.exit_code == 2 and refused.stdout == ""
    }
  })
}
