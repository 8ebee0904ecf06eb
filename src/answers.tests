import server/scenarios { CommandResult, run_command }
import ./main { with_tool }
import ./samples { items, measure, mixed }

test "a seed always gives the same answers" with scenarios {
  with_tool(() => {
    answers = """
      Quiz 7
      1. A  trapezoid (pentagonal pyramid, easy)
      2. B  quadrilateral (square pyramid, medium)
      3. C  pentagon (square frustum, hard)
      """
    expect run_command("out --seed 7 -n 3") == CommandResult { stdout: answers + "\n" }
  })
}

test "the printed answers are what's measured on each cut" with scenarios {
  with_tool(() => {
    var expected = "Quiz 11\n"
    for item in items(mixed(11, 39)) {
      facts = measure(item)
      expected += "{item.number}. {facts.letter}  {facts.shape} ({item.kind.title}, {facts.grade})\n"
    }

    expect run_command("out --seed 11 -n 39") == CommandResult { stdout: expected }
  })
}
