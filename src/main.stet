// The command. Only this module reaches the outside world.
import cli
import ./catalog { Kind }
import ./grades { Grade }
import ./names { polygon_name }
import ./questions { letter }
import ./quizzes { Count, Item, Quiz }

// Makes a quiz on the cross-sections of solids, and prints its answers.
data Options {
  seed: Int?,            // repeat the quiz that has this number
  questions: Count = 8,  // how many questions to ask
  grade: Grade?,         // use only this grade, in place of going from easy to hard
  solids: List<Kind>,    // use only this solid
}

Options is cli.Cli {
  seed as "-s --seed N", questions as "-n --questions N", grade as "--grade", solids as "--solid"
}

fn Options.quiz(self) -> Quiz {
  Quiz {
    seed: @seed else Random.below(1_000_000),
    count: @questions,
    grade: @grade,
    kinds: Kind.all.filter(kind => @solids.is_empty() or @solids.has(kind)),
  }
}

fn answer_line(item: Item) -> Text {
  shape = polygon_name(item.question.cut.polygon())
  "{item.number}. {letter(item.question.answer)}  {shape} ({item.kind.title}, {item.grade().name})"
}

fn main() -> u8 {
  options = cli.read<Options>("slice") catch e { return cli.report(e) }
  quiz = options.quiz()
  Console.print("Quiz {quiz.seed}")
  for index in 0..quiz.count { Console.print(answer_line(quiz.item(index))) }
  0
}
