// Questions for other tests to look at.
import ./catalog { Kind }
import ./quizzes { Count, Item, Quiz }

pub fn mixed(seed: Int, count: Count) -> Quiz {
  Quiz { seed, count, grade: none, kinds: copy Kind.all }
}

pub fn items(quiz: Quiz) -> List<Item> { List.filled_by(quiz.count, index => quiz.item(index)) }
