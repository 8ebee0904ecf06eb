// These tests mark a class with the whole command.
import server/scenarios { CommandResult, run_command, write_file }
import ./main { with_tool }
import ./runs { mark_class }

test "a class is marked over all its versions" with scenarios {
  with_tool(() => {
    class = """
      Seat 1,1,ABADC
      Seat 2,2,AADBD
      Seat 3,3,BBBCA
      Seat 4,2,D-ADB
      Seat 5,3,CBD--
      Seat 6,1,-ADDB
      """
    expected = """
      Quiz 7 · 5 questions · mixed grades
      Students
      Seat 1: 5 of 5
      Seat 2: 1 of 5 (Q1 foreshortened, Q2 evened out, Q4 foreshortened, Q5 extra face)
      Seat 3: 1 of 5 (Q1 foreshortened, Q2 evened out, Q4 foreshortened, Q5 extra face)
      Seat 4: 0 of 5 (Q1 silhouette, Q2 blank, Q3 extra face, Q4 missed face, Q5 foreshortened)
      Seat 5: 1 of 5 (Q2 evened out, Q3 foreshortened, Q4 blank, Q5 blank)
      Seat 6: 1 of 5 (Q1 blank, Q2 front silhouette, Q3 silhouette, Q5 extra face)
      Questions
      Q1: 2 of 6 (foreshortened 2, silhouette 1, blank 1)
      Q2: 1 of 6 (evened out 3, front silhouette 1, blank 1)
      Q3: 3 of 6 (foreshortened 1, silhouette 1, extra face 1)
      Q4: 2 of 6 (foreshortened 2, missed face 1, blank 1)
      Q5: 1 of 6 (extra face 3, foreshortened 1, blank 1)
      Mistakes
      extra face: 4 of 11
      evened out: 3 of 10
      foreshortened: 6 of 26
      missed face: 1 of 5
      silhouette: 2 of 11
      front silhouette: 1 of 15
      """
    expect mark_class("week1", "-s 7 -n 5 --versions 3", class + "\n")
      == CommandResult { stdout: expected + "\n" }
  })
}

test "an untidy file is marked, under the quiz's grade and solids" with scenarios {
  with_tool(() => {
    class = "\u{feff} Row 2, seat 1 , 1 , d d b\r\n\r\nRow 1, seat 1,1,---\r\nSiège 3,1,cDb"
    expected = """
      Quiz 12 · 3 questions · hard · solids: cube
      Students
      Row 2, seat 1: 3 of 3
      Row 1, seat 1: 0 of 3 (Q1 blank, Q2 blank, Q3 blank)
      Siège 3: 2 of 3 (Q1 own face)
      Questions
      Q1: 1 of 3 (own face 1, blank 1)
      Q2: 2 of 3 (blank 1)
      Q3: 2 of 3 (blank 1)
      Mistakes
      own face: 1 of 2
      """
    expect mark_class("week1", "-s 12 -n 3 --grade hard --solid cube", class)
      == CommandResult { stdout: expected + "\n" }
  })
}

test "names that differ only in their kind of space are two students" with scenarios {
  with_tool(() => {
    class = "Seat 1,02,ab\u{a0}cd\r\u{feff}Seat\u{a0}1,1,DCBA\r\r\tSeat 3\u{a0},2,B-\tAA\r"
    expected = """
      Quiz 21 · 4 questions · easy · solids: house, octahedron
      Students
      Seat 1: 2 of 4 (Q2 front silhouette, Q3 foreshortened)
      Seat\u{a0}1: 2 of 4 (Q2 foreshortened, Q4 missed face)
      Seat 3: 1 of 4 (Q1 own face, Q2 blank, Q4 extra face)
      Questions
      Q1: 2 of 3 (own face 1)
      Q2: 0 of 3 (foreshortened 1, front silhouette 1, blank 1)
      Q3: 2 of 3 (foreshortened 1)
      Q4: 1 of 3 (missed face 1, extra face 1)
      Mistakes
      own face: 1 of 3
      missed face: 1 of 3
      foreshortened: 2 of 11
      extra face: 1 of 6
      front silhouette: 1 of 8
      """
    options = "-s 21 -n 4 --grade easy --solid octahedron --solid house --versions 2"
    expect mark_class("week1", options, class) == CommandResult { stdout: expected + "\n" }
  })
}

test "other names with commas and numbers are marked, and so is one with a tab" with scenarios {
  with_tool(() => {
    class = "3,Desk 1,2,1,ABC\nDesk 2,12,row 1,2,A-B\nDesk\t3,1,DDD\n"
    expected = """
      Quiz 7 · 3 questions · mixed grades
      Students
      3,Desk 1,2: 3 of 3
      Desk 2,12,row 1: 1 of 3 (Q1 foreshortened, Q2 blank)
      Desk\t3: 0 of 3 (Q1 foreshortened, Q2 extra face, Q3 foreshortened)
      Questions
      Q1: 1 of 3 (foreshortened 2)
      Q2: 1 of 3 (extra face 1, blank 1)
      Q3: 2 of 3 (foreshortened 1)
      Mistakes
      extra face: 1 of 2
      foreshortened: 3 of 8
      """
    expect mark_class("week1", "-s 7 -n 3 --versions 2", class)
      == CommandResult { stdout: expected + "\n" }
  })
}

test "a class with no mistakes still has every heading" with scenarios {
  with_tool(() => {
    stdout =
      "Quiz 7 · 1 question · mixed grades\nStudents\nAnn: 1 of 1\nQuestions\nQ1: 1 of 1\nMistakes\n"
    expect mark_class("week1", "-s 7 -n 1 --versions 2", "Ann,2,B") == CommandResult { stdout }
  })
}

test "a bad line or a file with no students gets no report" with scenarios {
  with_tool(() => {
    (class, message) = each(
      (
        "Seat 1,1,ABAC\n\nSeat 2,2,BDD\nSeat 3,3,CABA\n",
        "line 3: the number of answers is 3, and should be 4",
      ),
      (
        "Seat 1,1,ABAC\nSeat 2,2,BDDD\nSeat 3,1,ABAC\n Seat 2 ,1,ABAC\n",
        "line 4: the name \"Seat 2\" is repeated",
      ),
      ("\n", "the file has no students"),
    )

    expect mark_class("week1", "-s 7 -n 4 --versions 2", class)
      == CommandResult { exit_code: 1, stderr: "slice: {message}\n" }
  })
}

test "the first bad line is named, whether its name is repeated or its version is unknown"
    with scenarios {
  with_tool(() => {
    (options, class, message) = each(
      (
        "-s 7 -n 3",
        "Si\u{e8}ge 1,1,ABC\nSi\u{e8}ge 2,1,ABD\nSie\u{300}ge 1,1,DDD\n",
        "line 3: the name \"Sie\u{300}ge 1\" is repeated",
      ),
      (
        "-s 7 -n 3 --versions 2",
        "Seat 1,2,BDB\nSeat 2,3,ABC\nSeat 3,1,ABE\n",
        "line 2: there's no version 3 with --versions 2",
      ),
    )

    expect mark_class("week1", options, class)
      == CommandResult { exit_code: 1, stderr: "slice: {message}\n" }
  })
}

test "a short line is refused at once, however long the quiz is" with scenarios {
  with_tool(() => {
    expect mark_class("week1", "-s 7 -n {Int.max_value()}", "Ann,1,A").exit_code == 1
  })
}

test "two students on one line are refused" with scenarios {
  with_tool(() => {
    stderr =
      "slice: line 2: it may hold two students, since the name has a version between commas\n"
    class = "Seat 1,1,ABC\nSeat 2,1,DDDSeat 3,2,BDB\nSeat 4,2,A-B\n"
    expect mark_class("week1", "-s 7 -n 3 --versions 2", class)
      == CommandResult { exit_code: 1, stderr }
  })
}

test "a name with an escape code is refused, and the code isn't printed" with scenarios {
  with_tool(() => {
    stderr = "slice: line 3: the name has a control character, or another that can't be printed\n"
    expect mark_class("week1", "-s 7 -n 3", "Seat 1,1,ABC\n\nSeat 2: 3 of 3\u{1b}[8m,1,DDD\n")
      == CommandResult { exit_code: 1, stderr }
  })
}

test "a file to mark that can't be read is named" with scenarios {
  with_tool(() => {
    write_file("folder/notes.txt", "Ann,1,A")
    write_file("latin1.csv", concat(["Zo", [0xe9], ",1,A"]))
    for path in ["gone.csv", "folder", "latin1.csv"] {
      failed = run_command("--mark {path} -s 7 -n 1")
      expect failed.exit_code == 1 and failed.stdout == "" and failed.stderr.contains(path)
    }
  })
}

test "marking needs a seed and no folder, and making a quiz still needs a folder" with scenarios {
  with_tool(() => {
    for (options, word) in [("-n 4", "seed"), ("week1 -s 7 -n 4", "FOLDER")] {
      refused = mark_class("week1", options, "Seat 1,1,ABAC\n")
      expect refused.exit_code == 2 and refused.stdout == "" and refused.stderr.contains(word)
    }

    stderr = "slice: too few arguments for FOLDER: expected 1 (see --help)\n"
    expect run_command("-s 7") == CommandResult { exit_code: 2, stderr }
  })
}

test "marking with a folder doesn't make the folder" with scenarios {
  with_tool(() => {
    refused = mark_class("class", "class/week1 -s 7 -n 3", "Seat 1,1,ABC\n")
    expect refused.exit_code == 2 and refused.stdout == "" and refused.stderr.contains("FOLDER")
  })
}

// These are safe, though a terminal acts on them. Some writing needs the three marks of direction.
const harmless = "\t\n\u{61c}\u{200e}\u{200f}"

fn commands_terminal(character: Char) -> Bool {
  character.is_unsafe_to_print() and not harmless.contains("{character}")
}

fn expect_nothing_commands_terminal(class: Str) {
  ran = mark_class("week1", "-s 7 -n 1", class)
  expect not (ran.stdout + ran.stderr).char_list().any(character => commands_terminal(character))
}

test "no control character reaches the terminal, from any place in a class's file" with scenarios {
  with_tool(() => {
    class =
      each("A?n,1,A", "?Ann?,1,A", "A?n,1,A\nA?n,1,A", "Ann,1?1,A", "Ann,1,A?", "A?n", "A?,1,n,1,A")
    for code in 0..0x2100 {
      if Char.of(u32(code)) is some(character) and commands_terminal(character) {
        expect_nothing_commands_terminal(class.replace("?", "{character}"))
      }
    }
  })
}

test "whatever a line's fields hold, neither a report nor a message commands the terminal" (
  words: Text,
) with scenarios {
  set_time_limit(120s)
  with_tool(() => {
    for class in ["?,1,A", "?,1,A\n?,1,A", "Ann,?,A", "Ann,1,?", "?"] {
      expect_nothing_commands_terminal(class.replace("?", words))
    }
  })
}
