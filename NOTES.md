# Notes

## Open questions
- If a drawing has two titles directly in its outermost element, which is its own? We say the first,
  which a browser shows. So a poster stays even if a page's title was pasted in after its own.

## Rules that must always hold
1. Exactly one choice has the shape of the true cut, however it's turned or flipped, and the key
   names that one.
2. I never have to pick between two choices that look alike.
3. The cut has one side for each face that the sheet crosses.
4. The sheet never grazes a corner, and no side is too short to see, in the picture or in a choice.
5. A slanted cut is never graded easy, and more slant never earns an easier grade.
6. The same seed and options give me the same quiz and the same key.
7. The pages in a folder are all of one quiz, even if a save is stopped, two are run at once, or the
   folder is moved or replaced during one.
8. Nothing in my folder is ever overwritten or removed, except this program's own pages.
9. A run that's refused because something is in the way leaves my folder just as it was.
10. The footer of any one page tells me all that I need to make the same quiz and key again.
11. No two versions have a question's right answer under the same letter, and they differ in nothing
    but their labels and the order of the choices.
12. Marking agrees with the key of the student's own version, on the right answer and on every
    mistake. Circling the same shapes on any version gives the same report.
13. Each student's answer to a question is counted exactly once, or the whole file is refused.
14. Marking changes no file.
15. Every page shows my whole title as I typed it, and no title can spoil a page.
16. A title changes no question, choice, answer or mark.
17. Nothing in a class's file can command my terminal, through a report or a message.

## Other rules

### Questions
- Size isn't part of shape. Every choice is drawn equally wide, so a larger or smaller copy of the
  cut is never offered as a wrong choice.
- The sheet is drawn as a ruled square.
- After the foreshortened cut, a silhouette is tried as a wrong choice. A mistake that gives an
  unreadable shape, or one like another choice, makes way for another.
- Only the foreshortened cut may have the same name as the true cut, as in two trapezoids. It has as
  many sides, so counting sides is never enough.
- A choice stands upright on a side if it's symmetric that way, and otherwise on its longest side.
- The key's name for a cut is exact, so a cut that's nearly square is called a rectangle.
- No solid comes up again until all that were asked for have had a turn.
- Version 2 moves the choices of questions 1, 2 and 3 one, two and three places right, with D wrapping
  to A, and so on in threes. Version 3 goes two, three, one, and version 4 three, one, two.

### Footers and titles
- A footer spells solids as `--solid` takes them, once each, in the order of `--help`. It names none
  if all 13 are in use. A long one takes two lines, and is never shortened or set smaller.
- These can't be printed, in a title or a name: an ASCII or Latin-1 control character, a line or
  paragraph separator, a control that overrides, embeds or isolates a direction of writing, U+FFFE,
  U+FFFF and bytes that aren't UTF-8. Joiners and the left-to-right and right-to-left marks can.
- Spaces of any width at either end of a title are dropped. It's then refused if it's blank, is too
  long or has something that can't be printed, even a tab or a line break at an end. It may begin
  with a dash.
- Spaces inside a title are all kept, though a browser's tab shows a run of them as one.
- A wide title is set smaller, down to the footer's size, and then narrower. One that piles more than
  two accents on a letter is set as small as it takes to stay above the instructions.

### Folders
- A page's name has to be exact, such as `key-9.svg` or `key-v4-9.svg` (v1 to v4), so a copy such as
  `key-9.svg.bak` stays. A link or a folder is never a page.
- A drawing's title is all the text in its `<title>`, with references such as `&#58;` read as their
  characters. Case and spaces count, even at either end. An entity from a DOCTYPE isn't looked up.
- A page can be in UTF-8, in an encoding such as Latin-1, or in UTF-16 with a byte order mark. It can
  have a DOCTYPE or comments before its `<svg>`, but no words.
- Even an empty or unreadable file or a broken link can be in the way, and so can `Quiz-1.svg` on a
  disk that ignores case. What a stopped save left behind never is. The message names the first thing
  in the way, by version and then by page number, with the quiz before the key.
- If nothing is in the way, an unreadable file with a page's name still stops a run, even one that
  doesn't need the name. It could be an old page, and leaving that would break rule 7.
- If something takes a page's name while a run is under way, it stays, and the save fails there.
- The old quiz is removed before the new one is saved, so permissions that were set on a page aren't
  kept. A second run in the same folder waits for the first.
- A run finishes in the folder that it opened, even if that's renamed or its link is pointed elsewhere,
  and even while it waits for another run. If that folder is removed, the save fails.
- The answers are printed once saving is over, so `| head` can't cut a quiz short. After a failure,
  the pages that were saved stay, and answers are printed for those whose quiz and key were saved in
  every version. A run that's refused prints nothing on standard output.

### Marking
- A line ends with LF, CR LF or CR alone. Blank lines and byte order marks are ignored, and so is any
  white space around a field or among the answers, such as a tab, a no-break space or a form feed.
  Inside a name, spaces and tabs are kept as they're typed.
- Besides README.md's rules on names, a line is bad if it lacks a field, or has an empty name, a
  version that the quiz lacks, another character among its answers, or too many or too few. The
  message is about the first bad line, as "line 3", counting every line. It escapes any control
  character that it quotes.
- A name is repeated even if its accents are encoded another way, but `Seat 2` and `seat 2` are two
  students. A number between a name's commas is read as a version is, so `01` counts, and 1 to 4 are
  refused however many versions the quiz has.
- A report lists a question's mistakes by count, largest first, with blanks last. It lists the quiz's
  mistakes by their exact share, highest first. Both leave out what nobody chose. Ties go in this
  order: foreshortened, silhouette, front silhouette, own face, evened out, missed face, extra face.

### Exit codes
- The code is 2 for a wrong option. That includes a refused title, and `--mark` without a seed or
  with a folder.
- It's 1 if something is in the way, a page can't be saved, or a file with a page's name can't be
  read or removed. It's also 1 if a file to mark is unreadable, isn't UTF-8, or has a bad line or no
  students.
