# Notes

## Open questions
- If a drawing has two titles directly in its outermost element, which is its own? We say the first,
  which a browser shows. So a poster stays even if a page's title was pasted in after its own.

## Rules that must always hold
1. Exactly one choice has the shape of the true cut, however it's turned or flipped, and the key
   names that one.
2. I never have to pick between two choices that look alike.
3. The cut has one side for each face that the sheet crosses.
4. The sheet never grazes a corner, and no side is too short to see, in the picture or in a choice.
5. A slanted cut is never graded easy, and more slant never earns an easier grade.
6. The same seed and options give me the same quiz and the same key.
7. The pages in a folder are all of one quiz, even if a save is stopped, two are run at once, or the
   folder is moved or replaced during one.
8. Nothing in my folder is ever overwritten or removed, except this program's own pages.
9. A run that's refused because something is in the way leaves my folder just as it was.
10. The footer of any one page tells me all that I need to make the same quiz and key again.
11. No two versions have a question's right answer under the same letter, and they differ in nothing
    but their labels and the order of the choices.
12. Marking agrees with the key of the student's own version, on the right answer and on every
    mistake. Circling the same shapes on any version gives the same report.
13. Each student's answer to a question is counted exactly once, or the whole file is refused.
14. Marking changes no file.
15. Every page shows my whole title as I typed it, and no title can spoil a page.
16. A title changes no question, choice, answer or mark.
17. Nothing in a class's file can command my terminal, through a report or a message.

## Other rules
- Size isn't part of shape. Every choice is drawn equally wide, so a larger or smaller copy of the
  cut is never offered as a wrong choice.
- An upright cut isn't slanted. Slant is the angle from level or from upright, whichever is nearer,
  with the solid standing as it's drawn.
- Shapes with different numbers of sides count as different, however near their outlines lie.
- The sheet is drawn as a ruled square, and is seen neither edge on nor squarely.
- The foreshortened cut is always a choice, so counting sides is never enough. A silhouette is tried
  next. A mistake that gives an unreadable shape, or one like another choice, makes way for another.
- Only the foreshortened cut may have the same name as the true cut, as in two trapezoids.
- A choice stands upright on a side if it's symmetric that way, and otherwise on its longest side.
- The key's name for a cut is exact, so a cut that's nearly square is called a rectangle.
- No solid comes up again until all that were asked for have had a turn.
- A footer spells solids as `--solid` takes them, once each, in the order of `--help`. It names none
  if all 13 are in use. A long one takes two lines, and is never shortened or set smaller.
- Version 2 moves the choices of questions 1, 2 and 3 one, two and three places right, with D wrapping
  to A, and so on in threes. Version 3 goes two, three, one, and version 4 three, one, two.
- A quiz with one version has no version in its names, its headings or its footers.
- A title is also refused if it has a line or paragraph separator, a control that overrides, embeds or
  isolates a direction of writing, U+FFFE or U+FFFF, which no SVG file can hold, or bytes that aren't
  UTF-8. Joiners and the left-to-right and right-to-left marks are kept. It may begin with a dash.
- A tab or a line break at either end of a title is refused. No-break and other wide or narrow spaces
  there are dropped.
- Spaces inside a title are all kept, though a browser's tab shows a run of them as one.
- A wide title is set smaller, down to the footer's size, and then narrower. One that piles more than
  two accents on a letter is set as small as it takes to stay above the instructions.
- A file is removed as an old page only if it has a page's exact name, such as `key-9.svg` or
  `key-v4-9.svg` (v1 to v4), and is a page by README.md's rule. Links, folders and copies such as
  `key-9.svg.bak` stay.
- A drawing's title is all the text in its `<title>`, with references such as `&#58;` read as their
  characters. Case and spaces count, even at either end. An entity from a DOCTYPE isn't looked up.
- A page can be in UTF-8, in an encoding such as Latin-1, or in UTF-16 with a byte order mark. It can
  have a DOCTYPE or comments before its `<svg>`, but no words.
- Anything else is in the way if the new quiz or its key needs its name, even an empty or unreadable
  file or a broken link. On a disk that ignores case, that includes `Quiz-1.svg`. What a stopped save
  left behind is never in the way.
- A refused run exits with 1, and prints nothing on standard output. Its message names the first
  thing in the way, by version and then by page number, with the quiz before the key.
- If nothing is in the way, an unreadable file with a page's name still stops a run, even one that
  doesn't need the name. It could be an old page, and leaving that would break rule 7.
- If something takes a page's name while a run is under way, it stays, and the save fails there.
- The old quiz is removed before the new one is saved, so permissions that were set on a page aren't
  kept. A second run in the same folder waits for the first.
- A run finishes in the folder that it opened, even if that's renamed or its link is pointed elsewhere,
  and even while it waits for another run. If that folder is removed, it stops and exits with 1.
- The exit code is 2 for a wrong option, and 1 if a page can't be saved or a file with a page's name
  can't be read or removed. Pages that were saved before the failure stay.
- The answers are printed once saving is over, so `| head` can't cut a quiz short. After a failure,
  they're printed for the pages whose quiz and key were saved in every version.
- `--mark` without a seed, or with a folder, exits with 2.
- In a file to mark, blank lines, byte order marks, spaces around a field and spaces among the answers
  are ignored. Tabs and no-break spaces are spaces. A line ends with LF, CR LF or CR alone.
- A line to mark always gives its version, even if the quiz has only one.
- A line is bad if it lacks a field, or has an empty or repeated name, a version that the quiz lacks,
  another character among its answers, or too many or too few. A name is repeated even if its
  accents are encoded another way, but `Seat 2` and `seat 2` are two students.
- A line is bad, as it may hold two students, if its name has just a number from 1 to 4 between two
  commas, however many versions the quiz has. The number is read as a version is, so `01` counts.
- A name's characters are checked after the spaces around it are dropped, so a form feed or a line
  separator at either end is ignored. A message that quotes a field escapes its control characters.
- A bad line exits with 1 and prints no report. The message says what's wrong with the first one, as
  "line 3", counting every line. A file that's unreadable, isn't UTF-8 or has no students exits with 1.
- A report lists a question's mistakes by count, largest first, with blanks last. It lists the quiz's
  mistakes by their exact share of the answers that weren't blank and had them on offer, highest
  first. Both leave out what nobody chose. Ties go in this order: foreshortened, silhouette, front
  silhouette, own face, evened out, missed face, extra face.
