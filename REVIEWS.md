# Reviews

## 2027-01-07, of d70f4d2

### Bug
**My own drawing is destroyed if its title only begins with "What the Slice Shows".**

    mkdir w
    echo '<svg xmlns="http://www.w3.org/2000/svg"><title>What the Slice Shows Us About Cones</title><circle r="9"/></svg>' | tee w/quiz-1.svg > w/quiz-9.svg
    tmp/main w -s 1 -n 4

- Right: exit with 1, say that `quiz-1.svg` is in the way, and change nothing, as it does when the
  title is "Cones". The drawing has neither a page's usual title nor its comment, so NOTES.md says
  that it stays (rule 8).
- Seen: it exits with 0 and gives no warning. `quiz-1.svg` is replaced, and `quiz-9.svg`, whose name
  the quiz doesn't need, is removed. A plain text file called `key-8.svg`, which only quoted the usual
  `<title>`, was removed too.

### For the owner to decide
Each of these follows a written rule, but could hurt.
1. **Two students on one line pass for one.** `cat` makes such a line if the first file doesn't end
   with a line break. With `-s 7 -n 3 --versions 2`, the line `Bo,1,DDDCy,2,BDB` is reported as
   `Bo,1,DDDCy: 3 of 3`. It exits with 0, and Bo's answers are never counted, against the aim of
   rule 13. The same happens with a byte order mark, a tab or U+2028 between them. Should a name
   that has a version and answers inside it be refused?
2. **A titled page that loses its comment outlives its quiz.** I saved `key-2.svg` of a titled quiz
   again with Python's ElementTree, which drops comments. A new quiz of four questions then left that
   old key beside it, with no warning. README.md says that even edited pages are removed.
3. **A drawing that has a page pasted into it counts as a page.** A poster called `quiz-7.svg`, with its
   own title and a whole page inside it, was removed.
4. **Names that look the same can be two students.** `Seat 2` is accepted twice if one has a no-break
   space in the middle, though NOTES.md says that those are spaces. So is a name with and without a
   zero-width space.
5. **An invisible title is accepted.** A lone zero-width space gives a blank heading, and a key
   that's headed ": Key".

### What I tried, and found right
- **Questions:** 400,000 on each of the 13 solids, with no panic. 20,000 more were saved, answered from
  their pictures and checked by the functions in test/sit_the_quiz.py. I looked at two of the closest
  pairs of choices, and could tell them apart.
- **Marking:** 150 random classes, marked separately from the saved keys, gave the same reports. Also
  odd spaces, line ends, encodings and quotes, a pipe, a link, the program's own output, and 200,000
  students (0.3 s).
- **Titles:** 30 were looked at in Chromium, on a quiz and its key, with markup, emoji, piled accents
  and right-to-left writing. Also titles that look like options. A titled page prints on one Letter sheet.
- **Folders:** 25 killed saves, six runs at once with half of them through a link, a hard link to a
  page, and one quiz's folder inside another's. A page that's cut short before its signature is
  treated as my own file.
- **Not tried:** unreadable files, a disk that ignores case, other browsers, and Chinese or Japanese.

## 2027-01-07, second review, of e33e5be

### Bugs
**1. A folder that's replaced during a save ends up with two quizzes' pages.** It takes a long or
paused save, since a default quiz is saved in 6 ms.

    tmp/main w -s 1 -n 2000 > answers & sleep 0.1; kill -STOP $!
    mv w old; tmp/main w -s 2 -n 4
    kill -CONT $!; wait $!
    grep -ho '>Quiz [0-9]*' w/*.svg | sort | uniq -c

- Right: `w` has the pages of only one quiz, "even if a save is stopped or two are run at once"
  (rule 7). The first run could finish in the folder that it began in, or fail.
- Seen, five times in five: both runs exit with 0, and give no warning. `w` has page 1 of quiz 2 and
  its key, beside about 900 files of quiz 1, whose first pages are in `old`. All 2,000 answers are
  printed, though neither folder has the whole quiz.
- The same happens with no pause if the folder is a link. With `now` pointing to `week1`, and quiz 2
  in `week2`, run `tmp/main now -s 1 -n 2000 & sleep 0.1; ln -sfn week2 now`. `week2` gets both quizzes.

**2. A folder whose path ends in `/.` can't be used.** This is minor, and loses nothing.

    tmp/main w/. -s 7

- Right: save the quiz in `w`, as it does for `w/` and `w/./`. `.` and `../.` work too.
- Seen: it makes `w`, saves nothing and exits with 1. The message doesn't name the folder:
  `"(an invalid path, such as one with a name that's empty, . or .., or contains a slash)": the path
  or the operation is invalid`. It fails the same way if `w` is already there.

### For the owner to decide
1. **Most questions can be answered without looking at the solid.** Take the choices that have the
   commonest number of sides, and circle the one with the largest area. On `-s 99 -n 6000`, that's right
   for 72% of easy questions, 58% of medium and 52% of hard, where chance gives 25%. Counting the
   picture's dots for the number of sides raises those to 84%, 65% and 56%. No rule forbids it, but a
   class could learn it.
2. **A name can hide a student's score.** Control characters in a name are printed as they are, even
   to a terminal. With `-s 7 -n 3`, the line `Bo: 3 of 3<ESC>[8m,1,DDD` prints "Bo: 3 of 3", and then the
   code that conceals the real ": 0 of 3". It matters if students type their own names into a form.
   Should such a name be refused, as a title is?
3. **An untitled page can outlive its quiz too.** This widens the last review's second question. I
   changed `<title>` to `<title id="t1">` in `key-2.svg`, as an editor that gives elements ids would. A
   new quiz of four questions left that old key beside it, with no warning.

### What I tried, and found right
- **Permissions,** with root's power to ignore them dropped: unreadable and read-only pages, and folders
  and parents that can't be read or written. Also a limit on file size, few descriptors, a 3 GB file
  with a page's name, and a run that waits 40 s for the lock. After Ctrl-C, a hidden `.saving~` file can
  stay through later quizzes, but it's never in the way.
- **Arguments:** about 60, with repeated options, `--`, and paths with dashes, line breaks or bytes
  that aren't UTF-8. A full or closed standard output is reported.
- **Pages:** no words overlap or leave the page on 1,500 pages measured in Chromium, with question
  numbers up to 1,200. A key prints on one A4 or Letter sheet, with margins from none to an inch.
- **Repeating a quiz:** two untitled quizzes, of 4,000 questions and of 300 in four versions, are byte
  for byte the same from a development build and from fba3680, which had no titles.
- **Marking:** 100,000 questions (19 s), and a name with 400,000 accents.
- **Not tried:** a disk that ignores case, and other browsers. There are no Chinese, Japanese or Korean
  fonts here, so I only checked that such titles are given a full square for each character.
