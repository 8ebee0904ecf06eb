# Reviews

## 2027-01-07, of d70f4d2

### Bug
**My own drawing is destroyed if its title only begins with "What the Slice Shows".**

    mkdir w
    echo '<svg xmlns="http://www.w3.org/2000/svg"><title>What the Slice Shows Us About Cones</title><circle r="9"/></svg>' | tee w/quiz-1.svg > w/quiz-9.svg
    tmp/main w -s 1 -n 4

- Right: exit with 1, say that `quiz-1.svg` is in the way, and change nothing, as it does when the
  title is "Cones". The drawing has neither a page's usual title nor its comment, so NOTES.md says
  that it stays (rule 8).
- Seen: it exits with 0 and gives no warning. `quiz-1.svg` is replaced, and `quiz-9.svg`, whose name
  the quiz doesn't need, is removed. A plain text file called `key-8.svg`, which only quoted the usual
  `<title>`, was removed too.

### For the owner to decide
Each of these follows a written rule, but could hurt.
1. **Two students on one line pass for one.** `cat` makes such a line if the first file doesn't end
   with a line break. With `-s 7 -n 3 --versions 2`, the line `Bo,1,DDDCy,2,BDB` is reported as
   `Bo,1,DDDCy: 3 of 3`. It exits with 0, and Bo's answers are never counted, against the aim of
   rule 13. The same happens with a byte order mark, a tab or U+2028 between them. Should a name
   that has a version and answers inside it be refused?
2. **A titled page that loses its comment outlives its quiz.** I saved `key-2.svg` of a titled quiz
   again with Python's ElementTree, which drops comments. A new quiz of four questions then left that
   old key beside it, with no warning. README.md says that even edited pages are removed.
3. **A drawing that has a page pasted into it counts as a page.** A poster called `quiz-7.svg`, with its
   own title and a whole page inside it, was removed.
4. **Names that look the same can be two students.** `Seat 2` is accepted twice if one has a no-break
   space in the middle, though NOTES.md says that those are spaces. So is a name with and without a
   zero-width space.
5. **An invisible title is accepted.** A lone zero-width space gives a blank heading, and a key
   that's headed ": Key".

### What I tried, and found right
- **Questions:** 400,000 on each of the 13 solids, with no panic. 20,000 more were saved, answered from
  their pictures and checked by the functions in test/sit_the_quiz.py. I looked at two of the closest
  pairs of choices, and could tell them apart.
- **Marking:** 150 random classes, marked separately from the saved keys, gave the same reports. Also
  odd spaces, line ends, encodings and quotes, a pipe, a link, the program's own output, and 200,000
  students (0.3 s).
- **Titles:** 30 were looked at in Chromium, on a quiz and its key, with markup, emoji, piled accents
  and right-to-left writing. Also titles that look like options. A titled page prints on one Letter sheet.
- **Folders:** 25 killed saves, six runs at once with half of them through a link, a hard link to a
  page, and one quiz's folder inside another's. A page that's cut short before its signature is
  treated as my own file.
- **Not tried:** unreadable files, a disk that ignores case, other browsers, and Chinese or Japanese.
