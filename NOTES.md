# Notes

## Open questions
None.

## Rules that must always hold
Their only exceptions are under "Limits" in README.md.

1. A procedure that I draw and read again has the same steps and nesting, and every label is the same to the letter, however it was wrapped. A case stays a case, and a choice stays a choice.
2. Every step stays under its own label. The branch that's labeled yes runs on yes, whichever side it's drawn on, and a case's branches stay in order, apart from `otherwise`.
3. A loop's test comes before or after its body as its frame shows, whatever its wording.
4. A broken border never moves, merges or loses a step, merges two branches, or turns a step into a label. If a step's owner is uncertain, I get the spot and no pseudocode.
5. A choice or a case never becomes steps of the branches above it. An unquoted row with a sound head at each end counts as those two heads.
6. The steps of one box stay together in that box's block, in order, with none of their text lost. A `;` never splits a condition, a loop's test, or a case's subject or label.
7. Every step that I write is drawn, in the block where I put it, or I'm told why it can't be. Only `pass` and comments are left out.
8. `read` and `draw` point out the same stranded steps: all of them, and none that can run.
9. A chart is never wider than I asked for.

## Other rules

### Broken borders
- A gap in the middle of a line, a gap in the chart's edge or beside empty space, and a ragged right edge get a warning, unless the chart is cut off. Any other break stops the conversion of the whole file, since half a procedure could pass for a whole one.
- In a row that's too long or too short, it's also a break if an empty box with a neighbor lacks a wall, if a label looks like part of the drawing, or if a choice has a single label there below its slants. So it is if the row runs on past a bar at the chart's right edge, since it may be two rows joined.
- A chart is cut off if its top or its bottom border, but not both, begins as an inner line does, with `|` or `├`. It's also cut off if a row has no wall at the chart's left or right edge, next to a line that runs out there with no corner. One that lacks only walls, or only corners, isn't. A ragged right wall is a wall, but one that's short of the edge counts only if the top border has its corner there.
- An empty row inside a label is refused, even in a sound chart, since it's all that's left of an erased `|-----|`. Empty rows above or below a label are fine.

### Quotes and semicolons
- `read` refuses an unquoted row inside a label if it could be a line: three or more strokes such as `_`, `=` or `—`, four of one sign, or a dash that touches a `+` in a wall. It also refuses a row of a condition that has only the characters of borders and slants, apart from `+`, `-`, `/` or `||` by itself. `||` never counts as a wall.
- `draw` quotes a row that would be refused or misread. It breaks a text over more rows if quotes would pair up with its own marks. Besides the rows that look like part of the drawing, it quotes:
  - a row that ends in `;`, if its step goes on below, which moves no wall, so in a tight box the row breaks earlier, even inside a word;
  - a step's first row if it ends as a head's row does, and a step that starts in that row, to its left, begins as one does;
  - a case's label that has a backslash or would mean `otherwise`, and both labels of a pair that would be a choice's;
  - the first row of both labels, if wrapping would leave only words for yes or no there.
- A row ends a step only if `;` is its last character as it's written, so one that ends in `;~` is joined to the next.

### Choices and cases
- A choice's label below the slants belongs to the branch under it, wherever the slants meet. A head with three branches is refused unless it's a case's.
- A case's labels are compared without their quotes, and `a` isn't the same as `A`. A label is quoted if any of its rows is.
- Two labels are a choice's, and are refused, if they're words for yes or no with what may be left of a slant between them, as in `yes | / no` or `yes | y/n`. Quoting either makes them a case's.
- A case with two branches looks like a choice that has lost a line if its first row of labels has nothing but one or two unquoted words for yes or no. Quotes in a later row don't help. As in a choice, underscores around a word don't count, and nor does a row with only those and the wall.
- A gap in the line below a case's labels stops the conversion if a wall could have stood there. So does a row among the labels with no inner wall at all, or with an unquoted `\` and `/` that each stand alone.
- Where a case's wall lines up with a wall above its head, the subject looks like two heads if it has a bar there. With three branches or more, it also does if it has a slash or a wide space there, or if its slants stop short of that wall.
- Boxes side by side could be one head, quoted or not, if they share their top and bottom lines, have boxes of their branches above them and branches below, and their first row has nothing, or only words for yes or no, outside its outermost `\` and `/`. So `cd \` beside `cd /` is two steps. If one of those slants belongs to a narrower head, the row is refused only if the whole could be a case with a label for each branch, and that head has no flat row. If both do, as in `|\ a /|\ b /|`, the subject also has to be quoted.

### Loops
- A frame that runs both above and below its body is refused.
- Where a loop's wall lines up with the one divider above it, and the box between them is empty, there's only a warning.
- A test may end as `another? (y/n)`, `i < total / n` and `for each file in logs/` do, even against the wall. It's refused as a torn choice if a row has both of a head's slants. A test above its body is also refused if it's laid out as a head, and either has a slant against the wall in its first row, or has one slant and no keyword.
- A test is laid out as a head if a row begins with `\`, perhaps after a word for yes or no, or has such a word set apart by two spaces, or ends in a `/` that isn't text, with or without such a word. A `/` is text if it touches the word before it or has one space on each side, unless a label of several letters follows it alone: `yes / no` is text, and `paid? / no` isn't.

### Exits
- In the rule for `return … to …`, words are parted by spaces, quotes and `(),;:`, so `up-to-date` has no `to`. Whatever is in double quotes is one word, and for this rule the quotes may be curly.
- An `if`, `when` or `unless` in double quotes is no condition. But a double quote that's never closed, as in `12" pipe`, quotes nothing, so a `to` or an `if` after it counts.
- An exit from a loop leaves the innermost one, whichever it names, even from a case's branch. `exit when …` leaves a loop, as in Ada.
- Even `forever`, or `while true` with only a `return` inside, may end. A missed warning is better than a live step called dead.
- A stranded choice, case or loop gets one warning, and the steps inside it get none.
- A stranded step that shares its box is reported at its own first row of text. One that has a box to itself is reported at the box's first row, even if that's empty.

### Pseudocode
- `forever` and `repeat 3 times` are steps unless a block is indented below them, apart from the limit on `repeat` in README.md. A case's block holds only its `when …` lines and its `otherwise`, and a colon may follow each keyword.
- `else if` is a choice inside the no branch, and is read back from a chart in that form.
- A space with no width, such as a byte-order mark, is no indentation, so it may stand beside tabs. A mix of tabs and spaces is reported before any other fault in the nesting, even an earlier one.

### Layout
- Charts are drawn in ASCII, with yes on the left, and no wider than they need to be. A case's label with a bar gets an empty row below it if a loop's wall begins under it.
- Columns are a terminal's: a wide character takes two, and tabs stop at every eighth. Tabs and Unicode's other spaces become as many plain ones as they are wide, even inside a label. Other control characters are refused.
