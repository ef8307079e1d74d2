# Notes

## Open questions
None.

## Rules that must always hold
1. A procedure that I draw and read again has the same steps and nesting, and every label is the same to the letter, however it was wrapped. A case stays a case, and a choice stays a choice.
2. The branch that is labeled yes is the one that runs on yes, whichever side it's drawn on.
3. A loop's test comes before or after its body as its frame shows, whatever its wording.
4. A broken border never moves, merges or loses a step. If a step's owner is uncertain, I get the spot and no pseudocode. README.md has the exceptions: the stray bar under "Two limits", and "Damage that can't be noticed".
5. `read` and `draw` point out the same stranded steps: all of them, and none that can run. That goes by the wordings of exits, whose limits are under "Pseudocode" in README.md.
6. A chart is never wider than I asked for.
7. Every step that I write is drawn, in the block where I put it, or I'm told why it can't be. Only `pass` and comments are left out. The exception is the line after a `repeat`'s block, under "Two limits" in README.md.
8. In a case, every step stays under its own label, and the branches stay in order, apart from `otherwise`. A broken border never merges two branches, or turns a step into a label, apart from what README.md has under "Damage that can't be noticed" and "Two limits".
9. The steps of one box stay together in that box's block, in order, with none of their text lost.
10. A `;` never splits a condition, a loop's test, or a case's subject or label.
11. A choice or a case never becomes steps of the branches above it. An unquoted row with a sound head at each end is those heads, as README.md says under "Charts".

## Other rules
- A gap in the middle of a line, a gap in the chart's edge or beside empty space, and a ragged right edge get a warning, unless the chart is cut off. Any other break stops the conversion of the whole file, with no pseudocode, since half a procedure could pass for a whole one. The exceptions are rule 4's.
- In a row that's too long or too short, it's also a break if an empty box with a neighbor lacks a wall, if a label looks like part of the drawing, or if a choice has a single label there below its slants.
- A chart is refused as cut off if its top or its bottom border, but not both, begins as an inner line does, with `|` or `├`.
- In the rule for a side that's cut off, a ragged right wall is a wall. But one that's short of the side counts only if the top border has its corner there, since a cut may leave a divider or a label's bar at the end of a row.
- A row that runs on past a bar at the chart's right edge is refused, since it may be two rows joined.
- A row inside a label is refused unless it's quoted, if it could be a line: three or more strokes such as `_`, `=` or `—`, or four of one sign. So is a label's dash that touches a `+` in a wall, and `||` never counts as a wall.
- An empty row inside a label is refused, even in a sound chart, since it's all that's left of an erased `|-----|`. Empty rows above or below a label are fine.
- In a step's box, a row ends a step if `;` is its last character as it's written. So a quoted row, or one that ends in `;~`, is joined to the next.
- Where `draw` wraps a step just after a `;`, it quotes that row. The quotes move no wall, so in a tight box the row breaks earlier, even inside a word.
- A row of a condition is also refused unless it's quoted, if it has only the characters of borders and slants, apart from `+`, `-`, `/` or `||` by itself.
- Boxes side by side could be one head if they share their top and bottom lines, have boxes of their branches above them and branches below, and their first row has nothing but words for yes or no outside its outermost `\` and `/`. It needn't have those words.
- If one of those slants belongs to a narrower head, the row is refused only if the whole could be a case with a label for each branch, and that head has no flat row. If both do, the subject also has to be quoted.
- `draw` quotes a step's first row if it ends as a head's row does, and a step that starts in that row, to its left, begins as one does.
- A label below the slants belongs to the branch under it, wherever the slants meet.
- A choice with no labels is refused. Yes is never assumed to be on the left.
- A loop's test that has no keyword becomes `while …` above its body and `until …` below it, with a warning.
- A test above its body is refused as a broken choice if it's laid out as a head, and either has a slant against the wall in its first row, or has one slant and no keyword. A test below its body is refused only if a row has both slants.
- A test is laid out as a head if a row begins with `\`, perhaps after a word for yes or no, or has such a word set apart by two spaces, or ends in a `/` that isn't text, with or without such a word. A `/` is text if it touches the word before it or has one space on each side, unless a label of several letters follows it alone: `yes / no` is text, and `paid? / no` isn't.
- A frame that runs both above and below its body is refused, and so is a choice with three branches whose head isn't a case's.
- A head with two branches is a case only if both have labels, and one at least isn't a word for yes or no. A quoted label never means yes, no or `otherwise`.
- A branch labeled `otherwise`, `else` or `default`, in capitals or not, is the `otherwise` branch in any column, and is written last.
- A case is refused if it has one branch, a branch with no label, two labels that are the same to the letter, or two `otherwise` branches.
- A case's labels are compared without their quotes, and `a` isn't the same as `A`. A label is quoted if any of its rows is.
- Two labels are a choice's, and are refused, if they're words for yes or no with what may be left of a slant between them, as in `yes | / no` or `yes | y/n`. Quoting either makes them a case's.
- A case with two branches is refused if its first row of labels holds nothing but one or two unquoted words for yes or no. Quotes in a later row don't help. As in a choice, underscores around a word don't count, and nor does a row with only those and the wall.
- Where wrapping would leave such a first row, `draw` quotes that row of both labels.
- `draw` quotes both labels of a pair that would be a choice's, and any label with a backslash. It leaves an empty row below a label with a bar if a loop's wall begins under it.
- A gap in the line below a case's labels stops the conversion if a wall could have stood there. So does a row among the labels with no inner wall at all, or with an unquoted `\` and `/` that each stand alone.
- In pseudocode, `case …` is a step unless a block is indented below it. That block holds only `when …` lines and a last `otherwise`, each with its own block. A colon may follow each keyword.
- A case strands what follows it only if it has an `otherwise`, and no branch can reach its end. `break` in a branch leaves the loop around the case.
- Exits are recognized by their English wording, so `exit the building` counts as one, and `stop the motor` and `halt(1)` don't. A wrong guess only adds or omits a warning.
- In the rule for `return … to …`, words are parted by spaces, quotes and `(),;:`, so `up-to-date` has no `to`. Whatever is in double quotes is one word, and for this rule the quotes may be curly.
- A double quote that's never closed, as in `12" pipe`, quotes nothing, so a `to` or an `if` after it counts.
- An exit from a loop leaves the innermost one, whichever it names. `exit when …` leaves a loop, as in Ada.
- Every loop may end, even `forever` or `while true` with only a `return` inside. A missed warning is better than a live step called dead.
- A stranded step is kept in the output. A stranded choice, case or loop gets one warning, and the steps inside it get none.
- A stranded step that shares its box is reported at its own first row of text. One that has a box to itself is reported at the box's first row, even if that's empty.
- In pseudocode, `forever` or `repeat 3 times` with no indented block below it is a step, unless it follows a `repeat`'s block ("Two limits" in README.md).
- A space with no width, such as a byte-order mark, is no indentation, so it may stand beside tabs. A mix of tabs and spaces is reported before any other fault in the nesting, even an earlier one.
- `else if` is a choice inside the no branch, and is read back from a chart in that form.
- Charts are drawn in ASCII, with yes on the left, and no wider than they need to be.
- Columns are a terminal's: a wide character takes two, and tabs stop at every eighth. Tabs and Unicode's other spaces become as many plain ones as they are wide, even inside a label. Other control characters are refused.
- An emoji's characters are counted one by one, so `⚠️` takes one column. Where a terminal shows it in two, its row sticks out, even past the width that was asked.
