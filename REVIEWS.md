# Reviews

## 2027-01-08, at 66308ef

Tried, through the built program:
- About 70 inputs by hand: semicolons beside exits, keywords, quotes and comments, choices that have lost the line below their labels, operators as a case's labels, and labels that look like borders.
- 60,000 generated procedures with awkward labels, drawn at and above their least width and read again, and every assigned character below U+20000 as a label. None crashed, and both commands gave the same number of stranded warnings.
- Some 600,000 damaged charts. None crashed. Those that gave another procedure are under bug 3 and question 2, apart from a sign typed inside a box, which becomes text.
- A link, a pipe, CR LF, a full or closed output, the same chart twice, the largest width, and 600 `else if`s (1 s).

### Bugs

**1. A choice with a bar in its condition is read as steps of the choice above it, with no warning, even if it's quoted.**

```
+-------------------------------+
| yes \       paid?       / no  |
+---------------+---------------+
| ship          | remind        |
+---------------+---------------+
| no  \   `late | lost'   / yes |
+---------------+---------------+
| close         | refund        |
+---------------+---------------+
```

Right: two choices, the second being `if late | lost`, `refund`, `else`, `close`, or at least a refusal. The chart is sound, and quoted as README.md asks. SPEC.md says that branches follow their labels. README.md admits to this only for a case's subject.

`read` exits with 0, and prints this, in which every unpaid order is refunded:

```
if paid?
  ship
  no  \   `late
  close
else
  remind
  lost'   / yes
  refund
```

It does the same without the quotes. The second choice is read rightly by itself, or with `&` for the bar. It takes a head of one row, with the bar in the column of both dividers, which is where centering puts it. With the first `+` of `i++ < n` in that column, the chart is refused for a missing line.

**2. A sound loop is refused as broken if its test has no keyword, and ends in `/ n` or `(y/n)`.**

```
+---+------------------+
|   | ask              |
|   +------------------+
| another? (y/n)       |
+----------------------+
```

Right: `repeat`, `ask`, `until another? (y/n)`, with a warning. NOTES.md says so for any test that has no keyword, and no border is broken.

`read` exits with 1 and `3:2: error: a line is broken here`, at a sound line. The same happens with the test above the body, and with `i < total / n`. `i < total / m` is converted.

**3. A stray bar before a corner puts that corner into the step beside it.** This takes an unlikely slip, and there is a warning, though about something else.

```
+-----------------------+
| yes \   paid?   / no  |
+-----------+-----------+
| pack      | remind;   |
+-----------|+ return;   |
| ship      | log it    |
+-----------+-----------+
```

Right: a refusal, or the steps of the chart without that bar. NOTES.md lists the breaks that get only a warning, and says that any other stops the conversion.

`read` exits with 0, and writes the step `+ return;`. That's no exit, so `log it` isn't pointed out as stranded. The only warning is that the right edge is out of line, "but it's clear what its box holds".

### For the owner to decide
Each of these is as README.md or NOTES.md describes it, and each could hurt.

1. **Should a case that has lost the line below its labels be refused, where that shows?** `card | otherwise` right above `charge; | reject;` gives `when card charge;` and `when otherwise reject;`, with no warning. Two steps become labels, and the `otherwise` is gone. README.md calls this damage that can't be noticed, but rule 8 in NOTES.md says that it never happens. A first row that's just `otherwise` is a sign of it, as `yes | no` is.
2. **Should a wide gap in a case's label get a warning?** If a wall is erased and its corners become dashes, two branches merge into `when card     cash`, with the step `charge   count`. That's also against rule 8.
3. **Should a case with a bar in its subject ever be read as steps of the branches above?** It's bug 1 for a case, and as silent, but README.md lists it as a limit.
4. **Should a quoted row that ends in `;` end its step?** Rows with bars in one column, as `x := a | b;` above `y := a | c;`, have to be quoted. But `` `x := a | b;' `` above `return;` gives the one step `x := a | b; return;`, and the exit goes unnoticed, as it did before the ticket.
5. **Should a comment after a `;` keep a step open?** `i := 0; // reset` above `return;` gives `i := 0; // reset return;`. The exit now reads as part of the comment, and nothing is stranded.
6. **Should `break;` in a case's branch leave the loop around it?** Clients who write `;` may end every branch so, as in C. With a `default`, the live step after the case is then called stranded.
7. **Should these be exits from the procedure?** `exit code = 0` strands the next step. In a `repeat`, `exit loop outer` and `exit the inner for loop` strand the step after the loop. NOTES.md allows a wrong guess, but also prefers a missed warning to a live step called dead.
8. **Should `draw` say when it leaves out a comment?** The step `# of items := 0` vanishes from the chart, unless it's written with `step:`.

## 2027-01-08, a second look, at e9ca91b

The code hasn't changed since the review above, so its bugs and questions still stand.

Tried, through the built program:
- About 100 inputs by hand: wordings of exits and loop tests, text that resembles quotes or wrapping, titles, notes and page breaks between charts, other encodings, and wrong options.
- 70,000 charts built from a known procedure by a separate sketcher, not by `draw`, with tight boxes, aligned walls and operators in their labels. The only misreading was the arrow in question 1. The refusals that I looked at are bug 5, a `++` in a divider's column as above, or documented limits.
- 29,000 of those charts with tabs, an indent or no-break spaces, all read rightly. Then each with its spaces squeezed, its tabs set wrongly, a blank line put in, a label made longer or shorter, its rows folded, or a side cut off. Only the cuts and one fold gave another procedure, as in bug 1.
- 50,000 procedures in a file, 100,000 stranded steps and a word of 1 MB, each in under a second. Refusing 20,000 `else if`s as too wide takes 14 s. Nothing crashed.

### Bugs

**1. A chart whose right side is cut off is converted, and loses a choice and a whole branch.** A narrow window or page does this to a wide chart. Put this one through `cut -c-26`:

```
+-------------------------------------+
| yes \          paid?          / no  |
+----------------------------+--------+
| pack and ship it           | remind |
+----------------------------+--------+
```

Right: a refusal. No line ends in a corner, no row has a right wall, and the choice has lost a slant. Rule 4 in NOTES.md says that a broken border never loses a step. README.md says that a chart that's cut off is refused or gives the same procedure, and this isn't among its exceptions.

`read` exits with 0 and prints two steps, so unpaid orders are shipped too:

```
yes \          paid?
pack and ship it
```

Its two warnings say that a border has a gap, "but it's clear what each box holds". It takes a cut that falls on a space in every row of text, and leaves no divider. Plain steps lose their last words in the same way, and a cut on the left loses their first.

**2. An exit with a condition strands live steps if that condition has the word `else` or `otherwise`.**

```
repeat
  take an order
  exit loop if nothing else is waiting
  pack it
until closing time
lock up
```

Right: no warning. README.md says that an exit with `if`, `when` or `unless` strands nothing, and neither it nor NOTES.md has an exception for these words. Rule 5 says that no step that can run is pointed out.

`draw` says that `pack it` and `lock up` can never run. So does `read`, on the chart, and it marks both in the pseudocode. Without the word `else`, neither warns. `return if the list is empty, otherwise carry on`, `exit if someone else holds the lock` and `exit unless told otherwise` also strand the next step. A test asks for `return a if b else c` to strand, which is right, but these may not be taken.

**3. A row that happens to begin with `` ` `` and end with `'` loses both, with no warning.** Ordinary SQL does that.

```
+--------------------+
| UPDATE orders SET  |
| `status` = 'paid'  |
| WHERE id = 7;      |
+--------------------+
```

Right: ``UPDATE orders SET `status` = 'paid' WHERE id = 7;``, or at least a warning. Rule 9 says that none of a box's text is lost. README.md gives quotes for a row that looks like part of the drawing. This one doesn't, and each of its marks has its own partner.

`read` exits with 0 and prints ``UPDATE orders SET status` = 'paid WHERE id = 7;``. As a condition, the row gives ``if status` = 'paid``.

**4. If a `repeat` lacks its `until`, the next step may become its test, with no warning.**

```
repeat
  ask for the next item
repeat the order back to the customer
send it
```

Right: a refusal, as there is if the third line begins with `read`. README.md has only `until …` or `while …` after the block, and rule 7 says that each step is drawn where it was put, or I'm told why not.

`draw` exits with 0, and draws the third line as the test at the foot of the loop. It does the same with `for safety, lock the door`, and with `repeat 3 times`, which NOTES.md says is a step when it has no block.

**5. A sound loop is refused if its test ends in a `/` that touches the wall.** Unlike bug 2 of the first review, this test has a keyword.

```
+----------------------+
|for each file in /tmp/|
|   +------------------+
|   |delete it         |
+---+------------------+
```

Right: `for each file in /tmp/`, with `delete it` below it, as it is when a space follows the `/`. No border is broken.

`read` exits with 1 and `3:2: error: a line is broken here`, at a sound line.

### For the owner to decide
Each of these follows from README.md or NOTES.md, and each could hurt.

1. **Should a row that ends in the arrow `<-` count as hyphenated?** `x <-` above `1` gives `x <-1`, and `total <-` above `-1` gives `total <--1`, with no warning. Likewise, `rm *~` above `then log` gives `rm *then log`.
2. **Should `while` or `until` count if it isn't a test's first word?** `PERFORM UNTIL EOF` above a body gives `while PERFORM UNTIL EOF`, and `} while (x);` below one gives `until } while (x);`. Each reads as the opposite test. There is a warning, but it says that the test has neither word.
3. **Should a bare condition that begins with `loop` or `repeat` get the warning for a missing keyword?** `loop count > 3` is written as it stands, so the pseudocode doesn't say whether that's while or until.
4. **Should all the text between two charts be the second one's name?** A note below the first gives `procedure Note: ask first. Refund`, across a blank line. A page number between two halves of a chart, each with its borders, gives `procedure - 2 -`, and an exit in the first half then strands nothing in the second.
5. **Should `else:` or `(else)` label a case's `otherwise`?** In a chart they give `when else:` and `when (else)`, and the case has no `otherwise`. Pseudocode allows the colon, and a choice's labels allow the brackets.
