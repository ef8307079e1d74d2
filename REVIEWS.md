# Reviews

## 2027-01-08, at 66308ef

Tried, through the built program:
- About 70 inputs by hand: semicolons beside exits, keywords, quotes and comments, choices that have lost the line below their labels, operators as a case's labels, and labels that look like borders.
- 60,000 generated procedures with awkward labels, drawn at and above their least width and read again, and every assigned character below U+20000 as a label. None crashed, and both commands gave the same number of stranded warnings.
- Some 600,000 damaged charts. None crashed. Those that gave another procedure are under bug 3 and question 2, apart from a sign typed inside a box, which becomes text.
- A link, a pipe, CR LF, a full or closed output, the same chart twice, the largest width, and 600 `else if`s (1 s).

### Bugs

**1. A choice with a bar in its condition is read as steps of the choice above it, with no warning, even if it's quoted.**

```
+-------------------------------+
| yes \       paid?       / no  |
+---------------+---------------+
| ship          | remind        |
+---------------+---------------+
| no  \   `late | lost'   / yes |
+---------------+---------------+
| close         | refund        |
+---------------+---------------+
```

Right: two choices, the second being `if late | lost`, `refund`, `else`, `close`, or at least a refusal. The chart is sound, and quoted as README.md asks. SPEC.md says that branches follow their labels. README.md admits to this only for a case's subject.

`read` exits with 0, and prints this, in which every unpaid order is refunded:

```
if paid?
  ship
  no  \   `late
  close
else
  remind
  lost'   / yes
  refund
```

It does the same without the quotes. The second choice is read rightly by itself, or with `&` for the bar. It takes a head of one row, with the bar in the column of both dividers, which is where centering puts it. With the first `+` of `i++ < n` in that column, the chart is refused for a missing line.

**2. A sound loop is refused as broken if its test has no keyword, and ends in `/ n` or `(y/n)`.**

```
+---+------------------+
|   | ask              |
|   +------------------+
| another? (y/n)       |
+----------------------+
```

Right: `repeat`, `ask`, `until another? (y/n)`, with a warning. NOTES.md says so for any test that has no keyword, and no border is broken.

`read` exits with 1 and `3:2: error: a line is broken here`, at a sound line. The same happens with the test above the body, and with `i < total / n`. `i < total / m` is converted.

**3. A stray bar before a corner puts that corner into the step beside it.** This takes an unlikely slip, and there is a warning, though about something else.

```
+-----------------------+
| yes \   paid?   / no  |
+-----------+-----------+
| pack      | remind;   |
+-----------|+ return;   |
| ship      | log it    |
+-----------+-----------+
```

Right: a refusal, or the steps of the chart without that bar. NOTES.md lists the breaks that get only a warning, and says that any other stops the conversion.

`read` exits with 0, and writes the step `+ return;`. That's no exit, so `log it` isn't pointed out as stranded. The only warning is that the right edge is out of line, "but it's clear what its box holds".

### For the owner to decide
Each of these is as README.md or NOTES.md describes it, and each could hurt.

1. **Should a case that has lost the line below its labels be refused, where that shows?** `card | otherwise` right above `charge; | reject;` gives `when card charge;` and `when otherwise reject;`, with no warning. Two steps become labels, and the `otherwise` is gone. README.md calls this damage that can't be noticed, but rule 8 in NOTES.md says that it never happens. A first row that's just `otherwise` is a sign of it, as `yes | no` is.
2. **Should a wide gap in a case's label get a warning?** If a wall is erased and its corners become dashes, two branches merge into `when card     cash`, with the step `charge   count`. That's also against rule 8.
3. **Should a case with a bar in its subject ever be read as steps of the branches above?** It's bug 1 for a case, and as silent, but README.md lists it as a limit.
4. **Should a quoted row that ends in `;` end its step?** Rows with bars in one column, as `x := a | b;` above `y := a | c;`, have to be quoted. But `` `x := a | b;' `` above `return;` gives the one step `x := a | b; return;`, and the exit goes unnoticed, as it did before the ticket.
5. **Should a comment after a `;` keep a step open?** `i := 0; // reset` above `return;` gives `i := 0; // reset return;`. The exit now reads as part of the comment, and nothing is stranded.
6. **Should `break;` in a case's branch leave the loop around it?** Clients who write `;` may end every branch so, as in C. With a `default`, the live step after the case is then called stranded.
7. **Should these be exits from the procedure?** `exit code = 0` strands the next step. In a `repeat`, `exit loop outer` and `exit the inner for loop` strand the step after the loop. NOTES.md allows a wrong guess, but also prefers a missed warning to a live step called dead.
8. **Should `draw` say when it leaves out a comment?** The step `# of items := 0` vanishes from the chart, unless it's written with `step:`.
