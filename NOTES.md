# Notes

## Open questions
None.

## Rules that must always hold
1. No teacher is booked twice in a period, and no room is.
2. A double period moves as one. It always takes two periods in a row, inside the day.
3. A student is listed as having a clash when no choice of sections fits their requests, and only then. Class sizes play no part.
4. The gain or loss that I'm shown before I drop a section is the one that I get.
5. A move changes only the sections that I was shown, and a move that's refused changes nothing.
6. A move that the board has accepted is still there when I next open it.
7. The board never saves over a change that was made to timetable.csv before I pressed the key.
8. No drop, fill, pin or undo loses a note, alters it, or gives it to another section.
9. No student is listed with a clash because of requests made under a differently spelled id.
10. No section, nor either half of a double, is ever in a period that's closed to it.
11. A pinned section stays in its period until I unpin it, or undo the pinning.
12. A move that `b` makes always raises the number of students who can get every class, and when it says that there's no better period, no lane would have gained.
13. A section whose course has no placed section is always shown as clashing for exactly the students who asked for that course.
14. The board never takes a broken link, or a name in another case, to mean that I have no closed periods or no timetable.

## Other rules

### The board
- **The day.** Every day has the same periods. A double takes any two open ones that are next to each other in the list, even across a lunch that isn't listed.
- **Trades.** Each section in the way, in the order of sections.csv, takes the earliest free, open place that uses a period which the carried section left. If one has none, or the carried section was unplaced, the drop is refused, even where another order would have found room. Each is named in full below the board, with where it would go. If the window is too small for that, it says so, and Enter does nothing until it's larger.
- **Refusals.** A refused lane gives one reason: the end of the day, or else a closed period, or else a pin, or else a booking. It names the first row of unavailable.csv that applies to either half of a double, or the first pinned section in sections.csv that's in the way.
- **`b`** takes the lane with the largest gain, if that's at least one student. A tie goes to the earliest, even if that's a trade and a later one isn't. A trade leaves the section in hand over that lane, with nothing saved. Otherwise nothing is left in hand, even if the move is refused. "No better period" isn't a step to undo.
- **Pins.** Only a placed section can be pinned. Enter and `b` both refuse a pinned one, in the same words. `n` skips it, goes on from it to the next in its round, and says so if only pinned sections clash. On a full card, the pin's mark takes the place of the lane's border, and not of any of the name.
- **`f`** starts with the sections that have the fewest open places in the day, counting booked ones too. Ties follow sections.csv.
- **Keys.** `b` and `x` do nothing on an empty cell, on the lists, or while a section is in hand. Everywhere, Alt with b, f, u or x is Esc alone, since some terminals send Alt-b and Alt-f for Option with an arrow. The letter may also be lost if it follows Esc at once or while the board is busy, but never once the screen has answered Esc. Esc followed at once by any other key is two keys.
- **Shading.** An empty cell is shaded in each of its teacher's rows, and under the cursor too.
- **Period names.** The word "period" is added only to a name of three characters or fewer, where a letter and its accent are one. A double reads "periods 3-4" if both names are that short, and is otherwise the two names with a hyphen between. A lane that's too narrow for the word has just the name.

### Clashes and crowding
- **Requests.** A request for a course with no placed section is a clash, even if sections.csv doesn't have that course. A repeated request counts once.
- **Clashes.** A student is listed under courses that can't fit together, but would with any one removed. Mending that clash can reveal another. `n` starts with the section that clashes for the most students.
- **Crowding.** The trial seating spreads students over the sections that they can take. A student with a clash keeps the courses with the fewest sections, and is counted in those.
- **The Crowded page** cuts the course and the room short first, and then leaves them out. A section's name, its period and both numbers are whole whenever the window has room for those three columns.

### The files
- **Reading.** Blank rows and extra columns are ignored. But sections.csv may leave out the length column only if it has no extra one, which could be the length under another name. A mistake stops the program with exit code 1, and that includes a section or a period in timetable.csv that no longer exists.
- **Names** are compared without regard to case or the spaces around them. But two student ids that differ only in case are a mistake. It's reported at the first line with the second spelling, with both spellings and the line where the first one first appears. An accent is the same whether it was typed as one character or two.
- **unavailable.csv** needs its headings. An unknown kind, name or period is a mistake, as is a name on a school row. A course is known if it has a section or a request. Repeats are harmless.
- **Opening.** timetable.csv's pinned rows are placed first, in the file's order, and then the others. A section whose teacher or room is booked by then is left unplaced with a warning, as is one in a closed period, or a double that starts in the last period. It blocks no later row. A pinned row that can't be placed, or has no period, is a mistake instead.
- **The pinned column** holds "yes", in any case, or a blank, and is saved as "yes" or empty. Anything else is a mistake, and so is a second such column. The first pin that's saved adds the column at the right, and it stays even if that pin is undone.
- **Saving** keeps timetable.csv's columns in their order, with the exact text of each heading and each extra cell, even where headings repeat or are blank. A file that was opened with more than two columns keeps its byte-order mark. Rows follow the order of sections.csv. An unplaced section has a row only if it has something, even a space, in an extra cell.
- **A failed save** makes no change, and puts timetable.csv back as it was. If that fails too, the board says that the file may have the move, and a file that does have it counts as an outside edit.
- **Outside edits.** Only one board can have a folder open, and it sees an edit to any file only when it's next opened. Every change is refused while timetable.csv's bytes differ from those that the board last read or saved, or if the file has appeared, vanished, become a broken link or turned up only in another case. The board, its undo history and the file then stay as they are.
- **Links.** timetable.csv may be a link to a file in the folder, even by way of other links or in a subfolder. Each save follows it afresh, goes to that file, and leaves the link as it is. A link at timetable.csv or unavailable.csv that leads nowhere, round in a circle or through a file stops `open` and `print`.
- **Missing files.** If unavailable.csv or timetable.csv is missing, the program has to be able to list the folder. It stops if it finds the name in another case, and gives the first such in sorted order. Another spelling beside the right one is ignored.
- **`sample`** refuses a folder that has any of a school's files.

### Speed
- In the 8,000-student sample, opening, `print`, a pick-up, a drop and a pin each take two seconds at most, even if students ask for more classes than the day holds.

### Accepted limits
- Crowding is an estimate. It can list a section that a better seating would spare.
- Filling never moves what it has placed, so it can leave out a section that another draft would fit.
- A day that's packed with doubles can be slow with as few as 12 periods, and gets much slower with more.
- The first save after a warning forgets the periods of the sections that were left unplaced.
- An Enter that's typed ahead makes a trade before it can be read, even `b`'s.
- Any file that's linked from outside the folder is refused, with "access is denied", whether or not it exists.
- In requests.csv, a pasted second row of headings makes another student, as does an invisible character in an id.
- `open demo/.` is refused, though `open demo` works.
- A `sample` that fails leaves the files that it wrote, and they have to be removed before another try.
- `print` into a closed pipe reports an error, and exits with 1.
