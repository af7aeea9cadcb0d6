# Notes

## Open questions
None.

## Rules that must always hold
1. No teacher is booked twice in a period, and no room is.
2. A double period moves as one. It always takes two periods in a row, inside the day.
3. A student is listed as having a clash when no choice of sections fits their requests, and only then. Class sizes play no part.
4. The gain or loss that I'm shown before I drop a section is the one that I get.
5. A move changes only the sections that I was shown, and a move that's refused changes nothing.
6. A move that the board has accepted is still there when I next open it.
7. The board never saves over a change that was made to timetable.csv before I pressed the key.
8. No drop, fill, pin or undo loses a note, alters it, or gives it to another section.
9. No student is listed with a clash because of requests made under a differently spelled id.
10. No section, nor either half of a double, is ever in a period that's closed to it.
11. A pinned section stays in its period until I unpin it, or undo the pinning.
12. A move that `b` makes always raises the number of students who can get every class.
13. When the board says that there's no better period, no lane would have gained.
14. A section whose course has no placed section is always shown as clashing for exactly the students who asked for that course.
15. The board never takes a broken link, or a name in another case, to mean that I have no closed periods or no timetable.

## Other rules
- To drop a section is to put it down in a lane. That may be the Unplaced lane, so the cost of canceling it can be previewed too.
- Every day is the same: there is one list of periods. A double takes any two open ones that are next to each other in it, even across a lunch that isn't in the list.
- Teachers and rooms are chosen in the files. The board only changes periods.
- A section that's dropped where its teacher or room is busy trades places with the sections in the way. Each of those, in the order of sections.csv, takes the earliest free, open place that uses a period which the carried section left. If one has none, or the carried section was unplaced, the drop is refused, even where another order would have found room.
- A lane that's refused gives one reason: the end of the day, or else a closed period, or else a pin, or else a booking. A closed period's reason comes from the first row of unavailable.csv that applies, to either half of a double. A pin's names the first pinned section in sections.csv that's in the way.
- A section's best period is the lane with the largest gain, of all that picking it up would offer, if that's at least one student. A tie goes to the earliest, even if that's a trade and a later one isn't.
- Rule 5 has no exception for `b`. Where the best lane is a trade, it saves nothing, and it's as if I had picked the section up and carried it there. Otherwise I'm still browsing afterwards, even if the move is refused as a drop would be. "No better period" isn't a step to undo.
- On a pinned section, `b` says what Enter says. It does nothing on an empty cell, on the lists, or while a section is in hand.
- On the warnings and the lists too, Alt with b, f, u or x is Esc alone. A letter that's pressed once the screen has answered Esc is never lost.
- `f` starts with the sections that have the fewest open places in the day, counting booked ones too. Ties follow sections.csv.
- An empty cell is shaded if a teacher row or a school row closes it, in each of the teacher's rows, and under the cursor too.
- Only a placed section can be pinned, and a pinned one can't be picked up. `x` does nothing on an empty cell, on the lists, or while a section is in hand.
- `n` skips pinned sections, and says so if only those clash. From a pinned section that clashes, it goes on to the next in its round.
- A pin's mark widens no lane and cuts no name short. On a card that's full, it takes the place of the lane's border.
- Every section in a trade is named in full below the board, with where it would go. If the window is too small for that, it says so, and Enter does nothing until it's larger.
- A request for a course with no placed section is a clash, even if sections.csv doesn't have that course at all. A repeated request counts once.
- A student with a clash is listed once, under some of their courses that can't fit together but would with any one removed. Mending that clash can reveal another.
- A section that nobody asked for has no `!`, even if it's unplaced.
- A section is likely to be crowded if it has more students than its room has seats, in a trial seating that spreads students over the sections that they can take.
- In the trial seating, a student with a clash keeps the courses with the fewest sections, and is counted in those. A room that's exactly full isn't crowded.
- On the Crowded page, the course and the room are cut short first, and then left out. A section's name, its period and both numbers are whole whenever the window has room for those three columns.
- The word "period" is added only to a name of three characters or fewer, where a letter and its accent are one. A double reads "periods 3-4" if both names are that short, and is otherwise the two names with a hyphen between. A lane that's too narrow for the word has just the name.
- Blank rows and extra columns are ignored when a file is read. Names are compared without regard to case or the spaces around them.
- Student ids are the exception: two that differ only in case are a mistake in requests.csv. It's reported at the first line with the second spelling, with both spellings and the line where the first one first appears. An accent is the same spelling whether it was typed as one character or two.
- A save keeps timetable.csv's columns in their order, with the exact text of each heading and each extra cell, even where headings repeat or are blank. A file that was opened with more than two columns also keeps its byte-order mark, so that a spreadsheet still reads the accents in a note.
- timetable.csv's rows follow the order of sections.csv. An unplaced section has a row, with a blank period, only if it has something in an extra cell. A space counts.
- timetable.csv's pinned column isn't an extra one. A cell there is "yes", in any case, or blank, and is saved as "yes" or empty. Anything else is a mistake, and so is a second such column. The first pin that's saved adds the column at the right, and it stays even if that pin is undone.
- In unavailable.csv, an unknown kind, name or period is a mistake, as is a name on a school row. A course is known if it has a section or a request. Repeats are harmless. The file may be missing, but if it's there it needs its headings.
- A link at unavailable.csv or timetable.csv also leads nowhere if it goes round in a circle, or through a file. One that leads out of the folder is refused with "access is denied", whether or not anything is there.
- If unavailable.csv or timetable.csv is missing, the program has to be able to list the folder, and stops if it can't. Of several names in another case, it gives the first in sorted order. Another spelling beside the right one is ignored.
- sections.csv may leave out the length column only if it has no extra one, which could be the length under another name.
- A mistake in a file stops the program with the file and the line, and exit code 1. That includes a section or a period in timetable.csv that no longer exists.
- At opening, timetable.csv's pinned rows are placed first, in the file's order, and then the others. A section whose teacher or room is booked by then is left unplaced with a warning, as is one in a closed period, or a double that starts in the last period. It blocks no later row. A pinned row that can't be placed, or has no period, is a mistake instead.
- A move, a pinning or an unpinning that can't be saved isn't made, and timetable.csv is put back as it was. If that fails too, the board says that the file may have the move, and a file that does have it counts as changed. Undo goes back as far as the opening of the board.
- A link at timetable.csv is followed afresh at each save, even by way of other links or into a subfolder. Pointing it at a draft with other bytes while the board is open counts as a change.
- Only one board can have a folder open. It sees an edit to any of the files only when it's next opened.
- A drop, a move by `b`, a fill, a pinning, an unpinning or an undo that would save is refused while timetable.csv's bytes differ from those that the board last read or saved, or if the file has appeared or vanished. A broken link counts as that, and so does a name in another case where there's no timetable.csv. The board, its undo history and the file stay as they are, and the message says to reopen the board. Browsing, previews and `p` still work.
- In the 8,000-student sample, opening, `print`, a pick-up, a drop and a pin each take two seconds at most, even if students ask for more classes than the day holds.
- `sample` refuses a folder that has any of a school's files.

### Accepted limits
- Crowding is an estimate. It can list a section that a better seating would spare.
- Filling is a rough draft. It never moves what it has placed, so it can leave out a section that another draft would fit.
- The board can be slow in days of 16 or more periods that are packed with doubles.
- A `sample` that fails leaves the files that it wrote, and they have to be removed before another try.
- `print` into a closed pipe reports an error, and exits with 1.
