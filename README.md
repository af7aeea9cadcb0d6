# Class Period Board

This is a full-screen terminal program for deciding which of a school's classes meet in which period. You move sections between periods, and it shows how many students can still get every class that they asked for, and what each move would gain or lose before you make it. It then prints the timetable, the clashes that remain and the sections that are likely to be crowded.

## Try it

Build the program, make up a school, and open its board:

    stet build
    tmp/main sample tmp/demo
    tmp/main open tmp/demo

Press `n` to go to a section that clashes, and Enter to pick it up. The screen then begins like this:

```
374 of 400 students can get every class            Board  Clashes 12  Crowded 1
↓      │Unplaced│Period 1│Period 2│Period 3│Period 4│Period 5│Period 6│Period 7
───────┼ 0 ─────┼ 0 ↔ ───┼ now ───┼ 0 ─────┼ +4 ────┼ +10 ↔ ─┼ +4 ↔ ──┼ 0 ↔ ────
Abbott │        │EN9-2   │        │EN10-1  │EN9-4   │EN9-1   │        │EN9-3
Baker  │        │EN10-2  │EN11-1  │        │        │EN10-3  │EN10-4  │EN11-2!
```

You're holding EN11-1. In period 5 it would trade places (↔) with EN10-3, and ten more students would get every class. Press Right three times and Enter to make that move, and `q` to quit.

## From your own files to a printed timetable

1. Put these five CSV files in a folder, in UTF-8, each with its column names in the first row. tmp/demo has an example of each.

   | File | Columns | What to put in it |
   |-|-|-|
   | periods.csv | period | List the periods in the order of the day. |
   | teachers.csv | teacher | The board shows the teachers in this order. |
   | rooms.csv | room, seats | Give each room its number of seats. |
   | sections.csv | section, course, teacher, room, length | The length is 2 for a double period, and otherwise 1 or blank. Short section names fit more periods on the screen. |
   | requests.csv | student, course | Write a row for each request, with a made-up or anonymous id for the student. |

2. Run `tmp/main open FOLDER`. If a file has a mistake, the program stops and names the file and the line.
3. Press `f` to place the sections as a rough draft.
4. Press `n` to go to a section that clashes, and `b` to send it to its best period, or move it by hand. Repeat this until you're satisfied. Each change is saved at once, to timetable.csv in the folder.
5. Press `p` to write report.txt in the folder, and print that file. `tmp/main print FOLDER` writes the same report to the terminal.

The board changes only periods. To give a section another teacher or room, edit sections.csv and open the board again.

## The keys

| Key | What it does |
|-|-|
| Arrows, Page Up, Page Down | These move the cursor, and Left and Right carry a section that you're holding. On the board, h, j, k and l work as arrows too. |
| Enter or Space | This picks a section up, or drops it in a period or in the Unplaced lane. Sections that have its teacher or room there trade places with it. |
| Esc | This puts the section back, or returns to the board. |
| n | This goes to the next section that's part of a clash. |
| b | This sends a section to the period that gains the most. If that's a trade, you're shown it first, and Enter makes it. |
| x | This pins a section so that nothing can move it, or unpins it. |
| f | This places the unplaced sections, as a rough draft. |
| u | This undoes a change, as far back as the opening of the board. |
| Tab, Shift-Tab | These go forward and back through the board, the Clashes page and the Crowded page. On a list, Enter finds the selected row on the board. |
| p | This writes report.txt. |
| q | This quits. |

On the board, `!` marks a section whose course is part of a clash, and `*` one that's likely to be crowded. A pinned section has `•` before its name, and a double has `═══` after it. `░` shades a period that's closed to the teacher or to the whole school.

## Less common needs

**Closing periods.** Add an unavailable.csv to close a period to a teacher, a room, a course or the whole school. If periods.csv has a period called Lunch, this file keeps it clear, and gives Abbott no class in period 7:

    kind,name,period
    school,,Lunch
    teacher,Abbott,7

Rows such as `room,Gym 1,3` and `course,Band,1` work like the teacher's.

**Keeping notes.** timetable.csv has the columns section and period, and pinned once you've pinned something. A double is listed by its first period. You can add columns for notes, and the board keeps them. If you edit that file while the board is open, you can still look around and print, but you have to reopen the board to make a change.

**Large schools.** `sample` also takes `--students` and `--seed`. In a sample of 8,000 students, each step takes less than a second. But a day that's packed with doubles can be very slow. With 2,000 students who each filled the day from 20 double courses, offered at every start, `print` took 12 seconds for 12 periods, and over 50 seconds for 14. The board takes no keys while it searches, not even Ctrl-C.

NOTES.md has the finer rules, such as those on links, spelling and Alt keys, and the program's known limits.

## What's proved

These hold for every school, as it was when you opened the board.

- **Placements.** No teacher or room is booked twice in a period, and no section meets in a period that's closed to it. A double takes two periods in a row, inside the day. Nothing moves a pinned section, and no move or fill changes a pin. Filling moves nothing that's already placed.
- **Clashes.** A student is listed once if no choice of placed sections fits their requests, whatever the class sizes, and otherwise isn't listed. They're listed under courses that they asked for and that don't fit together. The headline counts all the other students. A course is counted as clashing for the students who are listed under it, or, if it has no placed section, for everyone who asked for it.
- **Moves.** A drop moves your section and just those in its way, by the rule for trades in NOTES.md. It's refused only for a pin, a closed period, the end of the day or a trade that has no room. Each preview's numbers are exact, and a drop gives the board and the gain that were previewed.
- **The best period.** A move or a trade that `b` chooses gains at least one student, and no lane gains more. It says "No better period" only when no lane would gain.
- **Saving.** The board changes only once the change has been saved. A save first reads timetable.csv again, and writes nothing unless that matches the board's own copy. An edit that's made during the save itself can still be lost. Each row that's made ready for saving has its section's notes, unaltered.
- **Missing files.** A school opens without unavailable.csv or timetable.csv only if nothing in the folder has that name, in any case.
- **Class sizes** come from a trial seating, which puts students only in placed sections of courses that they asked for, and never in two at once. A student with no clash gets every course. A section is listed as crowded just when that seats more students in it than its room holds. The sizes are an estimate, since a better seating may exist.

Nothing proves that the program can't stop on a bug. That the trial seating finds a schedule for each student with no clash is checked on every run.

## What's only tested

Everything else is only tested. That includes:

- Reading and writing the files, and so finding your moves, pins and notes there at the next opening.
- That a save goes through when nothing is wrong, that a failed one leaves the file as it was, and that the board's copy is the file as it last read or saved it.
- What each key does, what undo brings back, and all that's drawn or printed, such as the marks and the reason for a refusal.
- That no course is blamed needlessly for a clash, that `b` always acts when a lane would gain, and that `f` leaves out no section that has a free, open period.
- The order of the lists, how ties are broken, and which sections the trial seating prefers.

The tests compare schools that are drawn at random with a slow, plain version of the rules, and type whole sessions into them. Saving is tried with a kill, a power cut, a full disk and a failure at each step. Scripts check the built program's answers and speed with 8,000 students. `stet prove --thorough` checks the proofs, and `stet test --thorough --scripts` runs the tests.
