# Reviews

## 2027-01-08, at bca21cb
One minor bug. I found no wrong count, double booking, lost note or panic.

Below, "the small school" has periods 1 to 4, and three singles with their own teachers and 30-seat rooms: ALG-1 (Ames) and BIO-1 in period 1, and CHE-1 in period 2. Two students ask for Algebra and Biology, and one for Algebra and Chemistry.

### What I tried
All of it was through the built program, with the board in a real terminal.
- 1,750 presses of `b`, `x` and `u` in 70 random schools with doubles, shared rooms, closed periods and notes. I checked the headline and timetable.csv after each, against a brute-force model of my own. They all agreed. `b` led to 65 moves, of which 33 were trades.
- About 45 odd sets of files: cut short, empty, pasted twice, other line endings and encodings, stray quotes, invisible characters, huge numbers, and notes with line breaks.
- Links to files and to the folder, a second board, and removing timetable.csv while it's open and then putting it back.
- Keys during a trade and under the warnings, keys typed ahead, and windows down to 1 by 1.
- Samples of 1 to 30,000 students (`print` took 3 s for the largest), and days packed with doubles.

### Bugs
1. **Nothing can be saved if timetable.csv is a link to a file beside it.** No data is lost.
   - Input: `tmp/main sample demo`, `mv demo/timetable.csv demo/draft-a.csv`, `ln -s draft-a.csv demo/timetable.csv`, `tmp/main open demo`. Press `x`. Or press `n`, Enter, Right three times and Enter.
   - Right answer: the pin or the move is saved. README.md says "Every drop is saved at once", the file hasn't changed, and I may write both it and its folder. `p` does write through such a link at report.txt.
   - What it did: the board opens and shows the draft, and then refuses each change, as in `Not moved, as it can't be saved: "…/demo/timetable.csv": access is denied`. Nothing says that the link is the trouble. `b` is refused too.

### For the owner to decide
I saw each of these. They follow NOTES.md, or could fairly be wanted, but could hurt someone.
1. **Closed periods and pins can be ignored without a word.** In the small school, let unavailable.csv be a link to a file beside it that has `teacher,Ames,3`, and then rename that file. The broken link counts as no file, and `b` saves ALG-1 in period 3. The same goes for a file called Unavailable.csv, on a disk where case counts. In timetable.csv, a `yes` under the heading `pin` is a note, so `b` moves that section. Should these be warned of?
2. **A slip in unavailable.csv can cost placements for good.** Add `school,,1` to the small school, open it, dismiss the warning, pin CHE-1 and undo that. ALG-1 and BIO-1 are now gone from timetable.csv, so mending the slip won't bring them back. The warning does say that the next move or pin changes the file. Should their periods be kept somewhere?
3. **A period that's closed while the board is open isn't noticed.** Add `teacher,Ames,3` then, and `b` says "ALG-1: now period 3 (+2). Saved." At the next load, ALG-1 is unplaced, with a warning. Should an edit to the other files be announced, as one to timetable.csv is?
4. **A clash can hide a crowded section.** In the small school, let 20 students ask for Algebra and Biology, and 25 for Biology alone. So 45 want BIO-1's 30 seats, but the crowded list says "None", since the 20 are counted only in Algebra.
5. **An Enter that's typed ahead makes a trade before it can be read.** Give Ames ART-1 in period 3, and send `b` and Enter together. ART-1 moves to period 1, and the message names only ALG-1. A test asks for this with trades made by hand, but with `b` I haven't chosen the lane either. It bears on the open question in NOTES.md.
6. **A file that's linked from outside the folder stops the program,** as when two drafts share one requests.csv. It says "access is denied", after advice about package.stet that a scheduler can't use.
7. **Some slips in requests.csv change the headline.** Two exports pasted together add a student called "student", with a clash over "course". A zero-width space after an id makes a second student, which can hide a clash. A request in a column called "course 2" is ignored.
8. **Days packed with doubles are slow from 14 periods,** where README.md says 16. With 2,000 students who each fill the day from 20 double courses, `print` took 9 s for 14 periods and 29 s for 16. I stopped it after 100 s for 20. Mixed days of 8 to 12 periods took 0.2 s at most.

I didn't try one gap that README.md names: an edit that lands during the save itself.

## 2027-01-08, at 518e78d
A second look, at what the review above left out. One new bug, which is about speed. I found no wrong headline or double booking, and no panic. The bug above is still open, as no code has changed.

### What I tried
All of it was through the built program, with the board in a real terminal.
- Students who ask for more than the day holds, and days of 7 to 40 periods with a mix of singles and doubles. Where the requests could fit, no fill or pick-up took much over 2 s, with up to 3,000 students.
- 400 random printouts against a brute-force check of my own: who is listed, that no course is blamed needlessly, the order, and each period's sections. They all agreed.
- The crowded list in 48 schools built from a seating that fits, and `f` in 60 samples and in days full of doubles.
- The two lists, more warnings than fit on the screen, and schools with no section, no student or one period.
- An edit during the save, the folder renamed and replaced while open, a hard link, odd folder names, and 16 more odd files.
- Four signals with a section in hand, Ctrl-Z, a paste, and keys with Ctrl or Alt.

### Bugs
1. **Each pick-up takes a minute or more in a large school where students ask for more classes than the day holds.** One extra request is enough, as when an export includes alternates. The day has just 7 periods.
   - Input: `tmp/main sample big --students 8000`, `seq -f 'S%03g,Drawing' 8000 >> big/requests.csv`, `tmp/main open big`. Press Enter. Now 2,807 students need 8 periods.
   - Right answer: the previews within a second or so. README.md says that with 8,000 students a pick-up or a drop takes "a few tenths of a second". It and NOTES.md warn only of days of 16 or more periods packed with doubles. Without the extra request, this pick-up took 0.15 s.
   - What it did: the pick-up took 73 s, with nothing on the screen to say that it was working, and Ctrl-C didn't stop it. Opening, `print` and even a pin each took about 16 s. The headline was right.
   - The table has the time for one pick-up. The second request was Woodwork, added in the same way.

     | Students | One extra request | Two |
     |-|-|-|
     | 400 | 0.1 s | 0.1 s |
     | 2,000 | 2 s | 5 s |
     | 4,000 | 12 s | 26 s |
     | 8,000 | 73 s | 168 s |

   - Closing a period does it too, with no change to the requests. With `school,,4` in the 8,000-student sample's unavailable.csv, opening took 13 s and a pick-up 17 s.

### For the owner to decide
I saw each of these. They follow README.md or NOTES.md, or could fairly be wanted, but could hurt someone.
1. **"Clashes for N students" can be far too low.** Remove timetable.csv from the default sample, and open it. Below EN9-1 it says "Clashes for 8 students, as in English 9 (unplaced)", though none of the 100 who asked for English 9 can get it. The other 92 are listed under another course. `n` goes by the same number. Where a student's other clash is a course with no sections, `n` can say "No section is part of a clash" while a section that they need is unplaced. Should these count everyone whom the course holds up?
2. **An edit that lands during a save is lost without a word,** as README.md warns. I slowed the disk's sync to a second, pressed `b` in the small school, and added a note to timetable.csv 0.4 s later. The board said "Saved.", and the note was gone. The gap lasts as long as that sync, so it matters most on a slow or shared disk.
3. **Alt with a letter acts as the letter, and saves.** Alt-b made `b`'s move, Alt-f filled the board, and Alt-x pinned. Some terminals send Alt-b and Alt-f for Option with Left and Right, so a slip while moving the cursor would change the timetable. `u` takes it back only until you quit. Should these keys be ignored?
4. **`f` can strand doubles that plainly fit.** Take 8 periods and 10 teachers, each with their own room and four doubles. `f` starts some in periods 2, 4 or 6, and so places 35 of the 40. It says only "Placed 35 sections, as a rough draft. Saved." Should it say how many are left?
5. **Full rooms give false alarms on the crowded list.** In schools built so that a seating fills every seat exactly, it listed up to 7 of 112 sections, and up to 26 of 420, by as many as 8 students. With one or two spare seats in each room, it listed none.
