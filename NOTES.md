# Notes

## Open questions
- **What does "dropped" mean?** It's read as "put down in a lane". A section can also be put down in the Unplaced lane, so the cost of canceling it can be previewed too.
- **Is every day the same?** The program assumes so: there is one list of periods.
- **May a double period run across lunch?** It may take any two periods that are next to each other in the list.
- **Who picks a section's teacher and room?** The scheduler does, in the files. The board only changes periods.
- **What is "likely to be crowded"?** More students than the room has seats, in a trial seating that spreads students over the sections that they can take.

## Rules that must always hold
1. No teacher is booked twice in a period, and no room is.
2. A double period moves as one. It always takes two periods in a row, inside the day.
3. A student is listed as having a clash when no choice of sections fits their requests, and only then. Class sizes play no part.
4. The gain or loss that I'm shown before I drop a section is the one that I get.
5. A move changes only the sections that I was shown, and a move that's refused changes nothing.
6. A move that the board has accepted is still there when I next open it.
