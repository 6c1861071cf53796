# Notes

## Open questions
There are none.

## Rules that always hold
Who may see and do what:
- **The director** sets up the contest, keeps the roster, gives out roles, sets the running order with its timing and breaks, clears scores and publishes the results. They may enter routines and change anyone's, but can't score.
- **A teacher** sees the dancers' names and ages and every routine, and enters, changes and withdraws their own.
- **A judge** sees the routines and who is in them, but no dancer's age, and scores them.
- **Someone who has joined but has no role yet** sees nothing of the contest.
- Anyone who has a role can read and print the timetable and the call sheets. A sheet has no age, birth date or score.
- Only the director sees birth dates.
- A pasted list never puts a digit in a name.
- Only the director can replace a dancer in all their routines at once.
- Teachers see no score until the results are published. A judge's marks and comments then go only to the routine's own teacher.

Divisions:
- A routine's division comes from the size of its cast and their average age. Nobody chooses it.
- Ages are taken on the contest date, and the average is rounded down.
- A routine never competes more than one age group below its oldest dancer.
- A routine stays in the contest that it was entered in, and with the person who entered it.
- A cast has at least one dancer, all from the roster, and nobody is in it twice.
- A cast change never moves a routine to a division that the person wasn't shown first.
- A swap is never saved after "Keep the cast" is pressed.
- A replacement saves exactly the changes that its list showed, or none of them.

Scores and results:
- Only a judge scores, and never before the contest date.
- Nobody gives or corrects a score in a contest in which they have a routine, and nobody enters a routine in one where their score stands, even as a director. Earlier contests don't count, and scores that were saved before this rule stand.
- A routine has at most one score, which only the judge who gave it can correct.
- Only the director clears a score, never after the results are published, and not if it has changed since they were shown it. Its marks and comment are then gone, and any judge who may score can score the routine afresh.
- Once a routine has been scored, its cast, division and length never change, even if the score is cleared. It can only be withdrawn while its score is cleared, and only by the director.
- Scoring has begun as long as the contest has a routine that was scored, even if that score was cleared. Then only the director can enter a routine, and the contest's date and time zone can't change.
- The desk never says that nothing's left while it holds a correction that could still be saved.
- Every routine that has a score earns a band on it, whatever the others get.
- A division with two or more entries has a winner once they all have scores, and nobody in it scored higher. A lone entry doesn't win.
- Results are published only when every routine has a score, and no score, routine, running order, setting, break or time changes after that.

The timetable:
- Nothing overlaps, every dancer has at least the changing time between routines, and no routine waits longer than that needs.
- Every routine is in it exactly once, and has the same time on every screen and sheet.
- Arranging never moves a routine that was scored, even if the score was cleared.

## Other rules
The owner has decided these:
- Mini is 6 and under, Petite 7–8, Junior 9–11, Teen 12–14 and Senior 15 and over. A Solo is 1 dancer, a Duo/Trio 2–3, a Small Group 4–9 and a Large Group 10 or more.
- The average is of whole years. So dancers of 11 years 11 months and 12 years 11 months are Junior.
- A score is out of 100: 40 for technique, 30 for performance and 30 for choreography. Gold starts at 85 and silver at 70. Anything lower is bronze.
- Routines that tie for the top score share the win.
- A correction of a birth date that would move a routine that was scored is refused until the results are published. The results keep the divisions that the wrong date gave.
- Teachers see each dancer's age in whole years on the contest date, though the ages for several contest dates can narrow down a birthday.
- A date that moves routines needs no further confirming. The form lists the moves as it's typed, and the teachers are told afterward.
- The director can rename a dancer, even after publishing, so that a misspelling can be mended. The results and certificates then have the new name.
- A dancer who has been taken off the roster is "A former dancer" in the results, and gets no certificate.
- Once scoring has begun, a teacher's screens say that entries have closed and to ask the director, and a form that was already open is refused in those words. They can still recast or withdraw their routines that were never scored.
- A judge who has a routine in the contest is told at the desk that this is why they can't score.
- The director confirms before a score is cleared. The routine's screen then says that the score was cleared and the cast is still locked.
- A late entry is the director's, even if a teacher asked for it. A director who has a routine may clear any score.
- A routine is 0:30 to 10:00 long, and 3:00 by default. The show starts at 10:00 by default, the changeover is 0 to 300 seconds (60), and the changing time is 0 to 30 minutes (5). Each contest begins with these defaults and no breaks.
- A break has a title, of up to 80 characters like a routine's, and lasts 1 to 120 minutes. A new one goes last. It has no number, and isn't scored.
- The first item begins at the start. Each other is due when the one before ends, plus the changeover if both are routines. A routine then waits until all its dancers have had the changing time, and names those who weren't ready when it was due.
- Clock times are rounded down to the minute, are marked if they're on a later day, and ignore daylight saving. They're only a plan, and have no bearing on when scoring opens.
- Before a cast change or a swap is saved, the person is told of any wait that the routine would have, and how the show's end would move. That refuses nothing.
- Arranging by age leaves the breaks where they are, and everything up to the last routine that was ever scored. Each other position gets the routine that could begin soonest, from the youngest age group that has any left. Ties go to the most dancers, and then to the earliest entered.
- Each dancer on the roster who is in a routine has a call sheet. They're printed by name, one to a page.
- A contest that was published before there were lengths shows the default times.
- A gap on a call sheet, a wait, the total waiting and a change in the show's end are written as "1 h 3 min 30 s", without any part that's zero. No time at all is "0 min".
- On the Dancers screen, the director has a Replace button for each dancer who is in a routine of this contest. One stand-in from the rest of the roster takes their place in those routines, whoever entered them, and the dancer stays on the roster.
- Before a replacement is saved, it lists the dancer's routines in running order, each with the division that it stays in or moves to, and says how the show's end would move. One that already has the stand-in, or was ever scored, is left alone, and the list says why. One press saves the rest, if there are any.
- If the routines in that list, their casts or their divisions have changed meanwhile, nothing is saved until the director has seen the new list.
- Every column before a pasted line's date becomes the name, even a column of notes, and the dialog says so. If that has a digit, the list is refused, saying which line and why. A name that's typed in "Add a dancer" or Edit may have one.
- While a judge has an unsaved correction, its card and its row at the desk say "Not saved", whichever sheet is open and after a reload. The desk names those routines in place of saying that nothing's left. That ends when the correction is saved or discarded, or can no longer be saved.
- In the searches for a cast and for a stand-in, any run of spaces or tabs counts as one space, and those at either end are ignored. That goes for what's typed and for the names.
- U+0027, U+2018, U+2019, U+02BB, U+02BC, U+0060 and U+00B4 are the same apostrophe in adding, pasting, renaming and those searches. A name keeps the one that was typed. Two saved names that differ only in that both stay, and either can be edited or removed.
- A judge or a director sees every score before it's published, even if they have a routine in the contest.
- An invitation still works after the director who sent it has been disabled. Another director can withdraw it.

The brief and the tickets leave these to the app:
- A score counts as changed if it was corrected, or cleared and given again, even if it ends up with the same marks.
- The contest date is chosen from today to two years ahead. "Today" is in the contest's time zone.
- A dancer who was born on February 29 turns a year older on March 1 in other years.
- Two dancers can't have the same name, since teachers choose by name. Capitals, extra spaces and the shape of an apostrophe don't tell two names apart, but accents do.
- A birth date is refused if it's in the future, or makes the dancer over 21 today.
- A pasted list of dancers takes dates year first, and adds nobody if any line is wrong. A digit is 0 to 9 in any script, such as ９ or ٩.
- A dancer can't be taken off the roster while they're in a cast, until the results are published.
- A judge's unsaved card, a new routine and a change of cast stay on the device until they're saved or discarded, or the person signs out. A birth date that's being typed never does.
- A correction that can no longer be saved is quoted under its sheet, to copy or discard. If its score was cleared, it's discarded when a fresh one is saved from that device.
- The desk says "Continue scoring" while any routine has a score, from any judge. If they've all been cleared, it says "Start scoring" again.
- A routine's style has no bearing on its division.
- If a change by the director moves a routine, its teacher gets a notice on their first screen until they dismiss it.
- A new entry goes last in the running order, even after a break. A break that's last counts toward the show's end.
- Clock times are on the 24-hour clock. A length is typed as minutes and seconds, such as 2:30, and a bare number is refused.
- A swap is saved at one press if it keeps the division, leaves the routine with no wait and doesn't move the show's end. Any other asks first.
- "Keep the cast", Escape or a click outside stops a swap that hasn't been sent. None of them works while one is being saved, and nor can Replace's dialog be closed while a replacement is. If the page can't find out whether a swap was saved, it closes the stand-ins and says so.
- A replacement's list also counts as changed if a routine that it would recast has been scored meanwhile, or would now land in another division. A new title, length, running order or timing doesn't stop it.
- Nobody has a Replace button once the results are published, since no cast can change then.
- The running order and the call sheets are those of the latest contest. A routine from an earlier one keeps its time on its own screen.
- A routine that won't be danced has to be withdrawn before the results can be published. Publishing can't be undone.
- A scored routine's title and style can still be corrected, until the results are published.
- One contest is held at a time. Once its results are published, the director can set up the next, which keeps the roster and the earlier results.
