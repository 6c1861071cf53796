# Notes

## Rules that always hold
Who may see and do what:
- **The director** sets up the contest, keeps the roster, gives out roles, sets the running order with its timing and breaks, and publishes the results. They may enter routines and change anyone's, but can't score.
- **A teacher** sees the dancers' names and ages and every routine, and enters, changes and withdraws their own.
- **A judge** sees the routines and who is in them, but no dancer's age, and scores them.
- **Someone who has joined but has no role yet** sees nothing of the contest.
- Anyone who has a role can read and print the timetable and the call sheets. A sheet has no age, birth date or score.
- Only the director sees birth dates, so a pasted list never puts a digit in a name.
- Teachers see no score until the results are published. A judge's marks and comments then go only to the routine's own teacher.

Divisions and casts:
- A routine's division comes from the size of its cast and their average age. Nobody chooses it.
- Ages are taken on the contest date, and the average is rounded down.
- A routine never competes more than one age group below its oldest dancer.
- A routine stays in the contest that it was entered in, and with the person who entered it.
- A cast has at least one dancer, all from the roster, and nobody is in it twice.
- A cast change never moves a routine to a division that the person wasn't shown first.
- A swap is never saved after "Keep the cast" is pressed.
- Only the director can replace a dancer in all their routines at once. That saves exactly the changes that its list showed, or none of them.

Scores and results:
- Only a judge scores, and never before the contest date. A routine has at most one score, which only the judge who gave it can correct.
- Nobody gives or corrects a score in a contest in which they have a routine, and nobody enters a routine in one where their score stands, even as a director. Earlier contests don't count.
- Only the director clears a score, never after the results are published, and not if it has changed since they were shown it, even if it was then changed back. Its marks and comment are then gone, and any judge who may score can score the routine afresh.
- A routine is **locked** once it has been scored, even if the score is cleared. Its cast, division and length never change, and arranging never moves it. It can only be withdrawn while its score is cleared, and only by the director.
- Scoring has begun as long as the contest has a locked routine. Then only the director can enter a routine, and the contest's date and time zone can't change.
- The desk never says that nothing's left while it holds a correction that could still be saved.
- Every routine that has a score earns a band on it, whatever the others get.
- A division with two or more entries has a winner once they all have scores, and nobody in it scored higher. A lone entry doesn't win.
- Results are published only when every routine has a score, and no score, routine, running order, setting, break or time changes after that.

The timetable:
- Nothing overlaps, every dancer has at least the changing time between routines, and no routine waits longer than that needs.
- Every routine is in it exactly once, and has the same time on every screen and sheet.

## Other rules
The contest:
- Its date is chosen from today to two years ahead. "Today" is in the contest's time zone.
- Once its results are published, the director can set up the next, which keeps the roster and the earlier results. The running order and the call sheets are those of the latest contest, and a routine from an earlier one keeps its time on its own screen.

The roster:
- A birth date is refused if it's in the future, or makes the dancer over 21 today. A dancer who was born on February 29 turns a year older on March 1 in other years.
- Two dancers can't have the same name, since teachers choose by name. In adding, pasting, renaming and the searches for a cast or a stand-in, capitals don't count, any run of spaces or tabs is one space, and those at either end are ignored. U+0027, U+2018, U+2019, U+02BB, U+02BC, U+0060 and U+00B4 are one apostrophe, though a name keeps the one that was typed. Accents tell two names apart, but a search ignores them. Two saved names that differ only in an apostrophe both stay, and either can be edited or removed.
- A pasted list takes dates year first, and its dialog says what becomes the name. If any line is wrong, nobody is added, and the refusal says which line and why.
- Until the results are published, a dancer who is in a cast can't be taken off the roster, and a birth date can't be corrected if that would move a locked routine. Afterward, the results keep the divisions that the wrong date gave, and a dancer who has been taken off is "A former dancer" in them and gets no certificate.

Divisions and entries:
- Mini is 6 and under, Petite 7–8, Junior 9–11, Teen 12–14 and Senior 15 and over. A Solo is 1 dancer, a Duo/Trio 2–3, a Small Group 4–9 and a Large Group 10 or more. A routine's style has no bearing on its division.
- The average is of whole years. So dancers of 11 years 11 months and 12 years 11 months are Junior.
- As the director types a birth date or a contest date, the form lists the routines that it would move, and asks nothing further. If any change by the director moves a routine, its teacher gets a notice on their first screen until they dismiss it.
- Once scoring has begun, a teacher's screens say that entries have closed and to ask the director, and a form that was already open is refused in those words. They can still recast or withdraw their routines that aren't locked. A late entry is the director's, even if a teacher asked for it.
- A locked routine's title and style can still be corrected, until the results are published.
- A new routine, a change of cast and a judge's unsaved card stay on the device until they're saved or discarded, or the person signs out. A birth date that's being typed never does.

Changing a cast:
- Before a cast change or a swap is saved, the person is told of any wait that the routine would have, and how the show's end would move. That refuses nothing. A swap is saved at one press if it keeps the division, leaves no wait and doesn't move the end, and any other asks first.
- "Keep the cast", Escape or a click outside stops a swap that hasn't been sent. None of them works while one is being saved, and nor can Replace's dialog be closed while a replacement is. If the page can't find out whether a swap was saved, it closes the stand-ins and says so.
- Until the results are published, the Dancers screen gives the director a Replace button for each dancer who is in a routine of this contest. One stand-in from the rest of the roster takes their place in those routines, whoever entered them, and the dancer stays on the roster.
  - It first lists the routines in running order, each with the division that it stays in or moves to, and says how the show's end would move. One that's locked or already has the stand-in is left alone, and the list says why. One press saves the rest, if there are any.
  - Nothing is saved until the director has seen the new list if its routines, casts or divisions have changed meanwhile, or if one that it would recast has been scored or would now land in another division. A new title, length, running order or timing doesn't stop it.

Scoring:
- A score is out of 100: 40 for technique, 30 for performance and 30 for choreography. Gold starts at 85 and silver at 70. Anything lower is bronze.
- The desk says "Continue scoring" while any routine has a score, from any judge, and otherwise "Start scoring". A judge who has a routine in the contest is told there that this is why they can't score.
- While a judge has an unsaved correction, its card and its row at the desk say "Not saved", whichever sheet is open and after a reload, and the desk names those routines in place of saying that nothing's left. That ends when the correction is saved or discarded, or can no longer be saved. In that last case it's quoted under its sheet, to copy or discard, until a fresh score is saved from that device.
- The director confirms before a score is cleared, and may clear any score even if they have a routine. The routine's screen then says that the score was cleared and the cast is still locked.
- A routine that won't be danced has to be withdrawn before the results can be published.

The timetable:
- A routine is 0:30 to 10:00 long, and 3:00 by default. A length is typed as minutes and seconds, such as 2:30, and a bare number is refused.
- The show starts at 10:00 by default, the changeover is 0 to 300 seconds (60), and the changing time is 0 to 30 minutes (5). Each contest begins with these defaults and no breaks, and one that was published before there were lengths shows the default times.
- A break has a title, of up to 80 characters like a routine's, and lasts 1 to 120 minutes. It has no number, and isn't scored.
- A new routine or break goes last, even after a break. A break that's last counts toward the show's end.
- The first item begins at the start. A routine that has to wait names the dancers who weren't ready when it was due.
- Clock times are on the 24-hour clock, are rounded down to the minute, are marked if they're on a later day, and ignore daylight saving. They're only a plan, and have no bearing on when scoring opens.
- A gap on a call sheet, a wait, the total waiting and a change in the show's end are written as "1 h 3 min 30 s", without any part that's zero. No time at all is "0 min".
- Arranging by age fills each position that it may change with the routine that could begin soonest, from the youngest age group that has any left. Ties go to the most dancers, and then to the earliest entered.
- Each dancer on the roster who is in a routine has a call sheet. They're printed by name, one to a page.
