# Notes

## Open questions
Each has an answer for now, which the owner may want to change.
- **Whose is a late entry that a teacher asked the director for?** The director's, like any routine that they enter. So that teacher can't recast it, read its comments or print its certificates, and could score it if made a judge. The other choice would be to let the director name its teacher.
- **May a director who has a routine in the contest clear a rival's score?** They may, and can then withdraw the rival, since the ticket makes no exception. Refusing would leave a lone director unable to mend a wrong sheet after taking a late entry.

## Rules that always hold
Who may see and do what:
- **The director** sets up the contest, keeps the roster, gives out roles, sets the running order, clears scores and publishes the results. They may enter routines and change anyone's, but can't score.
- **A teacher** sees the dancers' names and ages and every routine, and enters, changes and withdraws their own.
- **A judge** sees the routines and who is in them, but no dancer's age, and scores them.
- **Someone who has joined but has no role yet** sees nothing of the contest.
- Only the director sees birth dates.
- Teachers see no score until the results are published. A judge's marks and comments then go only to the routine's own teacher.

Divisions:
- A routine's division comes from the size of its cast and their average age. Nobody chooses it.
- Ages are taken on the contest date, and the average is rounded down.
- A routine never competes more than one age group below its oldest dancer.
- A routine stays in the contest that it was entered in, and with the person who entered it.
- A cast has at least one dancer, all from the roster, and nobody is in it twice.
- A cast change never moves a routine to a division that the person wasn't shown first.

Scores and results:
- Only a judge scores, and never before the contest date.
- Nobody gives or corrects a score in a contest in which they have a routine, and nobody enters a routine in one where their score stands, even as a director. Earlier contests don't count, and scores that were saved before this rule stand.
- A routine has at most one score, which only the judge who gave it can correct.
- Only the director clears a score, never after the results are published, and not if it has changed since they were shown it. Its marks and comment are then gone, and any judge who may score can score the routine afresh.
- Once a routine has been scored, its cast and division never change, even if the score is cleared. It can only be withdrawn while its score is cleared, and only by the director.
- Scoring has begun as long as the contest has a routine that was scored, even if that score was cleared. Then only the director can enter a routine, and the contest's date and time zone can't change.
- Every routine that has a score earns a band on it, whatever the others get.
- A division with two or more entries has a winner once they all have scores, and nobody in it scored higher. A lone entry doesn't win.
- Results are published only when every routine has a score, and no score, routine or running order changes after that.

## Other rules
The owner has decided these:
- Mini is 6 and under, Petite 7–8, Junior 9–11, Teen 12–14 and Senior 15 and over. A Solo is 1 dancer, a Duo/Trio 2–3, a Small Group 4–9 and a Large Group 10 or more.
- The average is of whole years. So dancers of 11 years 11 months and 12 years 11 months are Junior.
- A score is out of 100: 40 for technique, 30 for performance and 30 for choreography. Gold starts at 85 and silver at 70. Anything lower is bronze.
- Routines that tie for the top score share the win.
- A correction of a birth date that would move a routine that was scored is refused until the results are published. The results keep the divisions that the wrong date gave.
- Teachers see each dancer's age in whole years on the contest date, though the ages for several contest dates can narrow down a birthday.
- A date that moves routines needs no further confirming. The form lists the moves as it's typed, and the teachers are told afterward.
- The director can rename a dancer, even after publishing, so that a misspelling can be mended. The results and certificates then have the new name.
- A dancer who has been taken off the roster is "A former dancer" in the results, and gets no certificate.
- Once scoring has begun, a teacher's screens say that entries have closed and to ask the director, and a form that was already open is refused in those words. They can still recast or withdraw their routines that were never scored.
- A judge who has a routine in the contest is told at the desk that this is why they can't score.
- The director confirms before a score is cleared. The routine's screen then says that the score was cleared and the cast is still locked.

The brief and the tickets leave these to the app:
- A score counts as changed if it was corrected, or cleared and given again, even if it ends up with the same marks.
- The contest date is chosen from today to two years ahead. "Today" is in the contest's time zone.
- A dancer who was born on February 29 turns a year older on March 1 in other years.
- Two dancers can't have the same name, since teachers choose by name. Capitals, extra spaces and the shape of an apostrophe don't tell two names apart, but accents do.
- A birth date is refused if it's in the future, or makes the dancer over 21 today.
- A pasted list of dancers takes dates year first, and adds nobody if any line is wrong. A name may take several columns, but then can't have a digit, so a line with an age or a second date is refused.
- A dancer can't be taken off the roster while they're in a cast, until the results are published.
- A judge's unsaved card, a new routine and a change of cast stay on the device until they're saved or discarded, or the person signs out. A birth date that's being typed never does.
- A routine's style has no bearing on its division.
- If a change by the director moves a routine, its teacher gets a notice on their first screen until they dismiss it.
- A new entry goes last in the running order. A dancer who is in two routines in a row is flagged as a quick change.
- A routine that won't be danced has to be withdrawn before the results can be published. Publishing can't be undone.
- A scored routine's title and style can still be corrected, until the results are published.
- One contest is held at a time. Once its results are published, the director can set up the next, which keeps the roster and the earlier results.
