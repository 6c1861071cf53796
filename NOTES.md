# Notes

## Open questions
The brief leaves these open. Each has an answer for now, which the owner may want to change.
- **What are the age groups and sizes?** Mini is 6 and under, Petite 7–8, Junior 9–11, Teen 12–14 and Senior 15 and over. A Solo is 1 dancer, a Duo/Trio 2–3, a Small Group 4–9 and a Large Group 10 or more.
- **Is the average taken of whole years?** Yes, each age is rounded down first. So dancers of 11 years 11 months and 12 years 11 months are Junior, where their exact ages would make them Teen.
- **What earns each band?** A score is out of 100: 40 for technique, 30 for performance and 30 for choreography. Gold starts at 85 and silver at 70. Anything lower is bronze.
- **Who wins a tie?** Routines that tie for the top score share the win.
- **What if a birth date turns out to be wrong after a routine is scored?** A correction that would move a scored routine is refused until the results are published. Till then the wrong date also places that dancer's other routines, and the results keep the divisions that it gave. The other choice would be to move the routine, which could take a win from a child who did nothing wrong.
- **May teachers know ages?** They see each dancer's age in whole years on the contest date, since they can't plan a cast without it. Someone who notes the ages for several contest dates can narrow down a birthday, and putting a contest off by one day shows exactly whose birthday that is. They can also tell the order in which dancers were added one at a time. The other choice would be to show teachers only divisions, though trying out casts would still tell them much of it.
- **Should the names in a scored routine be fixed too?** They aren't. The director can give a dancer another name, even after publishing, and the results and certificates then credit that name. Once a dancer is off the roster, their certificate reads "A former dancer". The other choice would be to save the names with the score, and then a misspelling couldn't be mended.
- **Should entries close when scoring begins?** They stay open until the results are published. So a teacher can enter a scored routine again with another cast, or give a lone entry a rival so that one of them wins. The other choice would leave late entries to the director.
- **May a judge score the rivals of a routine that they entered?** They may, if the director has made a teacher or a fellow director a judge, and so can mark the rivals down. Refusing would leave those divisions waiting for a second judge.
- **Should the director have to confirm a date that moves routines?** The form lists the moves as the date is typed, but Save doesn't wait for that list. The teachers are told afterward.
- **What if a judge scores the wrong routine, or leaves?** Only they can correct the marks, and nobody can take the score back. So a routine that wasn't danced would still get a band. The other choice would be to let the director clear a score, which would unlock its cast.

## Rules that always hold
Who may see and do what:
- **The director** sets up the contest, keeps the roster, gives out roles, sets the running order and publishes the results. They may enter routines and change anyone's, but can't score.
- **A teacher** sees the dancers' names and ages and every routine, and enters, changes and withdraws their own.
- **A judge** sees the routines and who is in them, but no dancer's age, and scores them.
- **Someone who has joined but has no role yet** sees nothing of the contest.
- Only the director sees birth dates.
- Teachers see no score until the results are published. A judge's marks and comments then go only to the routine's own teacher.

Divisions:
- A routine's division comes from the size of its cast and their average age. Nobody chooses it.
- Ages are taken on the contest date, and the average is rounded down.
- A routine never competes more than one age group below its oldest dancer.
- A routine stays in the contest that it was entered in, and with the person who entered it.
- A cast has at least one dancer, all from the roster, and nobody is in it twice.
- A cast change never moves a routine to a division that the person wasn't shown first.

Scores and results:
- Only a judge scores, never before the contest date, and never a routine that they entered.
- A routine has one score, which only the judge who gave it can correct.
- Once a routine is scored, its cast and division can't change, it can't be withdrawn, and its score can't be taken away.
- Once any routine is scored, the contest's date and time zone can't change.
- Every scored routine earns a band on its own score, whatever the others get.
- A division with two or more entries has a winner once they're all scored, and nobody in it scored higher. A lone entry doesn't win.
- Results are published only when every routine is scored, and no score, routine or running order changes after that.

## Other rules
- The contest date is chosen from today to two years ahead. "Today" is in the contest's time zone.
- A dancer who was born on February 29 turns a year older on March 1 in other years.
- Two dancers can't have the same name, since teachers choose by name. Capitals, extra spaces and the shape of an apostrophe don't tell two names apart, but accents do.
- A birth date is refused if it's in the future, or makes the dancer over 21 today.
- A pasted list of dancers takes dates year first, and adds nobody if any line is wrong. A name may take several columns, but then can't have a digit, so a line with an age or a second date is refused.
- A dancer can't be taken off the roster while they're in a cast, until the results are published. The results then list them as "A former dancer".
- A judge's unsaved card, a new routine and a change of cast stay on the device until they're saved or discarded, or the person signs out. A birth date that's being typed never does.
- A routine's style has no bearing on its division.
- If a change by the director moves a routine, its teacher gets a notice on their first screen until they dismiss it.
- A new entry goes last in the running order. A dancer who is in two routines in a row is flagged as a quick change.
- A routine that won't be danced has to be withdrawn before the results can be published. Publishing can't be undone.
- A scored routine's title and style can still be corrected, until the results are published.
- One contest is held at a time. Once its results are published, the director can set up the next, which keeps the roster and the earlier results.
