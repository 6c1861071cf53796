# Reviews

## 2027-01-09, at afdf67b
Two small bugs, both in the names on the roster. I found none in divisions, scores, times or replacements.

### Bugs
**1. A pasted line with a second date or an age is accepted, if no comma or tab sets that off from the name.**
- Input: on Dancers, the director chooses "Paste a list" and adds `Zoe Park 2015-03-24, 2023-09-01`, which is a name, a birth date and the day she joined. Or they add `Zed Park (9)`, a tab and `2017-03-24`.
- Right answer: the list is refused. NOTES.md says that "a line with an age or a second date is refused", that only the director sees birth dates, and that a judge sees no age.
- What it did: it added both, with no warning. The first is named "Zoe Park 2015-03-24" and is 3, not 11, so her solo went into Mini Solo. A teacher's cast picker, the judge's list of routines and her call sheet all have her birth date. The judge and the call sheet also get "Zed Park (9)".

**2. Two dancers can have names that differ only in the shape of an apostrophe.**
- Input: the director adds `Sam van ’t Hof` and then `Sam van ‘t Hof` (U+2019, and then U+2018, which smart quotes give at the start of a word). The same goes for `'Alohi Kane` and `‘Alohi Kane`, and for `Mia O'Brien` and `Mia OʼBrien` (U+02BC).
- Right answer: the second is refused as already on the roster, as `Mia O’Brien` is. NOTES.md says that "the shape of an apostrophe" doesn't tell two names apart.
- What it did: it added both, and a teacher's cast picker offers "Sam van ‘t Hof, 11" above "Sam van ’t Hof, 11". If that's one child, they can be cast under both, and the timetable takes them for two dancers.

### For the owner to decide
I saw each of these. They follow the rules as written, but could hurt someone. The names are those of TICKET.md's cases.
- **Should a cleared score stop a replacement?** Jo puts marks on Firefly's sheet by mistake, and the director clears them. If its dancer then falls ill, Replace leaves Firefly alone, though it hasn't been danced. Either the wrong child gets its certificate, or the director withdraws it and enters it again as their own.
- **Should someone who has a routine see its rivals' marks early?** Bo was made a judge while he had routines. He couldn't score, but could read the marks and comment on Ann's Firefly before publishing. A director who has a routine can too.
- **Should a teacher be able to get round the closed entries?** After Firefly was scored, Ann gave Comet its title, length and cast. The judge then had a second Firefly to score, with the same dancer.
- **Should a replacement stop if the show's end has changed?** The list for Fay in place of Dee said that the show would end at the same time. Bo then put Fay in Storm, which isn't in that list. Saving the list as it was went through, and made the show end 8 min later. An open page refreshes that line, but doesn't stop the press.
- **Should removing a dancer warn about their certificates?** After publishing, the question says only that the name and birth date will leave the roster. Removing Cal took away Cal's certificate for good, and adding Cal again didn't bring it back.

### What I tried
All of it was on the built server, by its calls or in Chromium.
- 3,600 random steps over 12 contests, against a separate model of divisions, times, waits, arranging, replacements, notices and winners. They had ties, birthdays a day either side of the contest, each setting at its limits, cleared scores and about 200 kills and restarts. Each contest was then published, and followed by another. Everything agreed.
- A replacement that was sent twice, or by a teacher, a judge, someone with no role or a visitor. Its list changing twice while it was open, a double click on Save, and a replacement while a teacher was confirming a swap.
- A judge's card with odd marks, and a score that was cleared and given again while a correction was unsaved.
- Two directors demoting each other at once, and an invited person joining without their link.
- The years 0 and 9999, old names for time zones, a browser in another zone, blank-looking names, and pasted lists with a byte order mark, quotes, repeats and extra columns.
- 1,000 dancers and 500 routines, where each screen that I timed opened in about a second or less. A routine with a cast of 500 took 5 seconds. I also counted the printed pages of call sheets and certificates, on A4 and Letter, and replaced a dancer in 40 routines at a phone's size.
