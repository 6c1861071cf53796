# Reviews

## 2027-01-09, at afdf67b
Two small bugs, both in the names on the roster. I found none in divisions, scores, times or replacements.

### Bugs
**1. A pasted line with a second date or an age is accepted, if no comma or tab sets that off from the name.**
- Input: on Dancers, the director chooses "Paste a list" and adds `Zoe Park 2015-03-24, 2023-09-01`, which is a name, a birth date and the day she joined. Or they add `Zed Park (9)`, a tab and `2017-03-24`.
- Right answer: the list is refused. NOTES.md says that "a line with an age or a second date is refused", that only the director sees birth dates, and that a judge sees no age.
- What it did: it added both, with no warning. The first is named "Zoe Park 2015-03-24" and is 3, not 11, so her solo went into Mini Solo. A teacher's cast picker, the judge's list of routines and her call sheet all have her birth date. The judge and the call sheet also get "Zed Park (9)".

**2. Two dancers can have names that differ only in the shape of an apostrophe.**
- Input: the director adds `Sam van ’t Hof` and then `Sam van ‘t Hof` (U+2019, and then U+2018, which smart quotes give at the start of a word). The same goes for `'Alohi Kane` and `‘Alohi Kane`, and for `Mia O'Brien` and `Mia OʼBrien` (U+02BC).
- Right answer: the second is refused as already on the roster, as `Mia O’Brien` is. NOTES.md says that "the shape of an apostrophe" doesn't tell two names apart.
- What it did: it added both, and a teacher's cast picker offers "Sam van ‘t Hof, 11" above "Sam van ’t Hof, 11". If that's one child, they can be cast under both, and the timetable takes them for two dancers.

### For the owner to decide
I saw each of these. They follow the rules as written, but could hurt someone. The names are those of TICKET.md's cases.
- **Should a cleared score stop a replacement?** Jo puts marks on Firefly's sheet by mistake, and the director clears them. If its dancer then falls ill, Replace leaves Firefly alone, though it hasn't been danced. Either the wrong child gets its certificate, or the director withdraws it and enters it again as their own.
- **Should someone who has a routine see its rivals' marks early?** Bo was made a judge while he had routines. He couldn't score, but could read the marks and comment on Ann's Firefly before publishing. A director who has a routine can too.
- **Should a teacher be able to get round the closed entries?** After Firefly was scored, Ann gave Comet its title, length and cast. The judge then had a second Firefly to score, with the same dancer.
- **Should a replacement stop if the show's end has changed?** The list for Fay in place of Dee said that the show would end at the same time. Bo then put Fay in Storm, which isn't in that list. Saving the list as it was went through, and made the show end 8 min later. An open page refreshes that line, but doesn't stop the press.
- **Should removing a dancer warn about their certificates?** After publishing, the question says only that the name and birth date will leave the roster. Removing Cal took away Cal's certificate for good, and adding Cal again didn't bring it back.

### What I tried
All of it was on the built server, by its calls or in Chromium.
- 3,600 random steps over 12 contests, against a separate model of divisions, times, waits, arranging, replacements, notices and winners. They had ties, birthdays a day either side of the contest, each setting at its limits, cleared scores and about 200 kills and restarts. Each contest was then published, and followed by another. Everything agreed.
- A replacement that was sent twice, or by a teacher, a judge, someone with no role or a visitor. Its list changing twice while it was open, a double click on Save, and a replacement while a teacher was confirming a swap.
- A judge's card with odd marks, and a score that was cleared and given again while a correction was unsaved.
- Two directors demoting each other at once, and an invited person joining without their link.
- The years 0 and 9999, old names for time zones, a browser in another zone, blank-looking names, and pasted lists with a byte order mark, quotes, repeats and extra columns.
- 1,000 dancers and 500 routines, where each screen that I timed opened in about a second or less. A routine with a cast of 500 took 5 seconds. I also counted the printed pages of call sheets and certificates, on A4 and Letter, and replaced a dancer in 40 routines at a phone's size.

## 2027-01-09, a second review, at a201e42
Three small bugs, all on the page. I found no lost data, no leak of a birth date or a score, and no wrong division. The code hasn't changed since the review above, so its two bugs are still open. The names are those of TICKET.md's cases.

### Bugs
**1. The cast picker and Replace say that nobody has a name which is on the roster.**
- Input: the director pastes a spreadsheet's columns of first name, last name and birth date: `Mia`, a tab, `Park`, a tab and `2015-03-24`. Ann then types `Mia Park` in a new routine's Cast, or the director types it in Replace's Stand-in.
- Right answer: "Mia Park, 11" is offered. That's how the page writes her name, and the search on Dancers finds her by it. NOTES.md allows a name in several columns, and says that extra spaces don't tell two names apart.
- What it did: she's offered for `Mia`, and is gone from the space onward. The cast picker says "Nobody else on the roster has that name." Yet adding `Mia Park` is refused, as "already on the roster". So nobody in a class that was pasted this way can be found by their full name.
- The same goes for a name that was saved with two spaces in it, and for a whole name that's typed with a space after it, as a phone's keyboard adds. `Dee ` doesn't find Dee.

**2. On a slow connection, a swap is saved after "Keep the cast" is pressed.**
- Input: with replies delayed by a second, Ann opens Firefly, presses Swap beside Dee and then "Fay, 11". Half a second later she presses "Keep the cast".
- Right answer: Firefly keeps Dee, since that's what the button says, and no change had been sent yet. Or else the button isn't offered once it's too late.
- What it did: the dialog closed with Dee still in the cast, and the page then sent the change. Firefly had Fay, and a toast said "The cast is saved."

**3. Searching Routines for a number lists routines that don't have it.**
- Input: Ann enters "20 Below" for Jun, and searches Routines for `20`.
- Right answer: just 20 Below, since no other row has a digit in it.
- What it did: it listed Firefly and Comet too, above 20 Below. Searching for `2` listed every Junior routine.

### For the owner to decide
I saw each of these. They follow the rules as written, but could hurt someone.
- **Should the desk point out a correction that wasn't saved?** Jo changed Firefly's marks from 70 to 90, saw "Gold 90" on the card, and opened the next sheet without pressing "Correct the score". The list still had "Silver 70", but nothing warned of the unsaved card, and the desk said "There's nothing left for you to score." It was published as 70, which can't be undone.
- **Should a pasted column of notes become part of a name?** `Noa Levi`, `peanut allergy` and `2015-03-24`, with tabs between them, were added with no warning or preview. The judge's sheet and her call sheet then had "Noa Levi peanut allergy".
- **Should disabling a director end the invitations that they sent?** Gil invited Hy as a director, and was then disabled. Hy's link still worked, and Hy could read every birth date. The remaining director has to notice the invitation on People, and withdraw it.

### What I tried
All of it was on the built server, by its calls or in Chromium.
- Upgrading from four earlier releases, back to the first that recorded its saved types. Each had a published contest, a removed dancer, a half-scored contest and a judge's open card. I then replaced, cleared, arranged, published and restarted, and nothing was lost. The three oldest refuse to start on the newer data.
- A data file that was cut short, emptied or had a byte changed, and a second server on the same folder. Each was refused, or reported in the log. A removed dancer's name was gone from the files after a clean restart.
- Invitations that were repeated with another role, disabled, withdrawn or sent to a member's address in capitals. A reset link after a change of password, and ADMIN_EMAIL set to a teacher's address, which didn't promote them.
- Demoting and disabling a director whose page showed birth dates, going Back after signing out, and a teacher signing in where a judge had left unsaved marks.
- Scoring, swapping and dragging the running order while offline or on a slow connection, two swaps that overlapped, one judge on two devices, and an unsaved cast that outlasted a replacement.
- Going Back while a question was open, double clicks on Swap, dates typed with two or six digits in the year, and dragging while a routine was being entered.
- Searching with accents, curled apostrophes and odd spaces. Printing from dark mode, a certificate with a name and a title near their limits, browsers in three other languages, and a screen 340 pixels wide.
