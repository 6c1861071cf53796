# Dance Showcase

A web app for a studio's children's dance contest. It puts each routine in a division by the size and average age of its cast, and shows when a substitution would move it.

- **The director** sets the date, keeps the roster and its birth dates, replaces an absent dancer in all their routines at once, arranges the running order with its timing and breaks, clears a score that went on the wrong sheet, and publishes the results.
- **Teachers** enter routines until scoring begins, and watch the division take shape as they choose a cast. For each dancer they see which stand-ins would keep the routine where it is, and before a change is saved, what it would do to the timetable. Afterward they read the judge's comments and print certificates.
- **A judge** scores on the day, unless they have a routine in the contest. Each routine earns bronze, silver or gold, and a division with several entries gets a winner.
- **All of them** can read and print the timetable, and a call sheet for each dancer to take home.

[NOTES.md](NOTES.md) has the rules, and the choices that the brief left open.

## Starting it
It's written in Stet, and its tests and `--watch` need Node 22.15 or later.

    ADMIN_EMAIL=you@example.com ADMIN_PASSWORD=a-long-password stet run --watch

Open http://127.0.0.1:8081, sign in as the director, and set up the contest. Choose today's date if you want to try scoring. Invite teachers and a judge from People. With no mail settings, their links are printed in the terminal. Anyone else who joins sees nothing until a director gives them a role. Directors can demote or disable each other. An invitation still works after the director who sent it has been disabled, until another director withdraws it. Publishing can't be undone.

    stet prove             # proves the claims
    stet test --scripts    # runs the tests, and the built server (this also needs Python 3)
    slow/planted_edits.py  # checks that the proofs refuse code that moves a routine unwarned
    stet accept            # records the saved types, after they change

share/ has the rules for names, ages, divisions, awards and times, which the server and the page both use. src/ is the server: start with state.stet, rules.stet and access.stet. site/ is the page.

## What's proved
The proofs trust Stet's libraries to store the rows, know the time zones and say who is signed in. They don't rule out a panic. They go by an account and the role that it has now, so they can't tell if someone has two accounts. That only a director gives out roles is only tested.

They cover what the server saves and sends. Everything that the page draws is only tested, including each band, clock time, warning and call sheet. So is the order of any list, even the running order, and that a fair change is accepted.

**The sums,** for every input (share/):
- An age is the number of birthdays that a dancer has had by the given day.
- A cast's division follows from its size and its average age, rounded down, but is lifted to one age group below its oldest dancer if it would be lower. It's never above that dancer's group.
- A score earns the best band that it reaches.
- In a timetable, each item is due when the one before ends, plus the changeover between two routines. Nothing overlaps, every dancer has the changing time between routines, and no routine waits longer than that needs.

**What the server sends** (src/by_the_book.stet has the definitions):
- A routine has its whole cast, and the division that their ages on the contest date give. Once it's published, it has the division that it was scored in. This is proved for the Divisions and Routines screens, a routine's own screen, the judge's desk and the results.
- The list of routines and the timetable each have every routine in the contest. Anyone who has a role is sent them, and nobody else.
- The timetable has each routine just once, and is timed as above from the saved casts, lengths, breaks and settings. The desk and a routine's own screen are sent the same times.
- The results have each routine once, with the sum of its marks. A routine wins just when it has a rival in its division, and every rival has been scored no higher. So a tie is shared.
- A judge and the director are always sent the results, and a teacher just when they're published.

These parts of the replies are only tested:
- Names, titles, the ages in the roster, a routine's list of rivals, and the director's previews of a new date.
- In the running order and the call sheets: which routine's details go beside each time, whom a wait names, and that no break is left out or repeated.
- That someone with no role can't open a single routine or the desk.

**Every change that the server can make,** including any that's added later (src/rules.stet):
- A new cast is one that a page sent for that routine, and lands in the division that the page sent with it. Only the director can send casts in a replacement's list. The server can't make up such a request (src/main.stet), unless its code forges one by decoding it or reuses an earlier one.
- Until the results are published, everyone in a cast has a birth date on the roster, and a scored routine's division fits its cast's ages.
- Once a routine has been scored, its cast, division and length stay as they are, even if the score is cleared. It can't be withdrawn while it has a score, and after a clearing only the director can withdraw it.
- While the contest has a routine that was scored, even if that was cleared, only the director enters a routine, and the contest's date and time zone don't change. A teacher can still recast and rename a routine that was never scored.
- Only a judge scores, and only the same judge corrects it. Only the director clears a score.
- Nobody gives or corrects a score in a contest where they have a routine, or enters a routine in one where their score stands. Data from an earlier release may already have someone who did both.
- Nothing is scored before the contest date begins in the contest's time zone.
- Only the director changes the contest, the roster, the running order, the timing or the breaks. Only its teacher or the director changes a routine.
- A routine stays with its contest and the person who entered it. A running order is saved with only its own contest's routines and breaks.
- Results are published only when every routine has a score, and one contest is held at a time.
- A published contest never changes, and nor do its routines, scores, running order, timing or breaks. That its times then stay the same is only tested.

These rules don't lock a dancer's name. The director can rename a dancer in a scored or published routine, or remove one after publishing, and either changes the results and the certificates.

**What's saved:**
- A cast, a new contest's date, a new dancer's birth date and a first score's marks are saved as they were sent.
- A pasted list never puts a digit in a name. That means 0 to 9 in any script, and not a sign such as ² or a number that's spelled out.
- Clearing removes just that routine's score, and only if it's the one that the director's page sent back. That it notices a score which was changed and then changed back is only tested.

A corrected birth date or mark is saved as the reply says, but that it's what was typed is only tested. So are the rest of reading a pasted list, changing the contest's date, and saving a comment, a title, a length, the timing or a break.

**Replacing a dancer** (src/replacements.stet):
- Only the director is sent the list, or can save it.
- The list has each of the dancer's routines in this contest once, and no other, with its cast and division.
- A routine is left alone just when it has the stand-in already or was ever scored. In each other, the stand-in takes the dancer's place, and the list has the division that the new cast's ages give.
- A list is only saved if all of that is still true of it. Then each cast that it proposed is saved, and no other routine changes. Nor does a title, style or length, who is on the roster, the running order or the timing.

A refused call saves nothing, since Stet's store discards its edits. The reason that the list gives for leaving a routine alone is only tested. So is how the show's end would move, and a save doesn't check that this is still right.

**Arranging** (src/running_order.stet) loses and repeats nothing. It leaves in place each break, and everything up to the last routine that was scored. Finding which routines were scored, choosing among the rest and saving the order are only tested.

**Secrets** (src/privacy.stet and src/state.stet):
- A teacher is sent no more of a birth date than the age on the contest date, and the divisions that follow. A judge is sent only the divisions.
- Before the results are published, a teacher is sent nothing of a score's marks, comment or judge. They do see that it was scored or cleared. Afterward, they get only the total of someone else's routine.
- Only the director's calls can read a birth date, or try out another birth date or contest date. This covers queries that are added later, but not a new method in src/state.stet.

The first two cover the replies and refusals of every query that reads the contest today. The replies to changes are only tested, and nothing covers how long a reply takes. The secrets have these limits:
- Names aren't secret, so a date or an age that gets into one is shown to everyone. A pasted name can't have a digit, but a typed one can, and so may one that an earlier release saved.
- Every column before a pasted line's date becomes the name. So a column of notes, such as "peanut allergy", is shown to everyone.
- The roster's order isn't secret. That it doesn't follow a pasted list's birth dates is only tested.
- A teacher who sees ages on several contest dates can narrow down a birthday.
- A judge or a director sees every score at once, even if they have a routine in the contest.

## What's checked at run time
- Each rule about changes is also checked on every save. That only the director sets someone else's name is checked there, and not proved.
- A release doesn't start unless the contests, casts and scores that it finds agree with one another. The proofs about divisions and winners rest on that.
- A cast has at least one dancer and nobody twice, and marks, lengths, settings and breaks are in range. Their types refuse anything else.

## What's only tested
- The rest of who can see what. Tests play a scene twice with a different birth date, age, score or comment, and compare what outsiders are sent by every export. One follows a birthday through a postponement, scoring, publishing and the next contest. Another tries every call as each role.
- Everything on the page, including the warnings, the stand-ins, the advice on waiting, how spans of time are written, the certificates, the question before a score is cleared, and the reasons why someone can't enter or score.
- The limits on dates and names, which names count as the same, finding a dancer by name, and the notices to teachers.
- Searching Routines. A number can also list routines that don't have it: `2` lists every Junior routine.
- That an unsaved card or cast outlasts a reload or a link.
- That the desk points out each unsaved correction. Only the judge's own device knows of one, so it doesn't stop the director from publishing the score that was saved. Nor does it end if the same marks are saved from another device.
- That "Keep the cast" keeps it on a slow connection, and can't be pressed once the swap has been sent. If the page is reloaded meanwhile, or gives up on an answer, it says that a change may not have been saved. Opening Swap again and keeping the cast doesn't take that one back.
- Out-of-date screens, simultaneous changes, lost replies and restarts.
- A contest of 1,000 dancers and 500 routines on the built server, against separately worked answers. Publishing sends about 100 bytes for each routine, so a contest of over some 15,000 couldn't be published. It also replaces a dancer who is in all 500. That sends about 70 bytes for each place in those casts, so it would be refused at some 25,000 places.

Printing has only been looked at in a browser's print styles, and not on paper. That each call sheet starts a page was checked by hand, by counting a PDF's pages.

## Parts of the page
It uses Stet's look, data_table, sortable, combobox, dialog, menus, toasts, tooltips, avatar and icons. It leaves these:
- data_table for the board of divisions, which is a grid of cards and not rows of records. Results and People stay short lists, with nothing to sort or filter. So do the call sheets, and the timetable is a sortable list, whose order is its meaning.
- panes for the judge's desk, since its two columns need no resizing, and stack on a phone.
- tabs, since each screen has its own address, and shortcuts, since a score takes only Tab and Enter.

## Putting it online
Stet's pages are experimental.

For a hosting service, run `stet release --verify --target x86_64-linux-gnu` and then `stet deploy docker`, which adds a Dockerfile and out/backup. Ship everything in out/, and give it these settings. `stet doc DEPLOY BACKUPS` has the rest.
- HOST=0.0.0.0 serves other machines, and PORT is 8080 by default. HOSTS lists the names that people call it by, separated by commas, such as showcase.example.com or a router's nas.lan or nas.fritz.box. The server refuses any other, apart from an address or a local name such as localhost.
- STET_BEHIND_PROXY=https says that a proxy in front of it handles TLS. With no proxy, as on a local network, set it to `none`. Passwords and cookies then travel unencrypted.
- DATA is the folder that it saves in, which has to be on a disk that lasts. It holds children's birth dates unencrypted, so guard it and its backups. A cleared score is gone from the app, but can stay in its log and in backups. After the first start, set DATA_THERE=1, so that it won't start empty if that disk is missing. Back it up with `out/backup --from FOLDER --to NEW_FOLDER`, and never with cp.
- ADMIN_EMAIL and ADMIN_PASSWORD add the director. Use an address that's yours, since its mail can reset the password. If no director can sign in, a new address adds another.
- SMTP is the mail relay's HOST:PORT, and SMTP_LOGIN is user:password@HOST if it needs a login. MAIL_FROM is the sender's address, and SITE_URL is where a mail's links lead.
