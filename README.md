# Dance Showcase

A web app for a studio's children's dance contest. It puts each routine in a division by the size and average age of its cast, and shows when a substitution would move it.

- **The director** sets the date, keeps the roster and its birth dates, replaces an absent dancer in all their routines at once, arranges the running order with its timing and breaks, clears a score that went on the wrong sheet, and publishes the results.
- **Teachers** enter routines until scoring begins, and watch the division take shape as they choose a cast. For each dancer they see which stand-ins would keep the routine where it is, and before a change is saved, what it would do to the timetable. Afterward they read the judge's comments and print certificates.
- **A judge** scores on the day, unless they have a routine in the contest. Each routine earns bronze, silver or gold, and a division with several entries gets a winner.
- **All of them** can read and print the timetable, and a call sheet for each dancer to take home.

[NOTES.md](NOTES.md) has the rules, and the choices that the brief left open.

## Starting it
It's written in Stet, and its tests and `--watch` need Node 22.15 or later.

    ADMIN_EMAIL=you@example.com ADMIN_PASSWORD=a-long-password stet run --watch

Open http://127.0.0.1:8081, sign in as the director, and set up the contest. Choose today's date if you want to try scoring. Invite teachers and a judge from People. With no mail settings, their links are printed in the terminal. Anyone else who joins sees nothing until a director gives them a role. Directors can demote or disable each other.

    stet prove             # proves the claims
    stet test --scripts    # runs the tests, and the built server (this also needs Python 3)
    slow/planted_edits.py  # checks that the proofs refuse code that moves a routine unwarned
    stet accept            # records the saved types, after they change

share/ has the rules for ages, divisions, awards and times, which the server and the page both use. src/ is the server: start with state.stet, rules.stet and access.stet. site/ is the page.

## What's proved
The proofs take on trust Stet's libraries, which store the rows, know the time zones and say who is signed in. They're about calls that return, so they don't rule out a panic.

**The sums,** for every input (share/):
- An age is the number of birthdays that a dancer has had by the given day.
- A cast's division follows from its size and its average age, rounded down. It's never more than one age group below any of its dancers, or above all of them.
- A score earns the best band that it reaches.
- In a timetable, each item is due when the one before ends, plus the changeover between two routines. Nothing overlaps, every dancer has the changing time between routines, and no routine waits longer than that needs.

**What the server sends** (src/by_the_book.stet has the definitions):
- Each routine in the program, on its own screen, on the judge's desk and in the results has its whole cast, and the division that all their ages on the contest date give. Once it's published, it has the division that it was scored in.
- Anyone who has a role is sent every routine in the contest's program, and someone without one is sent none.
- The results have each of the contest's routines once, with the sum of its marks. A routine is a winner just when it has a rival in its division, and every rival has been scored no higher. So a tie is shared.
- A judge and the director are always sent the results, and a teacher just when they're published.
- Anyone who has a role is sent the timetable, and nobody else. It has each of the contest's routines exactly once, and is timed as above from the saved casts, lengths, breaks and settings. The desk is sent the same timetable, and a routine's screen its own place in its contest's. That no break is left out or repeated is only tested.

These stop at the server's reply. Drawing it, which includes each band, each clock time and the call sheets, is only tested. So are names, titles, the order of a list (the running order too), whom a wait names, the ages in the roster, a routine's list of rivals, and the director's previews of a new date.

**Every change that the server can make,** including any that's added later (src/rules.stet):
- A new cast is one that a page sent for that routine, and lands in the division that the page sent with it. Only the director's can be sent in a replacement's list. The two come in a `calls.Seen`, which src/main.stet forbids the server to make, so a mutation that works them out for itself is refused in any file. That wouldn't stop code that forged one by decoding it, or sent an earlier one again for the same routine or a new one. That the page really shows the division first is only tested.
- Until the results are published, everyone in a cast has a birth date on the roster, and the division that a routine was scored in fits its cast's ages.
- Once a routine has been scored, its cast, division and length stay as they are, even if the score is cleared. It can't be withdrawn while it has a score, and after a clearing only the director can withdraw it.
- While the contest has a routine that was scored, even one that was cleared, only the director enters a routine, and the contest's date and time zone don't change.
- Only a judge scores, and only the same judge corrects it. Only the director clears a score.
- Nobody gives or corrects a score in a contest where they have a routine, or enters a routine in one where their score stands. Data from an earlier release may already have someone who did both.
- A contest's starting time is saved as the start of its date in its time zone, and nothing is scored before that.
- Only the director changes the contest, the running order, its settings and breaks or the roster, and only its teacher or the director changes a routine.
- A routine stays with its contest and the person who entered it, and a running order is saved with only its own contest's routines and breaks.
- Results are published only when every routine has a score, and one contest is held at a time.
- A published contest, its routines, its scores, its running order, its settings and its breaks never change. Its times are worked out from those, and that nothing else moves them is only tested.

To these rules a cast is a list of entries on the roster, and not of names. So they let the director rename a dancer in a scored or published routine, which changes the results and the certificates (NOTES.md). A person is an account to them, so they can't tell if someone has two. A server that refused every change would keep them too. That fair changes are accepted is only tested.

**What's saved:** a new contest's date, a new dancer's birth date and a first score's marks are saved as they were sent, and a corrected birth date or score as the reply says. Clearing removes just that routine's score, and only if its marks, comment and revision are those that the director's page sent back. That each change gives a score a new revision is only tested. So are reading a pasted list, merging a correction and changing the contest's date.

**Replacing a dancer** (src/replacements.stet):
- Only the director is sent the list, or can save it.
- The list has each of the dancer's routines in this contest once, and no other, with its cast and division. One is left alone just when it has the stand-in already or was ever scored. Each other has the stand-in in the dancer's place, and the division that this cast's ages give.
- A list is only saved if all of that is still true of it. Then each cast that it proposed is saved, and no other routine changes. Nor does a title, style or length, who is on the roster, the running order or the timing.

A refused call saves nothing, since Stet's store discards its edits. That a list which is still right is accepted is only tested. So are the order of its lines, the reason that it gives for leaving one alone, how the show's end would move, and who has a Replace button.

**Arranging** (src/running_order.stet) only reorders the items that it's given, and leaves in place each break and everything up to the last routine that was scored. Finding which routines were scored, choosing among the rest and saving the order are only tested.

**Secrets** (src/privacy.stet and src/state.stet):
- No reply or refusal from the queries about the contest tells anyone but the director more of a birth date than the age on the contest date, and the divisions that follow. A judge gets only the divisions.
- Nor does one tell a teacher anything of a score's marks, comment or judge before the results are published. They do see that it was scored or cleared. Afterward, they learn only the total of someone else's routine.
- Code outside src/state.stet can only read a birth date, or try out another birth date or contest date, for a caller whom src/access.stet says is the director. This covers queries that are added later.

The first two cover the queries that src/privacy.stet lists, which are all of today's that read the contest. They take the dancers' names and the roster's order to be public, so it's only tested that a pasted list gives no birth date away through those. They say nothing of how long a reply takes. Each is about one moment, so a teacher who sees ages on several contest dates can still narrow down a birthday (NOTES.md). Mutations' replies, and what a new method in src/state.stet might give away, are only tested.

## What's checked at run time
- Each rule about changes is also checked on every save. That only the director sets someone else's name is checked there, and not proved.
- A release doesn't start unless the contests, casts and scores that it finds agree with one another. The proofs about divisions and winners rest on that.
- A cast has at least one dancer and nobody twice, and marks, lengths, settings and breaks are in range. Their types refuse anything else.

## What's only tested
- The rest of who can see what. Tests play a scene twice with a different birth date, age, score or comment, and compare what outsiders are sent by every export. One follows a birthday through a postponement, scoring, publishing and the next contest. Another tries every call as each role.
- Everything on the page, including the warnings, the stand-ins, the advice on waiting, how spans of time are written, the certificates, the question before a score is cleared, and the reasons why someone can't enter or score.
- The limits on dates and names, and the notices to teachers.
- That an unsaved card or cast outlasts a reload or a link.
- Out-of-date screens, simultaneous changes, lost replies and restarts.
- A contest of 1,000 dancers and 500 routines on the built server, against separately worked answers. Publishing sends about 100 bytes for each routine, so a contest of over some 15,000 couldn't be published. It also replaces a dancer who is in all 500. That sends about 70 bytes for each place in those casts, so it would be refused at some 25,000 places.

Printing has only been looked at in a browser's print styles, and not on paper. That each call sheet starts a page was checked by hand, by counting a PDF's pages.

## Parts of the page
It uses Stet's look, data_table, sortable, combobox, dialog, menus, toasts, tooltips, avatar and icons. It leaves these:
- data_table for the board of divisions, which is a grid of cards and not rows of records. Results and People stay short lists, with nothing to sort or filter. So do the call sheets, and the timetable is a sortable list, whose order is its meaning.
- panes for the judge's desk, since its two columns need no resizing, and stack on a phone.
- tabs, since each screen has its own address, and shortcuts, since a score takes only Tab and Enter.

## Putting it online
Stet's pages are experimental.

For a hosting service, run `stet release --verify --target x86_64-linux-gnu` and then `stet deploy docker`, which adds a Dockerfile and out/backup. Ship everything in out/, and give it these settings. `stet doc DEPLOY BACKUPS` has the rest.
- HOST=0.0.0.0 serves other machines, and PORT is 8080 by default. HOSTS lists the names that people call it by, separated by commas, such as showcase.example.com or a router's nas.lan or nas.fritz.box. The server refuses any other, apart from an address or a local name such as localhost.
- STET_BEHIND_PROXY=https says that a proxy in front of it handles TLS. With no proxy, as on a local network, set it to `none`. Passwords and cookies then travel unencrypted.
- DATA is the folder that it saves in, which has to be on a disk that lasts. It holds children's birth dates unencrypted, so guard it and its backups. A cleared score is gone from the app, but can stay in its log and in backups. After the first start, set DATA_THERE=1, so that it won't start empty if that disk is missing. Back it up with `out/backup --from FOLDER --to NEW_FOLDER`, and never with cp.
- ADMIN_EMAIL and ADMIN_PASSWORD add the director. Use an address that's yours, since its mail can reset the password. If no director can sign in, a new address adds another.
- SMTP is the mail relay's HOST:PORT, and SMTP_LOGIN is user:password@HOST if it needs a login. MAIL_FROM is the sender's address, and SITE_URL is where a mail's links lead.
