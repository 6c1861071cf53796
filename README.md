# Dance Showcase

This is a web app for a studio's children's dance contest. It puts each routine in a division by the size and average age of its cast, and warns before a substitution would move it.

The director keeps the roster, sets the running order and publishes the results. Teachers enter routines and choose their casts. On the day a judge scores them, so that each earns bronze, silver or gold, and each division with several entries gets a winner. The app also prints the timetable, call sheets and certificates.

[SPEC.md](SPEC.md) is the brief, [NOTES.md](NOTES.md) has the rules, and [AGENTS.md](AGENTS.md) says how to work on the code.

## Running a contest
The app is written in Stet, and its tests and `--watch` need Node 22.15 or later. Start the server:

    ADMIN_EMAIL=you@example.com ADMIN_PASSWORD=a-long-password \
      SMTP=log SITE_URL=http://127.0.0.1:8081 stet run --watch

1. Open http://127.0.0.1:8081, and sign in with that address and password. You're the director. Give the contest a name and today's date, and press **Set up the contest**.
2. On **Dancers**, press **Paste a list**. Paste what this command prints, which is three dancers aged 9, 10 and 15, and press **Add them**.

       y=$(date +%Y); printf '%s-01-01\n' "Dee, $((y-9))" "Eli, $((y-10))" "Jun, $((y-15))"

3. On **Routines**, press **Enter a routine**, as a teacher would. Call it Firefly, choose Dee for its cast, and press **Enter it**. It's in Junior Solo.
4. Press **Swap** beside Dee. Eli would keep Firefly where it is, but Jun wouldn't. Press **Jun, 15**, and you're asked "Move it to Senior Solo?" Press **Save and move it**.
5. On **People**, press **Invite someone**, and invite Jo, at jo@example.com, as a judge. `SMTP=log` prints her link in the terminal, in place of mailing it. Open it in a private window, choose a password, and sign in as her.
6. As Jo, go to **Scoring** and press **Start scoring**. Give marks of 35, 26 and 24, and press **Save and go on**.
7. As the director, go to **Results**, press **Publish the results**, and confirm. Firefly has Gold 85 in Senior Solo, where it's the only entry, so there's no winner. Publishing can't be undone.

## What's proved
    stet prove             # proves the claims
    slow/planted_edits.py  # checks that the proofs refuse code that moves a routine unwarned

The proofs cover what the server works out, saves and sends, but not what the page draws. They don't rule out a panic. They trust Stet's libraries to store the rows, discard a refused call's edits, know the time zones and say who is signed in.

**A division follows from its cast** (src/by_the_book.stet has the definitions).
- In the lists of routines, at the desk, in the results and on its own screen, a routine is sent with its whole cast, in the division that their number and ages on the contest date give. The average is rounded down, and a routine is never above its oldest dancer's age group, or more than one below it. A published routine stays where it was scored.
- A new cast is saved as a page sent it, and lands in the division that the page sent with it.

**No change can break these rules,** even one that's added later. They're the main ones in src/rules.stet, which checks them on every save too.
- Only the director changes the contest, the roster or the running order and its timing. Only its teacher or the director changes a routine.
- Only a judge scores, never before the day, and never in a contest where they have a routine. Only the same judge corrects a score, and only the director clears one.
- A score locks a routine's cast, division and length, even if it's cleared. While any routine is locked, only the director enters routines, and the contest's date is fixed.
- Results are published only when every routine has a score, and the contest's routines, scores, order and timing never change afterward. One contest is held at a time.

**The results follow from the marks.**
- A first score's marks are saved as they were sent. Clearing removes just the score that the director's page sent back.
- The results have each routine once, with the sum of its marks, and a score earns the best band that it reaches.
- A routine wins just when it has a rival in its division and every rival has been scored no higher, so a tie is shared.

**The times follow from the saved casts, lengths, breaks and settings.**
- Anyone who has a role is sent every routine, each with one time, which the desk and its own screen get too.
- Each routine or break is due when the one before ends, plus the changeover between two routines. Nothing overlaps, every dancer has the changing time, and no routine waits longer than that needs.
- Arranging loses and repeats nothing. It leaves in place each break, and everything up to the last routine that it finds locked.

**Replacing a dancer does what its list shows** (src/replacements.stet).
- Only the director gets the list, which has just that dancer's routines in this contest. The stand-in takes their place in each that isn't locked and doesn't have the stand-in already.
- The list is only saved if it's still right. Then each cast that it proposed is saved, in the division that it showed, and no other routine changes.

**Birth dates and scores are kept secret** (src/privacy.stet). The first two points cover the replies and refusals of every query that reads the contest today.
- A teacher is sent no more of a birth date than the age on the contest date, and the divisions that follow. A judge is sent only the divisions.
- Before publishing, a teacher learns only that a routine was scored or cleared. Afterward they get the results, with only the total of someone else's routine.
- Only the director's calls can read a birth date, or try out another birth date or contest date. This covers later queries too, but not a new method in src/state.stet.
- A pasted list never puts a digit in a name. A digit is 0 to 9 in any script, and not a sign such as ² or a number that's spelled out.

## What's only checked as it runs
- A release doesn't start unless the contests, casts and scores that it finds agree with one another. The proofs about divisions and winners rest on this check, and only a test shows that it's made.
- Only the director can set the name on someone else's account.
- The types refuse an empty cast, a dancer who is in a cast twice, and a mark, length, setting or break that's out of range.

## What's only tested
    stet test --scripts    # runs the tests, and the built server (this also needs Python 3)

- **The whole page is only tested,** with every band, clock time, warning, call sheet and certificate that it draws. So is the example above.
- **The proofs leave out parts of the replies.** They don't cover names, titles, the roster's ages, rivals, notices, the previews of a new date, or the order of any list, even the running order. Nor do they cover which routine's details go beside each time, whom a wait names, that each break is listed once, that published times stay the same, or a replacement's reasons and its change to the show's end.
- **They leave out parts of saving.** Only tests show that a fair change is accepted, and that what's typed is what's saved, apart from a cast, a first score's marks, and the dates of a new contest and a new dancer. The same goes for reading a pasted list, the limits on dates and names, and comparing or finding names. It also goes for noticing a score that was changed and then changed back, and for how arranging finds the locked routines, chooses among the rest and saves the order.
- **They leave out some of who may see and do what.** Tests try every call as each role, and compare what outsiders are sent when a secret differs. That covers the replies to changes, that only a director gives out roles, that someone with no role can't open a routine or the desk, and that the roster's order doesn't follow a pasted list's birth dates.
- **Scenes try what can go wrong,** with out-of-date screens, simultaneous changes, slow or lost replies, reloads and restarts. A script runs a contest of 1,000 dancers and 500 routines on the built server, against separately worked answers.

Printing has only been checked by hand, in a browser's print styles and by counting a PDF's pages, and never on paper.

## Limits
These could give away a secret:
- Everyone with a role sees the names. One that's typed, or that an earlier release saved, may have a date or an age in it. Every column before a pasted line's date becomes the name, even a note such as "peanut allergy".
- A teacher who sees ages on several contest dates can narrow down a birthday.
- A judge or a director sees every score at once, even if they have a routine in the contest.
- Nothing hides how long a reply takes.
- Directors can demote or disable each other, but an invitation from a disabled one works until another withdraws it.

These get past the rules:
- The rules go by an account and the role that it has now, so they can't tell if someone has two. Data from an earlier release may have someone who both competed and judged, and their scores stand.
- After entries have closed, a teacher can still rename and recast a routine that isn't locked.
- Even after publishing, the director can rename a dancer or remove one, and either changes the results and the certificates.
- The proof that a page sent each cast wouldn't catch server code that forged a request by decoding it, or reused an earlier one.

These may surprise someone:
- Only the judge's own device knows of an unsaved correction. So it doesn't stop the director from publishing the saved score, and doesn't end if the same marks are saved from another device.
- If the page is reloaded during a swap, or gives up on an answer, it says that the change may not have been saved. Opening Swap again and keeping the cast doesn't take that change back.
- Saving a replacement doesn't check that the show's end would still move as its list said.
- Searching Routines for a number can also list routines that don't have it. For example, `2` lists every Junior routine.
- A contest of over some 15,000 routines couldn't be published, since that sends about 100 bytes for each. A replacement sends about 70 bytes for each place in its casts, so it would be refused at some 25,000 places.

## Parts of the page
The page uses Stet's look, data_table, sortable, combobox, dialog, menus, toasts, tooltips, avatar and icons. It leaves out these parts:
- It doesn't use data_table for the board of divisions, which is a grid of cards. Results, People and the call sheets are short lists with nothing to sort or filter, and the timetable's order is its meaning.
- It doesn't use panes for the judge's desk, whose two columns need no resizing and stack on a phone.
- It has no tabs, since each screen has its own address, and no shortcuts, since a score takes only Tab and Enter.

## Putting it online
Stet's pages are experimental.

For a hosting service, run `stet release --verify --target x86_64-linux-gnu` and then `stet deploy docker`, which adds a Dockerfile and out/backup. Ship everything in out/, and give it these settings. `stet doc DEPLOY BACKUPS` has the rest.
- HOST=0.0.0.0 serves other machines, and PORT is 8080 by default. HOSTS lists the names that people call it by, separated by commas, such as showcase.example.com or a router's nas.lan or nas.fritz.box. The server refuses any other, apart from an address or a local name such as localhost.
- STET_BEHIND_PROXY=https says that a proxy in front of it handles TLS. With no proxy, as on a local network, set it to `none`. Passwords and cookies then travel unencrypted.
- DATA is the folder that it saves in, which has to be on a disk that lasts. It holds children's birth dates unencrypted, so guard it and its backups. A cleared score is gone from the app, but can stay in its log and in backups. After the first start, set DATA_THERE=1, so that it won't start empty if that disk is missing. Back it up with `out/backup --from FOLDER --to NEW_FOLDER`, and never with cp.
- ADMIN_EMAIL and ADMIN_PASSWORD add the director. Use an address that's yours, since its mail can reset the password. If no director can sign in, a new address adds another.
- SMTP is the mail relay's HOST:PORT, and SMTP_LOGIN is user:password@HOST if it needs a login. MAIL_FROM is the sender's address, and SITE_URL is where a mail's links lead.
