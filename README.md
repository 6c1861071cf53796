# Dance Showcase

A web app for a studio's children's dance contest. It puts each routine in a division by the size and average age of its cast, and shows when a substitution would move it.

- **The director** sets the date, keeps the roster and its birth dates, arranges the running order and publishes the results.
- **Teachers** enter routines and watch the division take shape as they choose a cast. For each dancer they see which stand-ins would keep the routine where it is. Afterward they read the judge's comments and print certificates.
- **A judge** scores on the day. Each routine earns bronze, silver or gold, and a division with several entries gets a winner.

[NOTES.md](NOTES.md) has the rules, and the choices that the brief left open.

## Starting it
It's written in Stet, and its tests and `--watch` need Node 22.15 or later.

    ADMIN_EMAIL=you@example.com ADMIN_PASSWORD=a-long-password stet run --watch

Open http://127.0.0.1:8081, sign in as the director, and set up the contest. Choose today's date if you want to try scoring. Invite teachers and a judge from People. With no mail settings, their links are printed in the terminal. Anyone else who joins sees nothing until a director gives them a role. Directors can demote or disable each other.

    stet prove             # proves the claims
    stet test --scripts    # runs the tests, and the built server (this also needs Python 3)
    stet accept            # records the saved types, after they change

share/ has the rules for ages, divisions and awards, which the server and the page both use. src/ is the server: start with state.stet, rules.stet and access.stet. site/ is the page.

## What's proved
For every input to the functions in share/:
- An age is the number of birthdays that a dancer has had by the given day.
- A cast's division follows from its size and its average age, rounded down. It's never more than one age group below any of its dancers, or above all of them.
- A score earns the best band that it reaches.
- A lone entry doesn't win, and nor does one that's beaten or has an unscored rival. A division of several that's fully scored has a winner.

That these are given the right dancers, date and scores, and that a tie is shared, is only tested.

For every change that the server can make:
- Once a routine is scored, its cast and the division saved with its score stay as they are, and neither it nor its score can be removed.
- Only a judge scores, never a routine that they entered, and only the same judge corrects it.
- Nothing is scored before the contest's saved starting time. That this is midnight in its time zone is only tested.
- Only the director changes the contest, the running order or the roster, and only its teacher or the director changes a routine.
- A published contest, its routines and its scores never change.

The compiler checks that just two functions can read a saved birth date. One is proved to answer only the director, and the other returns an age. That no reply gives away more is only tested.

## What's checked on every save
A change is refused unless a cast's dancers are on the roster, a score's division fits its cast's ages, the date stays fixed once scoring begins, every routine is scored before publishing, and one contest is held at a time. A new cast is also refused unless it lands in the division that the page showed.

## What's only tested
- Who can see what. Tests play a scene twice with a different birth date, score or comment, and compare what outsiders are sent. Another tries every call as each role.
- Everything on the page, including the warnings, the stand-ins and the certificates.
- Out-of-date screens, simultaneous changes, lost replies and restarts.
- A contest of 1,000 dancers and 500 routines on the built server, against separately worked answers.

Printing has only been looked at in a browser's print styles, and not on paper.

## Parts of the page
It uses Stet's look, data_table, sortable, combobox, dialog, menus, toasts, tooltips, avatar and icons. It leaves these:
- data_table for the board of divisions, which is a grid of cards and not rows of records. Results and People stay short lists, with nothing to sort or filter.
- panes for the judge's desk, since its two columns need no resizing, and stack on a phone.
- tabs, since each screen has its own address, and shortcuts, since a score takes only Tab and Enter.

## Putting it online
Stet's pages are experimental.

For a hosting service, run `stet release --verify --target x86_64-linux-gnu` and then `stet deploy docker`, which adds a Dockerfile and out/backup. Ship everything in out/, and give it these settings. `stet doc DEPLOY BACKUPS` has the rest.
- HOST=0.0.0.0 serves other machines, and PORT is 8080 by default. HOSTS lists the names that people call it by, separated by commas, such as showcase.example.com or a router's nas.lan or nas.fritz.box. The server refuses any other, apart from an address or a local name such as localhost.
- STET_BEHIND_PROXY=https says that a proxy in front of it handles TLS. With no proxy, as on a local network, set it to `none`. Passwords and cookies then travel unencrypted.
- DATA is the folder that it saves in, which has to be on a disk that lasts. It holds children's birth dates unencrypted, so guard it and its backups. After the first start, set DATA_THERE=1, so that it won't start empty if that disk is missing. Back it up with `out/backup --from FOLDER --to NEW_FOLDER`, and never with cp.
- ADMIN_EMAIL and ADMIN_PASSWORD add the director. Use an address that's yours, since its mail can reset the password. If no director can sign in, a new address adds another.
- SMTP is the mail relay's HOST:PORT, and SMTP_LOGIN is user:password@HOST if it needs a login. MAIL_FROM is the sender's address, and SITE_URL is where a mail's links lead.
