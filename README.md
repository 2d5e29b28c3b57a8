# A Book Before I Leave

The request desk of a Bulgarian beach library. A visitor says which languages they read, what they like, how fast they go and when they leave. Librarians see the requests with the fewest choices first, and offer a book that can be finished in time, even one that's still out. The visitor takes it or asks again. NOTES.md has the rules.

    ADMIN_EMAIL=you@example.com ADMIN_PASSWORD=a-long-password stet run --watch

Open http://127.0.0.1:8081, sign in with those, and add a few books. To be a visitor, create an account in another browser. Its code, like all mail, is printed in the terminal. The server also starts with no settings, but then has no librarian. You need Node 22.15 or later.

Anyone can join as a visitor. Under People, a head librarian appoints librarians, and can demote or disable any other head librarian.

## What's proved and what's tested

`stet prove` shows the following, taking the store and the sign-in library on trust. `stet test --scripts` runs the tests.

| Proved | Only tested |
|-|-|
| After every change, each open offer is in one of its visitor's languages, can be finished before they leave, and isn't a book that they've declined. That's because each change ends by letting any other offer lapse | Which day it is in Bulgaria, that offers lapse at midnight, and that a good offer goes through and stays |
| A saved decline is never lost, and nor is the book that it names | That declining saves one, and that a book which is entered again is recognized |
| A copy that's on offer isn't offered or lent to anyone else | The refusal's words, and librarians acting at the same moment |
| From a given catalog, a visitor's choices are all in their languages, finishable, undeclined and not on offer. No such book is left out, unless it's overdue or they've borrowed it | Reading the catalog from the store, picking the soonest copy, and the order of the choices |
| The queue that's sent to the desk is in order of its counts of choices | Who is in it, their counts, and ties |
| Only librarians change the catalog or make an offer. Only its visitor takes one, or changes what a request asks for | That nobody can decline for someone else |

The compiler checks that only src/access.stet and the rules can open a visitor's saved request and declines. That no reply shows one visitor another's request, offer or loan is only tested. A visitor can tell that a book is out or unavailable, but not who has it.

Mail, crashes, lost replies and what the screens show are tested. On the page, only the sums behind the bar of reading days are proved.

## The code

- src/state.stet has the saved data, and src/rules.stet what every change has to follow.
- src/matching.stet and share/reading.stet decide what can be finished, and who goes first.
- Visitors call src/requests.stet and src/answers.stet. Librarians call desk, offers, loans, catalog and people.
- site/ is the page, which starts in site/src/app.stet. It's in English only.

The page uses Stet's look, data table, dialogs, toasts, menus, MultiSelect and icons. It leaves three parts that might have fitted. The desk's two columns aren't extra/panes, since they need no resizing and become separate screens on a phone. Suggestions and loans aren't data tables, since their order is the desk's advice and each row is a card. Favorite kinds are checkboxes and not a MultiSelect, so that all ten are in view.

## Putting it online
Stet's pages are experimental, and `stet doc KNOWN.pages` lists their known bugs.

For a hosting service, run `stet release --verify --target x86_64-linux-gnu` and then `stet deploy docker`, which adds a Dockerfile and out/backup. Ship everything in out/, and give it these settings. `stet doc DEPLOY BACKUPS` has the rest.
- HOST=0.0.0.0 serves other machines, and PORT is 8080 by default. HOSTS lists the names that people call it by, separated by commas, such as notes.example.com or a router's nas.lan or nas.fritz.box. The server refuses any other, apart from an address or a local name such as localhost.
- STET_BEHIND_PROXY=https says that a proxy in front of it handles TLS. With no proxy, as on a local network, set it to `none`. Passwords and cookies then travel unencrypted.
- DATA is the folder that it saves in, which has to be on a disk that lasts. After the first start, set DATA_THERE=1, so that it won't start empty if that disk is missing. Back it up with `out/backup --from FOLDER --to NEW_FOLDER`, and never with cp.
- ADMIN_EMAIL and ADMIN_PASSWORD add a head librarian. Use an address that's yours, since its mail can reset the password. If no head librarian can sign in, a new address adds another.
- SMTP is the mail relay's HOST:PORT, and SMTP_LOGIN is user:password@HOST if it needs a login. MAIL_FROM is the sender's address, and SITE_URL is where a mail's links lead.
