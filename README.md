# A Book Before I Leave

This is the request desk of a Bulgarian beach library. It helps librarians find each visitor a book in their language that they can finish before their vacation ends.

A visitor says which languages they read, what they like, how fast they go and when they leave. Librarians see the requests with the fewest choices first, and offer a book, even one that's still out. The visitor takes it or asks for another. Someone with no account gets a *desk card*, which a librarian speaks for, and which they can later move to an account with a code. NOTES.md has the rules.

## Lend your first book

You need Stet, and Node 22.15 or later. Start the server in this folder:

    ADMIN_EMAIL=you@example.com ADMIN_PASSWORD=a-long-password stet run --watch

1. Open http://127.0.0.1:8081, and sign in with that address and password. You're the head librarian.
2. Go to **Catalog**, and press **Add a book**. Enter Emma, Jane Austen, English, Classics and 200 pages, and press **Add to the catalog**.
3. Open the same address in a private window, to be a visitor. Press **Create an account**, enter ann@example.com, the name Ann and a password, and press **Join**. Her code, like all mail, is printed in the terminal. Enter it, and press **Join** again.
4. As Ann, type "English" under **Languages you read**, and pick it from the list. Keep the 50 pages a day, choose to leave a week from today, and press **Ask the librarian**.
5. As the librarian, go to **Desk**, where Ann is listed with 1 choice. Open her request, and press **Offer** beside Emma.
6. Ann's page now asks "How about this one?" Press **I'll take it**.
7. As the librarian, press **Hand it over**. Ann's page says "Happy reading", and that Emma is due back in four days.

When the book comes back, press **Check in** on the desk. To make a desk card, press **New request** there. Anyone can join as a visitor, and a head librarian appoints librarians under **People**, and can demote or disable any other head librarian.

## What's proved and what's only tested

`stet prove` checks the proofs, and `stet test --scripts` runs the tests. The proofs take the store, the sign-in library and today's date on trust.

An offer *suits* a visitor if the book is in one of their languages, they haven't declined it, and they can finish it before they leave. It *stands* while it's open and suits.

### Proved of every change to the saved data

These cover code that's added later too, and are also checked as each change is saved.

- After each change, every open offer suits its visitor. An offer that suits stays until it's declined or withdrawn, or its request closes. That a change runs at midnight, to end the offers that have run out of time, is only tested.
- No copy is on offer to two visitors, or lent to anyone else while it's on offer. A visitor has at most one book, and no open request while they have it. A book that they borrow as a walk-in reader isn't counted.
- A decline is never lost. It covers the catalog entry, and any entry with the title, author and language that the book then had. No entry is added or edited to match another, and a copy stays with its entry. Which spellings match is only tested.
- A standing offer only switches from a copy that's out to a copy of the same entry that has just come in, and stays taken or unanswered as it was.
- Only librarians change the catalog and its loans, make or withdraw an offer, or make, edit or speak for a desk card. The one exception is a move, which brings a card's offer or loan to an account. No card number is used twice. That a new card never has an account's id is checked on every call, and that no later account gets a card's id is taken on trust.
- Only an account's own user asks, changes their request, takes an offer or declines one. A librarian can only close the request, and note the book that was lent.
- A card is only removed by a move, while it has a code that hasn't expired. The account gains its declines, its borrowed books and its request or book, and never loses an open request or a book of its own.

Data that an earlier release saved isn't covered. A new release checks it, and won't start if a copy is on offer twice, or a visitor has two books, or both a book and a request.

### Proved of the calls that the server has today

These go from the saved data to the reply.

- A visitor's choices, on their page and at the desk, are all of the books that they could have, each once, and no others. Any of those can be offered to them while they wait, and nothing else can. The order of the choices, and the warnings and reasons beside them, are only tested.
- The queue has everyone who is waiting for an offer, once, with their true count of choices, in the order that NOTES.md gives.
- A visitor can ask exactly when they have no book and no open request, and their departure is in range. They can take an offer exactly when it stands and is as they saw it, and can decline only their latest one. A change to a request keeps the time when it was made. A librarian can do these for a desk card on the same terms, and never for an account.
- A decline also covers the book that the call says they were asked about. That the page sends the right one is only tested.
- A copy can be handed over exactly when it's on the shelf, and its offer stands and is taken. It's due on the morning after they should finish it. "Lend it now" takes a card's offer and lends the copy in one press, and its due date is only tested.
- A copy that's checked in or added goes to the visitor whom NOTES.md says, and nobody loses an offer that stood.
- A code works exactly when its hash is a card's, it hasn't expired, and at most one of the card and the account has a request or a book. A refusal changes nothing, and doesn't show whether the code was wrong, used, replaced or expired. That a code is random, lasts 7 days and replaces the last one is only tested.
- A visitor's page, the replies to their requests, answers and codes, and the words of their mail about an offer tell them nothing of another visitor, beyond when each copy is due and whether it's on offer. A due date can hint at its borrower's pace. They do see which librarian made their offer, and the card whose code they enter. This says nothing of timing, and that other routes tell them nothing is only tested.
- The step that finds lost books picks each visitor whose taken offer has just ended, once, and nobody who still has theirs. It passes over a disabled account and a card that has moved, and may pass over someone who ended the offer themselves. That every change ends with that step, and that the mail arrives, are only tested.

### Only tested

- Invitations aren't proved, and nor is who may appoint or disable whom. Each change is checked as it's saved, and refused if it would leave a recorded invitation whose sender has been disabled or demoted.
- What the screens show is tested, in Chromium where layout or Back matters. On the page, only the sums behind the bar of reading days are proved.
- The refusals' words, lending to a walk-in reader, finding a card, people acting at the same moment, crashes and lost replies are tested, as is whatever else isn't listed above. The whole server is compared with a plain model over generated days at the library, and each query is run with 1,500 books and 1,500 visitors waiting.

## Limits

### Books

- Entries can't be merged, so another spelling is another book. Someone who declines "Pride & Prejudice" may be offered "Pride and Prejudice".
- Punctuation between digits doesn't tell titles apart. "Naruto 12" is refused as a twin of "Naruto 1-2", and needs other words.
- Editing an entry counts as a correction, even into another book. Someone who has taken it keeps their offer if it still suits, and isn't mailed. A borrowed book is only remembered by its entry, so it may be suggested again under a new one.

### The desk

- The desk only suggests the copy of a book that can be had soonest, even if a later one would leave that copy for someone who has no other choice.
- A copy that's freed on the shelf, as by a decline, switches no offer. To give it to someone whose offer is for another copy, the desk has to withdraw that offer first.
- "Check in" doesn't ask first, and can't be undone. It mails whoever has taken that copy.
- Changing a request can end its offer, even a taken one, and the form doesn't warn of that.
- The page is in English only.

### Cards and mail

- Without a code, the library can't know that two cards, or a card and an account, are one person. Each has its own request, book and declines, so a book that was declined on one may be suggested to the other.
- An account may be named like a card, such as "Maria (card 7)", and the desk then shows the two alike. The account gets none of a card's buttons, and a search for cards doesn't find it.
- If a card moves to an account while it's under "To tell", that line goes, and the visitor may never be told.
- A mail is given up if the relay refuses it, even for a full mailbox, or is out of reach for three days. The desk isn't told. One can be sent twice if the server dies just as the relay takes it.

### Accounts

- "Disable" doesn't ask first, and sends no mail. It closes the account's request and frees any copy that was on offer to it, and "Enable" brings back neither.
- Disabling or demoting someone doesn't touch an account that has already accepted their invitation, or an invitation that an earlier release saved, whose sender wasn't recorded. Look for both under People.
- Each account, even a librarian's, can save 5,000 times in a day. A save beyond that is refused and changes nothing, and the page says to wait. The account can still read, and others can still save. That's tested for a visitor, and not proved. The limit doesn't cover:
  - Several accounts. Anyone can join with another address, and each account's 5,000 saves can take about 10 MB of memory and 10 MB of disk.
  - A script that leaves out the Idempotency-Key header, which the page always sends. Its saves hold no memory, but keep the server busy.
  - Reading, calls that are refused, joining, signing in, and changing or resetting a password. To limit how often anyone may call, use a proxy.

## Putting it online

Stet's pages are experimental, and `stet doc KNOWN.pages` lists their known bugs.

For a hosting service, run `stet release --verify --target x86_64-linux-gnu` and then `stet deploy docker`, which adds a Dockerfile and out/backup. Ship everything in out/, and give it these settings. `stet doc DEPLOY BACKUPS` has the rest.
- HOST=0.0.0.0 serves other machines, and PORT is 8080 by default. HOSTS lists the names that people call it by, separated by commas, such as notes.example.com or a router's nas.lan or nas.fritz.box. The server refuses any other, apart from an address or a local name such as localhost.
- STET_BEHIND_PROXY=https says that a proxy in front of it handles TLS. With no proxy, as on a local network, set it to `none`. Passwords and cookies then travel unencrypted.
- DATA is the folder that it saves in, which has to be on a disk that lasts. After the first start, set DATA_THERE=1, so that it won't start empty if that disk is missing. Back it up with `out/backup --from FOLDER --to NEW_FOLDER`, and never with cp.
- ADMIN_EMAIL and ADMIN_PASSWORD add a head librarian, and a new server has none without them. Use an address that's yours, since its mail can reset the password. If no head librarian can sign in, a new address adds another.
- SMTP is the mail relay's HOST:PORT, and SMTP_LOGIN is user:password@HOST if it needs a login. MAIL_FROM is the sender's address, and SITE_URL is where a mail's links lead.

## The code

The server is in src/, the page in site/, and what both use in share/. Start with src/state.stet for the saved data, src/rules.stet for what every change has to follow, and src/matching.stet for what a visitor can finish. src/routes.stet lists the files that the page calls, and site/src/app.stet lists the screens. AGENTS.md says what a change has to keep in mind.

The page uses Stet's look, data table, dialogs, toasts, menus, MultiSelect and icons. It leaves some parts that might have fitted. The desk's two columns aren't extra/panes, since they need no resizing and become separate screens on a phone. Suggestions and loans aren't data tables, since their order is the desk's advice and each row is a card. Favorite kinds are checkboxes and not a MultiSelect, so that all ten are in view. Matching desk cards are a list of links, and not a combobox or a data table, since they have to stay in view while the rest of a new request is typed, and the server has already searched and ordered them. "To tell" is a list like the loans.
