# A Book Before I Leave

The request desk of a Bulgarian beach library. A visitor says which languages they read, what they like, how fast they go and when they leave. Librarians see the requests with the fewest choices first, and offer a book that can be finished in time, even one that's still out. The visitor takes it or asks again, and if another copy comes back first, they get that one. Someone with no account gets a desk card, which a librarian speaks for, and which they can later move to an account with a code. NOTES.md has the rules.

    ADMIN_EMAIL=you@example.com ADMIN_PASSWORD=a-long-password stet run --watch

Open http://127.0.0.1:8081, sign in with those, and add a few books. To be a visitor, create an account in another browser. Its code, like all mail, is printed in the terminal. The server also starts with no settings, but then has no librarian. You need Node 22.15 or later.

Anyone can join as a visitor. Under People, a head librarian appoints librarians, and can demote or disable any other head librarian.

## Limits

- Each account, even a librarian's, can save 5,000 times in a day. A save beyond that is refused and changes nothing, and the page says to wait and try again. The account can still read, and others can still save. That's tested for a visitor, and not proved. The limit doesn't cover:
  - Several accounts. Anyone can join with another address, and each account's 5,000 saves can take about 10 MB of memory and 10 MB of disk.
  - A script that leaves out the Idempotency-Key header, which the page always sends. Its saves aren't counted or refused. They hold no memory, and the store rewrites its log as that grows, but they keep the server busy.
  - Reading, calls that are refused, joining, signing in, and changing or resetting a password. To limit how often anyone may call, use a proxy.
- Without a code, the library can't know that two cards, or a card and an account, are one person. Each has its own request, book and declines, so a book that was declined on one may be suggested to the other.
- An account may be named like a card, such as "Maria (card 7)". The desk then shows the two alike, in the queue and when it says who to put a copy aside for. The account gets none of a card's buttons, and a search for cards doesn't find it.
- Entries can't be merged, so another spelling is another book. Someone who declines "Pride & Prejudice" may be offered "Pride and Prejudice".
- Punctuation between digits doesn't tell titles apart. "Naruto 12" is refused as a twin of "Naruto 1-2", and needs other words.
- A mail is given up if the relay refuses it, or is out of reach for three days. One can be sent twice if the server dies just as the relay takes it.
- The page is in English only.

## What's proved and what's tested

`stet prove` shows the following, taking the store and the sign-in library on trust. `stet test --scripts` runs the tests. Every proof takes today's date as given: which day it is in Bulgaria is only tested.

**For every change,** including any that's added later. These are also checked as each change is saved, and no code may skip them.

| Proved | Only tested |
|-|-|
| Each open offer is in one of its visitor's languages, can be finished before they leave, and isn't a book that they've declined. That's because each change ends by letting any other offer lapse | That a change runs at midnight |
| An offer that still suits never lapses. It stays until it's declined or withdrawn, or its request closes, and goes with a card that moves | That withdrawing it, and changing, canceling or closing a request, go through |
| A standing offer only switches from a copy that's still out to one of the same catalog entry that the same change puts on the shelf. It's the same offer, taken or unanswered as it was, and its visitor's request and declines don't change | That only checking in and adding a copy do that |
| No copy is on offer to two visitors. A copy that's on offer, whether it's in or out, gets no new loan except to the visitor who has taken it, or the desk card that it's offered to | The refusals' words, and people acting at the same moment |
| A visitor has at most one book, and no open request while they have it | Lending to a walk-in reader, changing a date and checking in |
| A decline saves both the catalog's entry and the title, author and language that it then has. Neither is ever lost, even in a move, and a book that matches either counts as declined. A copy stays with its book, and no book is added or edited to match another | Which spellings match. A misspelled title is another book |
| Only librarians change the catalog, or make or withdraw an offer. Only an account's own user asks, changes what or when they asked, takes an offer or declines one. A librarian can only close their request, and note the book that was lent. The one exception is a move, which brings a card's offer or loan to its caller | Who may appoint or disable whom |
| Only librarians make or edit a desk card, or speak for one. No number is used twice. A new card never has an account's id, which is checked on every call. That no later account is given a card's id is taken on trust | Finding a card, and what the desk calls it |
| A card only leaves by moving, while it has a code that hasn't expired, to the caller's account. That gains all of its declines and borrowed books, and its open request with its time and offer, or its book with the due date. The offer lapses just if it no longer suits. Nothing of the card is left, even in "To tell", and a move never replaces an open request or a book | That a code is random, lasts 7 days, replaces the last one and ignores capitals and spaces |

Those proofs are about changes, and not about rows that an earlier release saved. A release checks that those rows have no copy on offer twice, and no visitor with two books, or with a book and a request. It won't start if they do.

**For today's calls,** from the saved rows to the reply.

| Proved | Only tested |
|-|-|
| The choices that a visitor or the desk is sent are just the catalog's books that they could have, each once: in their languages, finishable, not declined or borrowed before, and with a copy that's neither overdue nor on offer | Their order in the reply, the warning that a book is someone else's only choice, and the reasons that the rest are ruled out |
| The queue has everyone who is waiting, once, and nobody else. Each has their true count of choices. It goes by that count, then by departure, then by who asked first | The list of those who have an offer |
| Asking, offering, taking, declining and handing over each succeed exactly when they should. So any of a waiting visitor's choices can be offered, and that offer stands. A book that's handed over is due once it could be finished. Changing a request doesn't change when it was made. A decline is saved against the entry that was offered, which is the one that they're shown, as it reads when the decline arrives | That the server passes each call on, and that a save survives a crash or a lost reply |
| A copy that's checked in or added stays with the visitor who has a standing offer for it. If there's none, it goes to one who is waiting for another copy of that book: a taken offer first, then the earlier departure, and then whoever asked first. Nobody loses an offer that stood, none that has ended is revived, and every other copy keeps its reader and its date | That those calls go through, and that the desk is told whom to put the copy aside for |
| For a desk card, making it, asking again, taking, declining and lending in one press each succeed exactly when they should. None of them, nor a change, works on an account | That a change goes through, and correcting a name |
| Entering a code succeeds exactly when its hash is a card's, it hasn't expired, and the card and the account don't both have a request or a book. That card moves, and no other. A refusal changes nothing, and doesn't show whether a code was never given, or is used, replaced or expired | The refusals' words |
| A visitor's own page, and the replies and refusals when they ask, change, cancel, take, decline or enter a code, don't depend on another visitor's name, request, offer or loan, beyond when each copy is due and whether it's on offer. That includes every desk card but the one whose code they enter | That other routes, or ones added later, tell a visitor nothing, and that the librarians' queries refuse them |

So a visitor can tell that a book is out or unavailable, but not who has it. A due date comes from its borrower's pace, and a book comes free when someone's offer ends, so those hint at requests without saying whose. The proof says nothing of timing. The compiler also checks that only src/access.stet and the rules can open a visitor's saved request and declines.

**For mail about an offer, and "To tell".**

| Proved | Only tested |
|-|-|
| Given the rows before and after a change, each visitor whose taken offer has ended is picked, once, for a "no longer kept" mail about their own book. A desk card gets a line in "To tell" instead. The exceptions are a hand-over, a disabled account, a card that has moved, and a change to their request or declines that they made, or that was entered for their card, while the offer stood. Nobody is picked whose offer is still kept, has only switched to another copy, was never taken or was handed over, or whose account is disabled | That every change ends with that step, that declining, canceling, changing a request and moving a card send nothing, and that the mail is then queued and sent, even through an outage or a restart. That a card gets no other mail, and that its line stays until "Told" is pressed |
| A return is only announced for a copy that's on the shelf. By the rules above, it then isn't lent while the offer is open | That checking in or adding a copy announces it, once, that no other mail says so, and that the mail is dropped once the offer has ended |
| The subject and paragraph that a queued mail is given as it's sent don't depend on another visitor's name, request, offer or loan, beyond when each copy is due and whether it's on offer | That only the book's name is saved with it, that only the link is added, and that it goes to the right address |

The whole server is tested against a plain model, over generated days at the library, and declines over generated changes to the catalog. The model includes each visitor's mail, offers that switch, and a desk card with its moves. What the screens show is tested, and so is each query's memory with 1,500 books, and 500 accounts and 1,000 cards waiting. On the page, only the sums behind the bar of reading days are proved.

## The code

- src/state.stet has the saved data, src/rules.stet, src/move_rule.stet and src/switch_rule.stet what every change has to follow, and src/invariants.stet what's always true of the rows.
- src/matching.stet and share/reading.stet decide what can be finished, and who goes first. src/shelves.stet ties that to the saved catalog.
- src/arrivals.stet decides who gets a copy that's checked in or added.
- src/losses.stet finds who has lost a book that they'd taken, and src/offer_mail.stet writes to them.
- src/privacy.stet proves what a visitor can't learn.
- Visitors call src/requests.stet, src/answers.stet and src/moves.stet. Librarians call desk, offers, loans, catalog and people, and for desk cards, desk_cards, on_behalf, to_tell and codes.
- site/ is the page, which starts in site/src/app.stet.

The page uses Stet's look, data table, dialogs, toasts, menus, MultiSelect and icons. It leaves some parts that might have fitted. The desk's two columns aren't extra/panes, since they need no resizing and become separate screens on a phone. Suggestions and loans aren't data tables, since their order is the desk's advice and each row is a card. Favorite kinds are checkboxes and not a MultiSelect, so that all ten are in view. Matching desk cards are a list of links, and not a combobox or a data table, since they have to stay in view while the rest of a new request is typed, and the server has already searched and ordered them. "To tell" is a list like the loans.

## Putting it online
Stet's pages are experimental, and `stet doc KNOWN.pages` lists their known bugs.

For a hosting service, run `stet release --verify --target x86_64-linux-gnu` and then `stet deploy docker`, which adds a Dockerfile and out/backup. Ship everything in out/, and give it these settings. `stet doc DEPLOY BACKUPS` has the rest.
- HOST=0.0.0.0 serves other machines, and PORT is 8080 by default. HOSTS lists the names that people call it by, separated by commas, such as notes.example.com or a router's nas.lan or nas.fritz.box. The server refuses any other, apart from an address or a local name such as localhost.
- STET_BEHIND_PROXY=https says that a proxy in front of it handles TLS. With no proxy, as on a local network, set it to `none`. Passwords and cookies then travel unencrypted.
- DATA is the folder that it saves in, which has to be on a disk that lasts. After the first start, set DATA_THERE=1, so that it won't start empty if that disk is missing. Back it up with `out/backup --from FOLDER --to NEW_FOLDER`, and never with cp.
- ADMIN_EMAIL and ADMIN_PASSWORD add a head librarian. Use an address that's yours, since its mail can reset the password. If no head librarian can sign in, a new address adds another.
- SMTP is the mail relay's HOST:PORT, and SMTP_LOGIN is user:password@HOST if it needs a login. MAIL_FROM is the sender's address, and SITE_URL is where a mail's links lead.
