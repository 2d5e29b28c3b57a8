# A Book Before I Leave

The request desk of a Bulgarian beach library. A visitor says which languages they read, what they like, how fast they go and when they leave. Librarians see the requests with the fewest choices first, and offer a book that can be finished in time, even one that's still out. The visitor takes it or asks again, and if another copy comes back first, they get that one. Someone with no account gets a desk card, which a librarian speaks for, and which they can later move to an account with a code. NOTES.md has the rules.

    ADMIN_EMAIL=you@example.com ADMIN_PASSWORD=a-long-password stet run --watch

Open http://127.0.0.1:8081, sign in with those, and add a few books. To be a visitor, create an account in another browser. Its code, like all mail, is printed in the terminal. The server also starts with no settings, but then has no librarian. You need Node 22.15 or later.

Anyone can join as a visitor. Under People, a head librarian appoints librarians, and can demote or disable any other head librarian.

## Limits

- Each account, even a librarian's, can save 5,000 times in a day. A save beyond that is refused and changes nothing, and the page says to wait and try again. The account can still read, and others can still save. That's tested for a visitor, and not proved. The limit doesn't cover:
  - Several accounts. Anyone can join with another address, and each account's 5,000 saves can take about 10 MB of memory and 10 MB of disk.
  - A script that leaves out the Idempotency-Key header, which the page always sends. Its saves aren't counted or refused. They hold no memory, and the store rewrites its log as that grows, but they keep the server busy.
  - Reading, calls that are refused, joining, signing in, and changing or resetting a password. To limit how often anyone may call, use a proxy.
- Disabling or demoting someone withdraws their open invitations, with two limits. An account that has already accepted one stays as it is. So does an invitation that an earlier release saved, since its sender wasn't recorded. Look for both under People.
- Without a code, the library can't know that two cards, or a card and an account, are one person. Each has its own request, book and declines, so a book that was declined on one may be suggested to the other.
- An account may be named like a card, such as "Maria (card 7)". The desk then shows the two alike, in the queue and when it says who to put a copy aside for. The account gets none of a card's buttons, and a search for cards doesn't find it.
- Entries can't be merged, so another spelling is another book. Someone who declines "Pride & Prejudice" may be offered "Pride and Prejudice".
- Editing an entry counts as a correction, even into another book. Someone who has taken it keeps their offer if it still suits, and isn't mailed. A borrowed book is only remembered by its entry, so it may be suggested again under a new one.
- Punctuation between digits doesn't tell titles apart. "Naruto 12" is refused as a twin of "Naruto 1-2", and needs other words.
- The desk only suggests the copy of a book that can be had soonest, even if a later one would leave that copy for someone who has no other choice.
- A copy that's freed on the shelf switches no offer. To give it to someone who is waiting for another copy, the desk has to withdraw their offer first.
- "Check in" doesn't ask first, and can't be undone. It mails whoever has taken that copy.
- "Disable" doesn't ask first either. It sends no mail, and "Enable" doesn't bring back the request, its place or its book.
- Changing a request can end its offer, even a taken one, and the form doesn't warn of that.
- If a card moves to an account while it's under "To tell", that line goes, and the visitor may never be told.
- A mail is given up if the relay refuses it, even for a full mailbox, or is out of reach for three days. The desk isn't told. One can be sent twice if the server dies just as the relay takes it.
- The page is in English only.

## What's proved and what's tested

`stet prove` shows the following, taking the store and the sign-in library on trust. `stet test --scripts` runs the tests. Every proof takes today's date as given: which day it is in Bulgaria is only tested.

An offer *suits* a visitor if the book is in one of their languages, they haven't declined it, and they can finish it before they leave. A copy that's out is counted from the day that it's due, or from today if it's overdue. An offer *stands* while it's open and suits, and *lapses* when it stops suiting.

**For every change to the saved data,** including any that's programmed later. These are also checked as each change is saved, and no code may skip them.

| Proved | Only tested |
|-|-|
| After each change, every open offer suits its visitor | That a change runs at midnight, to end the offers that have run out of time |
| An offer that still suits never lapses. It stays until it's declined or withdrawn, or its request closes. It goes with a card that moves | That withdrawing it, and changing, canceling or closing a request, go through |
| A standing offer only switches from a copy that's out to a copy of the same catalog entry that has just come in. It stays taken or unanswered as it was, and the visitor's request and declines don't change | That only checking in and adding a copy switch an offer |
| No copy is on offer to two visitors. While it's on offer, it can only be lent to the visitor who has taken it, or to the desk card that it's offered to | The refusals' words, and people acting at the same moment |
| A visitor has at most one book, and no open request while they have it. A book that they borrow as a walk-in reader isn't counted | Lending to a walk-in reader, and changing a due date |
| A decline is never lost, even in a move. It covers the catalog entry, and any entry with the title, author and language that the book had when it was declined | Which spellings match. A misspelled title is another book |
| A copy stays with its catalog entry, and no entry is added or edited to match another | |
| Only librarians change the catalog and its loans, or make or withdraw an offer. The one exception is a move, which brings a card's offer or loan to the account | Who may appoint or disable whom |
| Only an account's own user asks, changes their request or its place in line, takes an offer or declines one. A librarian can only close the request, and note the book that was lent | |
| Only librarians make or edit a desk card, or speak for one. No number is used twice. A new card never has an account's id, which is checked on every call. That no later account is given a card's id is taken on trust | Finding a card, and what the desk calls it |
| A card is only removed by a move, and only while it has a code that hasn't expired. The account gains its declines and borrowed books. It also gains the card's open request, with its place in line and its offer, or the card's book, with its due date | |
| A move never replaces an account's open request or book, and only ends an offer that no longer suits. Nothing of the card is left, even in "To tell" | |

Those proofs don't cover data that an earlier release saved. A new release checks that data, and won't start if a copy is on offer twice, or a visitor has two books, or both a book and a request.

Invitations aren't proved. Every change is checked as it's saved, and refused if it would leave a recorded invitation whose sender is disabled, or has a lower role than they sent it with. That each is recorded, that any demotion withdraws them, and that their links then fail are tested, over generated changes to the staff.

**For the calls that the server has today,** from the saved data to the reply. It's only tested that the server passes each call on, and that a save survives a crash or a lost reply.

| Proved | Only tested |
|-|-|
| A visitor's choices, on their page and at the desk, are all of the books that they could have, each once, and no others. Each is in their languages, can be finished in time, hasn't been declined or borrowed before, and has a copy that's neither overdue nor on offer | Their order in the reply, the warning that a book is someone else's only choice, and the reasons that the rest are ruled out |
| The queue has everyone who is waiting for an offer, once, and nobody else. Each has their true count of choices. It goes by that count, then by departure, then by who asked first | What the desk is shown of those who have an offer |
| A visitor can ask exactly when they have no book and no open request, and leave between tomorrow and a year away. Changing a request doesn't change when it was made | |
| Any of a waiting visitor's choices can be offered to them, and nothing else can. That offer then stands | |
| A visitor can take an offer exactly when it stands and is as they saw it. They can decline only their latest offer, even if it has lapsed, been withdrawn or been edited | |
| A decline, a visitor's or a card's, covers the entry that was offered, the book that it is when the decline arrives, the book that the call says they were asked about, and no other. No entry for the book that they were asked about is then a choice | That the page sends the book that its question was about |
| A copy can be handed over exactly when it's on the shelf, and its offer stands and is taken. It's due on the morning after they should finish it | |
| A copy that's checked in or added stays with the visitor who has a standing offer for it. If there's none, it goes to one who is waiting for another copy of that book: a taken offer first, then the earlier departure, and then whoever asked first. Nobody loses an offer that stood, none that has ended is revived, and every other copy keeps its reader and its date | That those calls go through, and that the desk is told whom to put the copy aside for |
| A librarian can make a desk card, and ask, take and decline for it on the same terms as a visitor. "Lend it now" works exactly when the offer could be taken and the copy is on the shelf. A librarian can't use those calls, or change a request, for an account | The due date that "Lend it now" sets, that a change goes through, and correcting a name |
| A code works exactly when it matches a card's, it hasn't expired, and at most one of the card and the account has a request or a book. That card moves, and no other. A refusal changes nothing, and doesn't show whether the code was wrong, used, replaced or expired | That only the right code matches, whatever its capitals and spaces. That a code is random, lasts 7 days and replaces the last one. The refusals' words |
| A visitor learns nothing of another's name, request, offer or loan, beyond when each copy is due and whether it's on offer. That covers their own page, and the replies when they ask, change, cancel, take, decline or enter a code. They do see which librarian made their offer, and the card whose code they enter | That other routes, or ones added later, tell a visitor nothing, and that the librarians' queries refuse them |

So a visitor can tell that a book is out or unavailable, but not who has it. A due date comes from its borrower's pace, and a book comes free when someone's offer ends, so those hint at requests without saying whose. The proof says nothing of timing. The compiler also checks that only src/access.stet and the rules can open a visitor's saved request and declines.

**For mail about an offer, and "To tell".** The proofs stop short of sending. It's only tested that a mail is queued and reaches the right address, even through an outage or a restart.

| Proved | Only tested |
|-|-|
| The step that sends "Your book is no longer kept" picks each visitor whose taken offer has just ended, once, and names their own book. A desk card gets a line in "To tell" instead. It may pass over a visitor who ended a standing offer by changing their own request or declines, or a card for which that was entered | That every change ends with that step. That declining, canceling, changing a request and moving a card send nothing |
| That step never picks someone who hadn't taken the book, still has it kept, has only switched copies or has been handed it. Nor does it pick a disabled account, or a card that has moved | That a card gets no other mail, and that its line stays until "Told" is pressed |
| The step that sends "Your book is back" only runs for a copy that's on the shelf | That it writes to the visitor who has taken that copy, once, when it's checked in or added. That no other mail says so, and that the mail is dropped once the offer has ended |
| A mail's subject and paragraph tell no more about other visitors than the visitor's own page may | That nothing else gets into a mail but the link, and the name of a book that's no longer kept |

The whole server is tested against a plain model, over generated days at the library, and declines over generated changes to the catalog. The model includes each visitor's mail, offers that switch, and a desk card with its moves. What the screens show is tested. That includes a language that's typed and not picked, the ways to leave "New request", and the longest names and titles at ten widths, in Chromium. So is each query's memory with 1,500 books, and 500 accounts and 1,000 cards waiting. On the page, only the sums behind the bar of reading days are proved.

## The code

- src/state.stet has the saved data, src/rules.stet, src/move_rule.stet and src/switch_rule.stet what every change has to follow, and src/invariants.stet what's always true of the rows.
- src/matching.stet and share/reading.stet decide what can be finished, and who goes first. src/shelves.stet ties that to the saved catalog.
- src/arrivals.stet decides who gets a copy that's checked in or added.
- src/losses.stet finds who has lost a book that they'd taken, and src/offer_mail.stet writes to them.
- src/privacy.stet proves what a visitor can't learn.
- Visitors call src/requests.stet, src/answers.stet and src/moves.stet. Librarians call desk, offers, loans, catalog and people, and for desk cards, desk_cards, on_behalf, to_tell and codes.
- site/ is the page, which starts in site/src/app.stet.

The page uses Stet's look, data table, dialogs, toasts, menus, MultiSelect and icons. It leaves some parts that might have fitted. The desk's two columns aren't extra/panes, since they need no resizing and become separate screens on a phone. Suggestions and loans aren't data tables, since their order is the desk's advice and each row is a card. Favorite kinds are checkboxes and not a MultiSelect, so that all ten are in view. Matching desk cards are a list of links, and not a combobox or a data table, since they have to stay in view while the rest of a new request is typed, and the server has already searched and ordered them. "To tell" is a list like the loans.

## Putting it online
Stet's pages are experimental, and `stet doc KNOWN.pages` lists their known bugs.

For a hosting service, run `stet release --verify --target x86_64-linux-gnu` and then `stet deploy docker`, which adds a Dockerfile and out/backup. Ship everything in out/, and give it these settings. `stet doc DEPLOY BACKUPS` has the rest.
- HOST=0.0.0.0 serves other machines, and PORT is 8080 by default. HOSTS lists the names that people call it by, separated by commas, such as notes.example.com or a router's nas.lan or nas.fritz.box. The server refuses any other, apart from an address or a local name such as localhost.
- STET_BEHIND_PROXY=https says that a proxy in front of it handles TLS. With no proxy, as on a local network, set it to `none`. Passwords and cookies then travel unencrypted.
- DATA is the folder that it saves in, which has to be on a disk that lasts. After the first start, set DATA_THERE=1, so that it won't start empty if that disk is missing. Back it up with `out/backup --from FOLDER --to NEW_FOLDER`, and never with cp.
- ADMIN_EMAIL and ADMIN_PASSWORD add a head librarian. Use an address that's yours, since its mail can reset the password. If no head librarian can sign in, a new address adds another.
- SMTP is the mail relay's HOST:PORT, and SMTP_LOGIN is user:password@HOST if it needs a login. MAIL_FROM is the sender's address, and SITE_URL is where a mail's links lead.
