# Reviews

## 2027-01-09, after offers began to switch copies

I found no wrong offer, lost data, leak or panic. There's one small bug, in the layout.

### What I tried
- **The built server, with a mail relay of my own:** every export as a stranger, and every librarian's export as a visitor; the first and last days that a departure may be; accents and capitals in several alphabets; titles and addresses that could break a mail; and a relay that defers or refuses some mail.
- **Many callers:** 30 check-ins and 10 added copies at once, each sent twice, with 30 visitors waiting, and then a kill and a restart. Each visitor had one copy, and one "Your book is back".
- **Size:** with 3,000 books and 1,500 cards waiting, the queue took 0.3 s.
- **Scenes:** an offer that switches, is withdrawn or is replaced under an open screen or dialog; half-typed forms when going from one card to another; and a server that's down for four days.
- **Chromium:** double clicks, the longest text, a phone's width, and time zones on both sides of the date line.

### Bugs
1. **A long badge runs off the screen, and on a phone the bottom navigation goes out of view with it.**
   - Input: add one Polish book of 200 pages. Make three cards that read only Polish, at 50 pages a day for a week: Maria, Anna Nowak and Piotr Kowalski. Open Maria's request on a phone that's 390 px wide.
   - Right answer: the warning fits the screen. It's the one that NOTES.md promises, and it says who would be left with nothing. With just Maria and Anna, it fits, and the navigation shows.
   - What it did: the warning is cut off at "Only choice for Anna Nowak (card 2) and Piotr". The page becomes 507 px wide, and Desk, Catalog, People and My book are out of view. At 1,280 px, six names overflow.
   - "Find a card" does the same for a card that has *The Hundred-Year-Old Man Who Climbed Out the Window and Disappeared* (671 px), and its due date is off the screen. So does the desk when that copy is on offer to the card "Maria Fernanda de los Ángeles Castellanos" (501 px).

### For the owner to decide
README.md or NOTES.md allows each of these. I saw each happen, and each could hurt a visitor.

1. **A visitor can be left waiting while a copy of their book is free on the shelf.** Ann has taken copy 1, which is out. Copy 2 comes back while it's on offer to Bo, who declines it. Copy 2 can't be offered or handed to Ann. The desk has to withdraw her offer first, which mails her "Your book is no longer kept". Should a copy that's freed on the shelf switch an offer too?
2. **The last mail that a visitor gets can say that a book isn't kept when it is.** The desk withdraws Ann's taken offer of Emma, and the relay defers that mail once. She's offered Emma again, and takes it. Five minutes later she's mailed that Emma "is no longer being kept for you". Should that mail be dropped once she has taken the same book again?
3. **A full mailbox loses that mail for good, and the desk isn't told.** The relay answers 552 once, and "Your book is no longer kept" is given up, with only a line in the server's log. Should it be tried again, or go under "To tell"?
4. **A move can clear "To tell" with nobody told.** The desk closes the request of a card that had taken Kim. Its holder then enters the code in an account that has asked for a book before. The line goes, no mail is sent, and their page says nothing of Kim or of the closing. Should their page say so?
5. **A declined book comes back through a misspelled entry.** Ann declines *Persuasion* by "Jane Austin", and is still suggested *Persuasion* by "Jane Austen". The librarian can't correct the first entry, since the second exists. Should entries be merged?
6. **Editing an entry into another book changes what a visitor has answered.** Ann has taken Emma, and its entry is retitled Dracula. She has now taken Dracula, and gets no mail. If instead it's retitled just before her decline arrives, the decline misses Emma, which is suggested to her once it's added again. Should a new title end an open offer?
7. **Anyone can join as "Maria (card 1)",** and the queue shows them under just the name that it gives that card. Should the desk mark which are accounts?

## 2027-01-09, again, where that review didn't look

I found no wrong offer, lost saved data, leak or panic. There's one small bug, in the form for a request. The code hasn't changed since the review above, so its bug and its questions are still open.

### What I tried
- **Accounts:** invitations that are repeated, withdrawn, outranked or for an address that has joined; two head librarians who demote each other at once; a librarian's save that's repeated after a demotion; and demoting, disabling and signing out under an open screen or dialog.
- **Saved data:** upgrades from two earlier commits (7569015 and bca0497), after a kill, with a taken offer and unsent mail. Going back to those releases, a second server on the same folder, and a log that's cut short, emptied or has a wrong byte were each refused.
- **Mail and time:** a relay that hangs, a restart with a mail setting missing, and midnight on the day that the clocks go forward.
- **The page:** a loan that changes under its date dialog, one request edited in two tabs, Back during a confirmation, a code whose reply is lost, double taps, the keyboard, five browser languages, and random steps.
- **Size in Chromium:** with 1,500 books and 1,000 cards waiting, the desk's slowest screen opened in 1.7 s. With 200 visitors reading their page every 2 s, a check-in took at most 9 ms.
- **Not tried:** a backup and its restore, since `stet deploy docker` needs a tool that wasn't installed. `stet release` passed, but `--verify` couldn't run for the same reason.

### Bugs
1. **A language that's typed in full, but not picked from the list, is dropped with no warning.**
   - Input: the catalog has only *Momo* (German, 200 pages). Under "Languages you read", Ann picks English, types "German" and goes on to the next field. The field now shows both "English" and "German". She asks for 50 pages a day for a week.
   - Right answer: her request has both languages, and Momo is a choice, or else the form stops and tells her to pick German. SPEC.md has visitors give their languages, and the form shows that she gave two.
   - What it did: it saved English alone. Her page says "Nothing fits just yet", and that another language may help. The only sign is "Reads English" further down. "Change" drops a typed "Deutsch" in the same way, and so does "New request" with "German" at the desk.

### For the owner to decide
Nothing in SPEC.md, README.md or NOTES.md rules these out. I saw each happen.

1. **A disabled head librarian can get back in by an invitation that they sent earlier.** They invite a second address of theirs as a head librarian, and are then disabled. The link still works, and makes a head librarian, who can demote the rest. People lists the invitation, but not who sent it. Should disabling someone end their invitations?
2. **The desk can't offer the copy that would serve both visitors.** Emma takes four days to read. Copy 1 is on the shelf, and copy 2 is due in two days. Bo leaves in four days, and Ann in seven. Ann's request only has a button for copy 1, marked "Only choice for Bo", and pressing it leaves him with nothing. Copy 2 would do for her, but isn't shown until copy 1 is on offer to someone else. Should the desk suggest the copy that nobody else needs?
3. **A check-in by mistake can't be undone.** Ann is reading Emma, and Bo has taken it for afterward. One press on its "Check in" ends her loan, and mails him "Your book is back". The desk can't mark it as out again without withdrawing his offer, and then only as a walk-in's loan. Should it ask first, or have an undo?
4. **Changing a request can give up a book that's being kept, with no warning.** Maria's card has taken Emma, and the librarian lowers her pace from 50 to 25. The offer ends, and neither the form nor the next screen says that it has. It counts as her own doing, so it isn't under "To tell". Should the form say so before it saves?
5. **"Disable" doesn't ask first, and "Enable" doesn't undo it.** A slip in that menu costs Bo his request, his place and the book that he had taken. He gets no mail, even if he's enabled a second later. Should it ask, as "Close request" does?
6. **A borrowed book is only remembered by its entry, unlike a declined one.** Maria borrows Kim, and that entry is later retitled Dracula. When Kim is added again it's suggested to her, and Dracula is ruled out as borrowed. NOTES.md takes an edit for a correction, so I didn't count this against its rule on borrowed books. Should a loan cover the title, author and language too?
7. **"New request" shows the last person's note.** The librarian types Maria's name and note, and then opens the card that she turns out to have. At the next "New request", a notice quotes her name, departure and note, while the next person is at the desk. Should opening a match clear the form?
