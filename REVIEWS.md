# Reviews

## 2027-01-09, after offers began to switch copies

I found no wrong offer, lost data, leak or panic. There's one small bug, in the layout.

### What I tried
- **The built server, with a mail relay of my own:** every export as a stranger, and every librarian's export as a visitor; the first and last days that a departure may be; accents and capitals in several alphabets; titles and addresses that could break a mail; and a relay that defers or refuses some mail.
- **Many callers:** 30 check-ins and 10 added copies at once, each sent twice, with 30 visitors waiting, and then a kill and a restart. Each visitor had one copy, and one "Your book is back".
- **Size:** with 3,000 books and 1,500 cards waiting, the queue took 0.3 s.
- **Scenes:** an offer that switches, is withdrawn or is replaced under an open screen or dialog; half-typed forms when going from one card to another; and a server that's down for four days.
- **Chromium:** double clicks, the longest text, a phone's width, and time zones on both sides of the date line.

### Bugs
1. **A long badge runs off the screen, and on a phone the bottom navigation goes out of view with it.**
   - Input: add one Polish book of 200 pages. Make three cards that read only Polish, at 50 pages a day for a week: Maria, Anna Nowak and Piotr Kowalski. Open Maria's request on a phone that's 390 px wide.
   - Right answer: the warning fits the screen. It's the one that NOTES.md promises, and it says who would be left with nothing. With just Maria and Anna, it fits, and the navigation shows.
   - What it did: the warning is cut off at "Only choice for Anna Nowak (card 2) and Piotr". The page becomes 507 px wide, and Desk, Catalog, People and My book are out of view. At 1,280 px, six names overflow.
   - "Find a card" does the same for a card that has *The Hundred-Year-Old Man Who Climbed Out the Window and Disappeared* (671 px), and its due date is off the screen. So does the desk when that copy is on offer to the card "Maria Fernanda de los Ángeles Castellanos" (501 px).

### For the owner to decide
README.md or NOTES.md allows each of these. I saw each happen, and each could hurt a visitor.

1. **A visitor can be left waiting while a copy of their book is free on the shelf.** Ann has taken copy 1, which is out. Copy 2 comes back while it's on offer to Bo, who declines it. Copy 2 can't be offered or handed to Ann. The desk has to withdraw her offer first, which mails her "Your book is no longer kept". Should a copy that's freed on the shelf switch an offer too?
2. **The last mail that a visitor gets can say that a book isn't kept when it is.** The desk withdraws Ann's taken offer of Emma, and the relay defers that mail once. She's offered Emma again, and takes it. Five minutes later she's mailed that Emma "is no longer being kept for you". Should that mail be dropped once she has taken the same book again?
3. **A full mailbox loses that mail for good, and the desk isn't told.** The relay answers 552 once, and "Your book is no longer kept" is given up, with only a line in the server's log. Should it be tried again, or go under "To tell"?
4. **A move can clear "To tell" with nobody told.** The desk closes the request of a card that had taken Kim. Its holder then enters the code in an account that has asked for a book before. The line goes, no mail is sent, and their page says nothing of Kim or of the closing. Should their page say so?
5. **A declined book comes back through a misspelled entry.** Ann declines *Persuasion* by "Jane Austin", and is still suggested *Persuasion* by "Jane Austen". The librarian can't correct the first entry, since the second exists. Should entries be merged?
6. **Editing an entry into another book changes what a visitor has answered.** Ann has taken Emma, and its entry is retitled Dracula. She has now taken Dracula, and gets no mail. If instead it's retitled just before her decline arrives, the decline misses Emma, which is suggested to her once it's added again. Should a new title end an open offer?
7. **Anyone can join as "Maria (card 1)",** and the queue shows them under just the name that it gives that card. Should the desk mark which are accounts?
