# Notes

## Rules that always hold
Who may see and do what:
- A **visitor** is anyone who has joined. They ask for a book, change or cancel their own request, and take or decline what they're offered. They see which books they could finish, but only a librarian can offer one. They never see another visitor's name, request, offer or loan, on the page or in a mail.
- A **desk card** makes a visitor of someone who has no account. Its holder is in the same queue, under the same rules. Only librarians see cards.
- A **librarian** keeps the catalog, sees every request, makes and withdraws offers, hands books over and takes them back. They can close any request. They can ask, change a request or answer only for a desk card, and never for someone else's account, even one that a card has moved to.
- The **head librarian** is a librarian who also appoints the others. Once they've disabled or demoted someone, no invitation that's recorded as that person's lets anyone in.
- Someone who isn't signed in sees nothing of the library.

Suggestions:
1. A book that's suggested to me is in one of my languages.
2. I can finish it at my pace before I leave, counting from the day that I can have it.
3. A book that I've declined is never suggested to me again, whichever copy or catalog entry it is, even on a later vacation, and whether I declined it on my card or in the account that it moved to. That holds however its entry was edited while I was answering.
4. Those three hold for as long as the offer stands, and not just when it's made.
5. A copy is on offer to only one visitor at a time, and isn't lent to anyone else meanwhile.
6. The desk lists everyone who is waiting, with the fewest choices first.
7. An offer that still suits me stands until I decline it, a librarian withdraws it or my request closes.
8. I have one request, one offer and one book at a time, and can ask again once the book is back.
9. My request is never saved without a language that its form shows.

Switching an offer to another copy:
1. My offer only switches from a copy that's out to a copy of the same book that's on the shelf. It's still the same offer.
2. A switch never takes or declines a book for me, and never tells me, or "To tell", that my book is no longer kept.

Mail:
1. If a book that I've taken stops being kept for me, and that wasn't my own doing, I'm mailed once, unless my account is disabled. A card gets no mail, so the desk lists it and the book under "To tell" instead, until a librarian presses "Told".
2. A mail tells me nothing about another visitor, and never says that my book is back while it's out.

Moving a card to an account:
1. A card moves whole or not at all, once, and only to someone who enters its code.
2. The account keeps its name, declines and borrowed books, and gains the card's. It also gains the card's open request, with its place in the queue and its offer, or the book that the card has out, with its due date.
3. If either has declined the book that's on offer, that offer lapses. Otherwise it stands, taken or not.
4. The move is refused if the card has an open request or a book out, and so has the account. Nothing changes, the visitor is told why, and the code still works.
5. A wrong, used, replaced or expired code gets one and the same refusal.
6. After the move, the card is gone from the desk and from "To tell". The move itself sends no mail.

## Other rules that a user would notice
Requests:
- Days are those of the library, in Bulgaria. Today is a reading day, and so is the day that a book is expected back. The day of departure isn't, and a request is no longer open once it has come.
- A departure is from tomorrow to a year away, and an expected return from today to a year away. A book has up to 5,000 pages, and a pace is up to 1,000 a day. Languages and kinds come from fixed lists.
- A form with anything but spaces left typed in its field for languages saves nothing. It keeps what was entered, and says to pick the language or clear the text.

Choices and the queue:
- Choices are counted in books. A book isn't a choice for someone who has borrowed it before, even unread. A copy isn't one while it's on offer to someone else, or overdue. However late a copy is due, it's one if they can still finish it.
- Choices are listed with favorite kinds first, which rule none out, and then by how soon they can be started. At the desk a book goes last, with a warning, if offering it would leave another waiting visitor with nothing.
- Among requests with as many choices, the earlier departure comes first, and then whoever asked first.

Offers and loans:
- An offer lapses as soon as it no longer suits or its copy is removed, and the request goes back in the queue. An overdue copy is counted as if it came back today.
- A copy that's checked in or added stays with the visitor whose offer for it stands, even unanswered. Otherwise it switches an offer for another copy of that entry that's still out, even overdue: a taken offer first, then the earlier departure, and then whoever asked first. All then goes as if their own copy had come back. That one keeps its reader and its date, and can be suggested to others. An offer that has ended, even at a midnight that no change has yet noticed, isn't revived.
- The desk says who to put such a copy aside for, even if its screen was out of date. An added copy that's for nobody gets no message.
- Withdrawing an offer or closing a request is refused if the offer has changed since the librarian saw it. They can then press again.
- A book that's handed over is due on the morning after its reader should finish it. For a card, one press both takes the offer and hands the copy over, or does neither if the copy is out.
- Librarians can also lend a copy to a walk-in reader, who has neither an account nor a card.

Declines and the catalog:
- A visitor can decline their latest offer until it's handed over, even if it was taken or has just ended. After the next offer, or once the request has closed, a decline is refused, and they're told. If the page hears that the offer has ended while it's still asking, the question closes and nothing is declined. A lapse, a withdrawal or a cancellation isn't a decline.
- A book is its title, author and language, so a translation is another book. Capitals, accents, punctuation and spacing make no difference. It leaves the catalog with its last copy, and is the same book if it's added again. Two spellings that an earlier release saved as two books stay two entries, though declining one rules out both.
- A decline stays with its entry through an edit. It also covers the book that the entry was in the question, and the one that it was when the decline arrived. One that an earlier release saved may cover only its own entry.

Mail and "To tell":
- A visitor is mailed when a book is offered to them, and when one that they've taken comes back. Those mails are dropped if the offer ends first. The end of an offer that they never took is only on their page.
- "Your book is no longer kept" names the book as it was before any correction that ended the offer, and links to their page. That mail goes out, and a card's line in "To tell" stays, even if there has since been another offer, or the request has ended. Each lost book has its own.
- A visitor's own doing is declining, canceling or changing their request, or entering a code, while the offer still stands, so not once midnight has spoiled it. So is a decline or a change that's entered for a card. A hand-over isn't a loss. What a librarian does at the desk isn't their own doing, even to their own offer, and nor is closing a card's request, which can't be canceled.

Desk cards:
- Cards are numbered from 1. A name has up to 100 characters, may repeat and can be corrected. The desk shows it as "Maria (card 7)".
- A search finds the card that has exactly that number, and then each whose name has that text, ignoring capitals and accents, with the latest departure first and no cap. A blank search finds none. "New request" makes the same search as the name is typed, and doesn't stop a second card.
- However "New request" is left, or if it's pressed again, nothing that was typed in it is shown again. While it stays open, a save that's refused or fails keeps what was typed, and after it's left, the desk is only told why. Opening it dismisses any notice that quotes another form.
- A code is 12 random letters and digits, with none that look alike (0, O, 1, I and L), and capitals and spaces don't matter. It's shown once and works for 7 times 24 hours, and a new one replaces it.
- In a move, an account keeps its own last wishes unless it has none, or the card brings a request or a book.

People and screens:
- An invitation belongs to whoever sent it last, even if someone else has since changed its role. When they're disabled or demoted it's withdrawn, whatever its role, and its address is freed. Enabling or promoting them doesn't bring it back.
- From 390 to 1,280 px wide, a badge wraps and shows all of its names and titles, and no name or title widens the page. The header shortens the name of whoever is signed in, if it has to.
