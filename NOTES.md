# Notes

## Rules that always hold
Who may see and do what:
- A **visitor** is anyone who has joined. They ask for a book, change or cancel their own request, and take or decline what they're offered. They see which books they could finish, but only a librarian can offer one. They never see another visitor's name, request, offer or loan, on the page or in a mail.
- A **desk card** makes a visitor of someone who has no account. Its holder is in the same queue, under the same rules. Only librarians see cards.
- A **librarian** keeps the catalog, sees every request, makes and withdraws offers, hands books over and takes them back. They can close any request. They can ask, change a request or answer only for a desk card, and never for someone else's account, even one that a card has moved to.
- The **head librarian** is a librarian who also appoints the others. Once they've disabled or demoted someone, no invitation that's recorded as that person's lets anyone in.
- Someone who isn't signed in sees nothing of the library.

Suggestions:
1. A book that's suggested to me is in one of my languages.
2. I can finish it at my pace before I leave, counting from the day that I can have it.
3. A book that I've declined is never suggested to me again, whichever copy or catalog entry it is, even on a later vacation, and whether I declined it on my card or in the account that it moved to. That holds however its entry was edited while I was answering.
4. Those three hold for as long as the offer stands, and not just when it's made.
5. A copy is on offer to only one visitor at a time, and isn't lent to anyone else meanwhile.
6. The desk lists everyone who is waiting, with the fewest choices first.
7. An offer that still suits me stands until I decline it, a librarian withdraws it or my request closes.
8. I have one request, one offer and one book at a time, and can ask again once the book is back.
9. My request is never saved without a language that its form shows.

Switching an offer to another copy:
1. My offer only switches from a copy that's out to a copy of the same book that's on the shelf. It's still the same offer.
2. A switch never takes or declines a book for me, and never tells me, or "To tell", that my book is no longer kept.

Mail:
1. If a book that I've taken stops being kept for me, and that wasn't my own doing, I'm mailed once, unless my account is disabled. A card gets no mail, so the desk lists it and the book under "To tell" instead, until a librarian presses "Told".
2. A mail tells me nothing about another visitor, and never says that my book is back while it's out.

Moving a card to an account:
1. A card moves whole or not at all, once, and only to someone who enters its code.
2. The account keeps its name, declines and borrowed books, and gains the card's. It also gains the card's open request, with its place in the queue and its offer, or the book that the card has out, with its due date.
3. If either has declined the book that's on offer, that offer lapses. Otherwise it stands, taken or not.
4. The move is refused if the card has an open request or a book out, and so has the account. Nothing changes, the visitor is told why, and the code still works.
5. A wrong, used, replaced or expired code gets one and the same refusal.
6. After the move, the card is gone from the desk and from "To tell". The move itself sends no mail.

## Other rules that a user would notice
- Days are those of the library, in Bulgaria, whatever a visitor's phone says.
- The day of departure isn't a reading day, so that the book can come back that morning. Today is one, and so is the day that a book is expected back.
- A book that's out is due back "soon" if this visitor can still finish it. There's no other limit.
- Favorite kinds only rank the choices, and rule none out.
- A book that a visitor has borrowed before isn't a choice, even if it came back unread.
- A translation is another book, so someone who declines *The Hobbit* may still be offered *Der Hobbit*.
- A departure has to be from tomorrow to a year away, and an expected return from today to a year away.
- A book has up to 5,000 pages, and a pace is up to 1,000 a day. Languages and kinds come from fixed lists.
- While anything but spaces is left typed in the field for languages, a form that asks for a book or changes a request saves nothing. It keeps what was entered, and says to pick the language from the list or clear the text.
- A request leaves the desk on the day that its visitor does.
- Choices are counted in books, not copies. A copy that's on offer to someone else isn't a choice.
- Among requests with as many choices, the earlier departure comes first, and then whoever has waited longer.
- A visitor's choices are listed with their favorite kinds first, and then by how soon they can start. At the desk a book goes last, with a warning, if offering it would leave another waiting visitor with nothing.
- An overdue copy isn't suggested until it's back or has a new date. An offer that was already made stands while the book could still be finished if it came back today.
- When a copy is checked in or added, an offer for another copy of that catalog entry that's still out, overdue or not, switches to it. All then goes as if that visitor's own copy had been checked in. The copy that they were waiting for keeps its reader and its date, and can be suggested to others.
- Of several who are waiting, the copy goes to one who has taken their offer, then to the earlier departure, and then to whoever asked first. But a copy that comes back while it's on offer stays with that visitor, even if they haven't answered.
- Nothing else switches an offer, so a copy that's freed on the shelf, as by a decline, doesn't. An offer that has ended isn't revived. One that midnight has spoiled counts as ended even if a check-in is the day's first change, so its copy goes to whoever else is waiting.
- The desk says who to put a copy aside for as it's checked in or added, even if the screen was out of date. An added copy that nobody is waiting for gets no message.
- An offer lapses, and the request goes back in the queue, as soon as the book no longer suits: a day passes, its return slips, its details or the request change, or the copy is removed. A lapsed or withdrawn offer isn't a decline, and nor is canceling a request.
- A decline that arrives after the next offer, or after the request has closed, is refused and doesn't count. The visitor is told. If the page hears that an offer has ended while it's still asking whether to decline it, the question closes, and nothing is declined.
- Withdrawing an offer or closing a request is refused if the offer has changed since the librarian saw it, as when it has just been taken. They can then press again.
- A book that a visitor takes is kept for them until a librarian hands it over. They can still decline it until then. It's then expected back on the morning after they should finish it.
- A visitor is mailed when a book is offered to them, and when one that they've taken comes back or is no longer kept. Other news, such as the end of an offer that they never took, is only on their page.
- "Your book is no longer kept" names the book as it was before any correction that ended the offer, and links to their page. It goes out even if they've since had another offer, or their request has ended. The other two mails are dropped if their offer ends first.
- A visitor's own doing is declining, canceling or changing their request, or entering a card's code, while the offer still stands. So is a decline or a change that's entered for a card. They get no mail for that, or for a hand-over. A librarian whose own offer ends at the desk is mailed like anyone else.
- Any visitor may see when a copy is due, though that can hint at its borrower's pace.
- Librarians can also lend a copy to a walk-in reader, who has neither an account nor a card.
- A book leaves the catalog with its last copy. If it's added again it's the same book, so declines still count. Capitals, accents, punctuation and spacing don't make a title or an author different. Two spellings that an earlier release saved as two books stay two entries, though declining one rules out both.
- Editing a book corrects it, and its declines stay with it. They also still cover the title, author and language that it had in the question that was confirmed, and those that it had when the decline arrived, in case either book is added later. A decline that an earlier release saved covers what it did then, which may be only its own entry, and isn't backfilled.
- Disabling an account closes its request, and frees any copy that was on offer to it.
- Disabling or demoting someone withdraws each invitation of theirs that hasn't been accepted, whatever its role, and frees its address. An invitation belongs to whoever sent it last, even if someone else has since changed its role. Enabling or promoting them brings none back.
- Cards are numbered from 1, and no number is used twice. A name has up to 100 characters, may repeat and can be corrected. The desk shows it as "Maria (card 7)".
- A search finds the card that has exactly that number, and then each whose name has that text, ignoring capitals and accents, with the latest departure first and no cap. A blank search finds none. "New request" makes the same search as the name is typed, and doesn't stop a second card.
- However "New request" is left, nothing that was typed in it is shown again, and the next one starts afresh. Pressing "New request" while it's open does that too. While it stays open, a save that's refused or fails keeps what was typed. If a save fails after it's left, the desk is only told why. Opening it also dismisses any notice that quotes another form.
- For a card, one press takes an offer and hands the copy over. If the copy is out, that's refused, and the offer isn't taken.
- A card's request can't be canceled, only closed by the desk. If they had taken a book, that's listed under "To tell".
- "To tell" has a line for each book that was lost, even if the card has since had another offer, or its request has ended.
- From 390 to 1,280 px wide, a badge wraps and shows all of its names and titles, and no name or title widens the page. The header shortens the name of whoever is signed in, if it has to.
- A code is 12 random letters and digits, in which capitals and spaces don't matter. It has none that look alike (0, O, 1, I and L). It works once, for 7 times 24 hours, and a new one replaces it. It's only shown once.
- A request whose day of departure has come isn't open, so it doesn't stop a move. An account keeps its own last wishes unless it has none, or the card brings a request or a book.
- If midnight has spoiled an account's taken offer, and entering a code is the day's first change, the account is still mailed about that book.
