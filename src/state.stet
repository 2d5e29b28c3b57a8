// What the server saves. Rows are held in memory, and each change is synced to a log on disk before
// the reply is sent.
part exemptions
part invariants
part losses
part move_rule
part rules
part switch_rule

import text_search
import time { Date }
import unicode
import server/members
import server/private_rows { Private }
import server/saved_state
import server/store
import ../share/books { Details }
import ../share/reading { Wishes }
import ./calendar
import ./offer_mail
import ./roles { Role }

// A form shows the message that follows each `where`.
pub type UserName = Text
  where not it.is_blank() and it.char_count() <= 100, "Enter a name of up to 100 characters."

// Whoever last sent an invitation that hasn't been accepted, and the rank that they had then.
pub data Inviter { id: Text, rank: Int }

// A book's row outlasts its last copy, so that it's the same book if it's added again.
pub data Book { details: Details }

// A book's title, author and language, without what people and keyboards type differently. No new
// book may have another's. Profiles save these, so a change to `plain` has to convert theirs.
pub type Identity = (Text, Text, Text)

pub fn identity(book: Details) -> Identity {
  (plain(book.title), plain(book.author), book.language.name)
}

// Accents go too, since Greek capitals leave them out and Turkish ones add a dot.
fn plain(name: Str) -> Text {
  var letters = ""
  for letter in text_search.fold(unicode.nfkd(unicode.name_key(name))).chars {
    if not is_passed_over(letter) { letters.push_char(letter) }
  }

  letters
}

fn is_passed_over(letter: Char) -> Bool {
  match unicode.category(letter) {
    :connector_punctuation | :dash_punctuation | :open_punctuation | :close_punctuation
      | :initial_punctuation | :final_punctuation | :other_punctuation => true
    :nonspacing_mark | :modifier_letter | :modifier_symbol => true  // accents, and ʼ or ` for '
    else => letter.is_space() or unicode.is_default_ignorable(letter)
  }
}

pub data BookIndexes { identity: store.Index<Identity> }

// A rule keeps out new twins. If this index were unique, the server wouldn't start on two spellings
// that an earlier release took for two books.
pub BookIndexes is store.Indexes<Text, Book> {
  fn add_keys(edit self, _id: Text, book: Book) { @identity.add(identity(book.details)) }
}

// Someone who borrows at the desk needs no account, and then has no id.
pub data Loan { borrower_id: Text?, since: Moment, due: Date }

// One physical copy. Its number tells it from the book's other copies.
pub data BookCopy { book_id: Text, number: Int, loan: Loan? = none }

pub data CopyIndexes { book: store.Index<Text>, borrower: store.Index<Text> }

pub CopyIndexes is store.Indexes<Text, BookCopy> {
  fn add_keys(edit self, _id: Text, book_copy: BookCopy) {
    @book.add(book_copy.book_id)
    if book_copy.loan is some(loan) and loan.borrower_id is some(id) { @borrower.add(id) }
  }
}

pub type RequestStatus = open | closed | closed_by_desk

// All that the library knows about a visitor's reading, whether they have an account or a desk
// card. It has their latest request, and the ids of the books that they've ever declined or
// borrowed. A correction can turn an entry into another book, so `declined_as` has which books they
// were, both in the question and at the answer.
pub data Profile {
  wishes: Wishes,
  status: RequestStatus,
  asked_at: Moment,
  declined: List<Text> = [],
  borrowed: List<Text> = [],
  declined_as: List<Identity> = [],
}

pub fn Profile.is_asking(self, today: Date) -> Bool {
  claim result == (@status is :open and today.day_number() < @wishes.leaves.day_number())

  @status is :open and today < @wishes.leaves
}

pub fn Profile.has_declined(self, book_id: Str, book: Identity) -> Bool {
  @declined.has(book_id) or @declined_as.has(book)
}

// Whether they could read this book in time, if they started on `start`.
pub fn Profile.can_read(self, book: Details, start: Date) -> Bool {
  claim result
    == (@wishes.languages.has(book.language)
      and book.pages <= @wishes.pace * (@wishes.leaves.day_number() - start.day_number()))

  @wishes.languages.has(book.language) and reading.can_finish(book.pages, @wishes, start)
}

// Stands in for the account of a visitor who has none. Their profile, offer and loan are saved like
// anyone's, under the id that `desk_card_id` gives. Wherever the code says "card", it means this.
pub data DeskCard { number: Int, name: UserName, code: SavedCode? = none }

// Whoever enters the code before it expires gets the card, so only its hash is saved.
pub data SavedCode { hash: Text, expires: Moment }

pub data DeskCardIndexes { code: store.Index<Text> }

pub DeskCardIndexes is store.Indexes<Text, DeskCard> {
  fn add_keys(edit self, _visitor_id: Text, card: DeskCard) {
    if card.code is some(code) { @code.add_unique(code.hash) }
  }
}

pub fn desk_card_id(number: Int) -> Text { "card-{number}" }

// A book that a desk card's holder had taken, and that's no longer kept for them.
pub data Loss { offer_id: Text, book: Details }

// An offer that's withdrawn or has lapsed is kept until the next, to tell its visitor what
// happened.
pub type OfferStatus = offered | taken | withdrawn | lapsed

pub data Offer { id: Text, book_id: Text, copy_id: Text, librarian_id: Text, status: OfferStatus }

pub fn Offer.is_open(self) -> Bool { @status is :offered | :taken }

pub data OfferIndexes { held_copy: store.Index<Text> }

pub OfferIndexes is store.Indexes<Text, Offer> {
  fn add_keys(edit self, _visitor_id: Text, offer: Offer) {
    if offer.is_open() { @held_copy.add_unique(offer.copy_id) }
  }
}

pub type State {
  pub names: store.Table<Text, UserName> = store.Table(),  // by user id
  pub books: store.Table<Text, Book, store.InMemory, BookIndexes> = store.Table(),
  pub copies: store.Table<Text, BookCopy, store.InMemory, CopyIndexes> = store.Table(),
  pub profiles: store.Table<Text, Private<Profile>> = store.Table(),                   // by visitor
  pub offers: store.Table<Text, Offer, store.InMemory, OfferIndexes> = store.Table(),  // by visitor
  // by visitor
  pub desk_cards: store.Table<Text, DeskCard, store.InMemory, DeskCardIndexes> = store.Table(),
  pub last_card_number: Int = 0,
  pub to_tell: store.Table<Text, List<Loss>> = store.Table(),  // by visitor
  pub inviters: store.Table<Text, Inviter> = store.Table(),    // by the invitee's id
}

// Earlier releases called a profile a card, and saved the table under that name.
pub State is store.Tables { profiles as "cards" }

// What's inside a visitor's profile, for proofs.
pub spec fn State.profile_of(self, visitor_id: Str) -> Profile? {
  opened(@profiles.row(visitor_id), private_rows.read_as(visitor_id))
}

pub fn State.put_profile(edit self, visitor_id: Str, take profile: Profile) {
  claim identical(@profile_of(visitor_id), some(old profile))

  @profiles.put(visitor_id, Private(visitor_id, profile))
}

// Ends a request, along with any offer that was made for it.
pub fn State.close_request(edit self, visitor_id: Str, profile: Profile, status: RequestStatus) {
  @put_profile(visitor_id, Profile { ..profile, status })
  @offers.remove(visitor_id)
}

pub fn State.details_of(self, book_id: Str) -> Details {
  @books.get(book_id)?.details else panic("a book is never forgotten")
}

pub spec fn State.has_offer_of(self, copy_id: Str) -> Bool {
  any visitor_id: Text {
    @offers.row(visitor_id) is some(offer)
      and offer.status is :offered | :taken
      and offer.copy_id == copy_id
  }
}

pub fn State.is_on_offer(self, copy_id: Str) -> Bool {
  // The rules and the mutations both call this, so only this claim would notice a mistake in it.
  claim result == @has_offer_of(copy_id)

  @offers.count_by(it => it.held_copy, copy_id) > 0
}

// Whether this offer is still right for the visitor who has this profile.
pub fn State.is_sound(self, offer: Offer, profile: Profile, today: Date) -> Bool {
  claim result
    == (profile.status is :open
      and @books.row(offer.book_id) is some(book)
      and @copies.row(offer.copy_id) is some(offered)
      and offered.book_id == offer.book_id
      and profile.can_read(book.details, reading.first_day(offered.loan?.due, today))
      and not profile.declined.has(offer.book_id)
      and not profile.declined_as.has(identity(book.details)))
  claim if result { profile.is_asking(today) }

  book = @books.get(offer.book_id) else return false
  offered = @copies.get(offer.copy_id) else return false
  start = reading.first_day(offered.loan?.due, today)
  profile.status is :open
    and offered.book_id == offer.book_id
    and profile.can_read(book.details, start)
    and not profile.has_declined(offer.book_id, identity(book.details))
}

// The visitor's offer, if it can still be acted on. This doesn't count on the change at midnight,
// which may be late.
pub fn State.standing_offer(self, visitor_id: Str, profile: Profile, today: Date) -> Offer? {
  claim if @offers.row(visitor_id) is some(offer)
      and offer.status is :offered | :taken
      and @is_sound(offer, profile, today) {
    result == offer
  } else {
    result is none
  }

  offer = try @offers.get(visitor_id)
  if offer.is_open() and @is_sound(offer, profile, today) { offer } else { none }
}

pub spec fn State.standing_offer_to(self, visitor_id: Str, today: Date) -> Offer? {
  @standing_offer(visitor_id, try @profile_of(visitor_id), today)
}

pub spec fn State.has_lent_to(self, visitor_id: Str) -> Bool {
  any copy_id: Text { @copies.row(copy_id)?.loan?.borrower_id == visitor_id }
}

pub spec fn State.has_live_code(self, visitor_id: Str, hash: Str, now: Moment) -> Bool {
  @desk_cards.row(visitor_id)?.code is some(code) and code.hash == hash and now < code.expires
}

pub const database = saved_state.Database<State>.new()

// Users sign in with an email address that they've shown is theirs. Their session is in a cookie.
pub const store_options: saved_state.Options = saved_state.Options {
  members: members.Options {
    token_transport: :cookie,
    names: :confirmed_emails,
    // Any head librarian can demote or disable another, so that one who leaves can be removed.
    top_role: Role.admin.rank(),
  },
  // Each save from a page has a key, which is held for a day with its reply. Anyone can join, so
  // this keeps one account from crowding the server.
  max_idempotency_keys_per_caller: 5_000,
}
