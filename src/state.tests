// These tests break each rule in `State.rules` on purpose. The mutations never do, so nothing else
// would notice if a rule were weakened or removed.
import ../share/books { Title }
import ./helpers { march }

const solaris = Details {
  title: "Solaris",
  author: "Lem",
  language: :polish,
  kind: :fantasy,
  pages: 200,
}

const eden = Details { ..solaris, title: "Eden" }

const anns_profile = Profile {
  wishes: Wishes { languages: [:polish], pace: 50, leaves: march(5) },
  status: :open,
  asked_at: Moment.epoch(),
}

fn offer_of(copy_id: Str, status: OfferStatus = :offered) -> Offer {
  Offer { id: "an offer", book_id: "solaris", copy_id, librarian_id: "lia", status }
}

// It's March 1. Three visitors have just enough time for Solaris. Ann has been offered its first
// copy, and Di has declined it.
fn sample_state() -> State {
  var sample = State {}
  sample.books.insert("solaris", Book { details: solaris })
  sample.copies.insert("first", BookCopy { book_id: "solaris", number: 1 })
  sample.copies.insert("second", BookCopy { book_id: "solaris", number: 2 })
  sample.put_profile("ann", anns_profile)
  sample.put_profile("bo", anns_profile)
  sample.put_profile("di", Profile { ..anns_profile, declined: ["solaris"] })
  sample.offers.insert("ann", offer_of("first"))
  sample
}

// Returns the name of the first rule that this person's edit breaks. Lia is a librarian, and the
// rest are visitors.
fn broken_by(user_id: Str, before: State, make_edit: fn(edit State)) -> Text? {
  role = if user_id == "lia" { Role.staff } else { Role.member }
  var after = copy before, tx = saved_state.fake_tx(user_id, march(1).start_of_day(), role.rank())
  make_edit(edit after)
  saved_state.run_rules(before, after, edit tx)
  tx.broken_rule.map(rule => "{rule.text()}")
}

fn is_allowed(user_id: Str, make_edit: fn(edit State)) -> Bool {
  broken_by(user_id, sample_state(), make_edit) is none
}

fn sample_with(make_edit: fn(edit State)) -> State {
  var sample = sample_state()
  make_edit(edit sample)
  sample
}

const walk_in = Loan { borrower_id: none, since: Moment.epoch(), due: march(1) }

fn State.lend(edit self, copy_id: Str, loan: Loan) {
  _ = @copies.update(copy_id, it => { it.loan = loan })
}

test "only a librarian sets someone else's name" {
  expect is_allowed(each("ann", "lia"), db => db.names.put("ann", "Ann"))
  expect not is_allowed("bo", db => db.names.put("ann", "Ann"))
}

test "an invitation doesn't outlast its sender's place" {
  var tx = saved_state.fake_tx("lia", march(1).start_of_day(), Role.admin.rank())
  (role, is_disabled) = (each(Role.all), each(false, true))
  vera = members.add_account(edit tx, "vera@example.com", members.no_password(), database)
  members.set_role(edit tx, vera.id, role.rank(), members.allowed_by_app(), database)
  if is_disabled {
    members.disable(edit tx, vera.id, members.allowed_by_app(), database)
  }

  inviting =
    sample_with(db => db.inviters.put("cy", Inviter { id: vera.id, rank: Role.admin.rank() }))
  saved_state.run_rules(inviting, inviting, edit tx)
  expect (tx.broken_rule is none) == (role is :admin and not is_disabled)
}

test "only a librarian changes the catalog" {
  user_id = each("ann", "lia")
  retitled = Book { details: eden }
  expect is_allowed(user_id, db => db.books.put(each("solaris", "eden"), retitled))
    == (user_id == "lia")
  expect is_allowed(user_id, db => db.copies.remove("second")) == (user_id == "lia")
}

test "a book is never forgotten" {
  expect not is_allowed("lia", db => {
    db.offers.remove("ann")
    db.books.remove("solaris")
  })
}

test "a book isn't entered twice" {
  twin = Book { details: Details { ..solaris, title: "“Solaris”" } }
  with_eden = sample_with(db => db.books.put("eden", Book { details: eden }))
  expect broken_by("lia", with_eden, db => db.books.put(each("eden", "new"), twin))
    == "a book isn't entered twice"
}

test "twins that an earlier release saved can still be corrected" {
  twin = Details { ..solaris, title: "“Solaris”" }
  with_twin = sample_with(db => db.books.put("twin", Book { details: twin }))
  expect broken_by("lia", with_twin, db => db.books.put("twin", Book {
    details: Details { ..twin, pages: 190 },
  })) is none
}

test "a copy is always of the same book" {
  before = sample_with(db => db.books.put("eden", Book { details: eden }))
  expect broken_by("lia", before, db => db.copies.put("third", BookCopy {
    book_id: "eden",
    number: 1,
  })) is none

  (copy_id, book_id) = each(("second", "eden"), ("third", "no such book"))
  expect broken_by("lia", before, db => db.copies.put(copy_id, BookCopy { book_id, number: 1 }))
    == "a copy is always of the same book"
}

test "only a visitor says what they want" {
  faster = Profile { ..anns_profile, wishes: Wishes { ..anns_profile.wishes, pace: 90 } }
  expect is_allowed("ann", db => db.put_profile("ann", faster))
  expect not is_allowed(each("bo", "lia"), db => db.put_profile("ann", faster))
  expect not is_allowed(each("ann", "lia"), db => db.put_profile("cy", faster))

  closed = Profile { ..anns_profile, status: :closed }
  expect is_allowed("lia", db => db.put_profile("bo", closed))
  expect not is_allowed("ann", db => db.put_profile("bo", closed))
}

test "a librarian can't decline for a visitor, or change their place in the queue" {
  forged = each(
    Profile { ..anns_profile, declined: ["solaris"] },
    Profile { ..anns_profile, asked_at: Moment.epoch() + 1h },
  )
  status = each(RequestStatus.all)
  expect broken_by(each("bo", "lia"), sample_state(), db => db.put_profile("ann", Profile {
    ..forged,
    status,
  })) == "only a visitor asks, changes their request or declines"
}

test "a librarian can't reopen a request" {
  closed = sample_with(db => db.close_request("bo", anns_profile, :closed))
  user_id = each("bo", "lia")
  expect (broken_by(user_id, closed, db => db.put_profile("bo", anns_profile)) is none)
    == (user_id == "bo")
}

test "a profile lists only the books that were declined or lent" {
  rule = "a profile lists only the books that were declined or lent"
  declining = Profile { ..anns_profile, declined: ["solaris"], declined_as: [identity(solaris)] }
  expect is_allowed("ann", db => db.put_profile("ann", declining))
  retitled = Profile { ..declining, declined_as: [identity(solaris), identity(eden)] }
  expect is_allowed("ann", db => db.put_profile("ann", retitled))
  expect broken_by("bo", sample_state(), db => db.put_profile("bo", declining)) == rule
  forged = each(
    Profile { ..declining, declined: ["eden"] },
    Profile { ..declining, declined: [] },
    Profile { ..declining, declined_as: [identity(eden)] },
    Profile { ..declining, declined_as: [] },
    Profile { ..retitled, declined_as: retitled.declined_as + [identity(eden)] },
  )
  expect broken_by("ann", sample_state(), db => db.put_profile("ann", forged)) == rule

  taken = sample_with(db => db.offers.put("ann", offer_of("first", :taken)))
  has_read = Profile { ..anns_profile, borrowed: ["solaris"] }
  expect broken_by("lia", taken, db => db.close_request("ann", has_read, :closed)) == rule
  expect broken_by("lia", taken, db => {
    db.lend("first", Loan { ..walk_in, borrower_id: "ann" })
    db.close_request("ann", has_read, :closed)
  }) is none

  returned = sample_with(db => db.put_profile("bo", has_read))
  expect broken_by("bo", returned, db => db.put_profile("bo", anns_profile)) == rule
}

test "a decline is never forgotten" {
  offered_eden = sample_with(db => {
    db.books.put("eden", Book { details: eden })
    db.offers.put("di", Offer { ..offer_of("third", :withdrawn), book_id: "eden" })
  })

  twice = Profile { ..anns_profile, declined: ["solaris", "eden"], declined_as: [identity(eden)] }
  expect broken_by("di", offered_eden, db => db.put_profile("di", twice)) is none
  expect broken_by(
    "di",
    sample_with(db => db.put_profile("di", twice)),
    db => db.put_profile("di", Profile { ..twice, declined_as: [] }),
  ) == "a decline is never forgotten"

  expect not is_allowed(each("di", "lia"), db => db.put_profile("di", anns_profile))
  expect not is_allowed("di", db => db.profiles.remove("di"))
}

test "only a librarian offers a book, and only its visitor takes it" {
  user_id = each("ann", "bo", "lia")
  expect is_allowed(user_id, db => db.offers.put("bo", offer_of("second"))) == (user_id == "lia")
  expect is_allowed(user_id, db => db.offers.put("ann", offer_of("first", :taken)))
    == (user_id == "ann")
  expect not is_allowed(user_id, db => db.offers.put("bo", offer_of("second", :taken)))
  expect is_allowed(user_id, db => db.offers.put("ann", offer_of("first", :withdrawn)))
    == (user_id == "lia")

  ended = sample_with(db => db.offers.put("ann", offer_of("first", :withdrawn)))
  expect (broken_by(user_id, ended, db => db.offers.remove("ann")) is none) == (user_id != "bo")
  expect is_allowed(user_id, db => db.close_request("ann", anns_profile, :closed))
    == (user_id != "bo")
}

test "an offer stands for as long as it suits" {
  user_id = each("ann", "bo", "lia")
  expect broken_by(user_id, sample_state(), db => db.offers.put("ann", offer_of("first", :lapsed)))
    == "an offer stands for as long as it suits"
  expect not is_allowed(user_id, db => db.offers.remove("ann"))
  expect not is_allowed(user_id, db => db.offers.put("ann", offer_of("second")))

  spoiled = sample_with(db => db.lend("first", Loan { ..walk_in, due: march(2) }))
  expect broken_by(user_id, spoiled, db => db.offers.put("ann", offer_of("first", :lapsed))) is none
}

test "a librarian can withdraw a taken offer, but can't undo the answer" {
  taken = sample_with(db => db.offers.put("ann", offer_of("first", :taken)))
  expect broken_by("lia", taken, db => db.offers.put("ann", offer_of("first", :withdrawn))) is none
  expect broken_by("lia", taken, db => db.offers.put("ann", offer_of("first")))
    == "an offer stands for as long as it suits"
}

test "an offer that has ended is one that was made" {
  ended = offer_of("second", each(OfferStatus.lapsed, :withdrawn))
  expect broken_by(
    each("ann", "bo", "lia"),
    sample_state(),
    db => db.offers.put(each("ann", "bo"), ended),
  ) == "only a librarian offers a book, and only its visitor takes it"
}

test "a copy that's on offer isn't offered or lent to anyone else" {
  expect not is_allowed("lia", db => db.offers.put("bo", offer_of("first")))
  loan = Loan { borrower_id: each(none, some("bo")), since: Moment.epoch(), due: march(1) }
  expect is_allowed("lia", db => {
    db.close_request("bo", anns_profile, :closed)
    db.lend("second", loan)
  })

  expect broken_by("lia", sample_state(), db => db.lend("first", loan))
    == "a copy that's on offer isn't lent to anyone else"
}

test "a copy that's out and on offer doesn't go straight to another borrower" {
  before = sample_with(db => db.lend("first", walk_in))
  next_loan = each(
    Loan { ..walk_in, borrower_id: "bo" },
    Loan { ..walk_in, borrower_id: "ann" },  // She hasn't taken it yet.
    Loan { ..walk_in, since: Moment.epoch() + 1h },
  )

  expect broken_by("lia", before, db => db.lend("first", next_loan))
    == "a copy that's on offer isn't lent to anyone else"
  expect broken_by("lia", before, db => db.lend("first", Loan { ..walk_in, due: march(2) })) is none
}

test "one change can't offer a copy to two visitors" {
  before = sample_with(db => db.put_profile("cy", anns_profile))
  expect broken_by("lia", before, db => {
    db.offers.put("bo", offer_of("second"))
    db.offers.put("cy", offer_of("second"))
  }) == "a copy is on offer to one visitor at a time"
}

test "a visitor has one book at a time, and asks again once it's back" {
  bos_loan = Loan { ..walk_in, borrower_id: "bo" }
  reading = sample_with(db => {
    db.copies.insert("third", BookCopy { book_id: "solaris", number: 3 })
    db.close_request("bo", anns_profile, :closed)
    db.lend("second", bos_loan)
  })

  expect broken_by("lia", reading, db => db.lend("third", walk_in)) is none
  expect broken_by("lia", reading, db => db.lend("third", bos_loan))
    == "a visitor has one book at a time"
  expect broken_by("bo", reading, db => db.put_profile("bo", anns_profile))
    == "a visitor who has a book has no request"
  expect broken_by("lia", sample_state(), db => db.lend("second", bos_loan))
    == "a visitor who has a book has no request"
}

// A spoiled offer lapses before the rules see it, so this tries the test that both of them use.
fn may_stay(visitor_id: Str, make_edit: fn(edit State)) -> Bool {
  var after = sample_state()
  make_edit(edit after)
  after.offer_may_stay(private_rows.read_as(visitor_id), march(1))
}

test "every open offer suits its visitor today" {
  visitor_id = each("bo", "di", "nobody")
  expect may_stay(visitor_id, db => db.offers.put(visitor_id, offer_of("second")))
    == (visitor_id == "bo")
  expect not may_stay("ann", db => db.copies.remove("first"))
  expect not may_stay("ann", db => db.put_profile("ann", Profile {
    ..anns_profile,
    status: :closed,
  }))

  // She declined another entry for this book, such as a twin that an earlier release saved.
  wary = Profile { ..anns_profile, declined: ["twin"], declined_as: [identity(solaris)] }
  expect not may_stay("ann", db => db.put_profile("ann", wary))

  spoiled = each(Details { ..solaris, pages: 201 }, Details { ..solaris, language: :czech })
  expect not may_stay("ann", db => db.books.put("solaris", Book { details: spoiled }))
}

expect identity(Details { ..solaris, title: " SOLA ris\u{a0}", pages: 9 }) == identity(solaris)
expect identity(Details { ..solaris, language: :english }) != identity(solaris)

fn is_one_title(title: Title, retyped: Title) -> Bool {
  identity(Details { ..solaris, title }) == identity(Details { ..solaris, title: retyped })
}

test is_one_title {
  "Salem's Lot", "Salem’s Lot"           => true
  "'Salem's Lot", "Salems Lot"           => true
  "Salem`s Lot", "Salem´s Lot"           => true
  "Сім'я", "Сімʼя"                       => true
  "Catch-22", "Catch–22"                 => true
  "„Под игото“", "«Под игото»"           => true
  "Eat, Pray, Love", "Eat Pray Love"     => true
  "And Then...", "And Then…"             => true
  "Schach\u{ad}novelle", "Schachnovelle" => true
  "Işık", "IŞIK"                         => true
  "Οδύσσεια", "ΟΔΥΣΣΕΙΑ"                 => true
  "Moromeții", "Moromeţii"               => true
  "Мёртвые души", "Мертвые души"         => true
  "Dune", "Dune Messiah"                 => false
  "Volume 1", "Volume 2"                 => false
  "C", "C++"                             => false
  "Под игото", "Под иглото"              => false
}

test "capitals don't make a title different" (title: Text) {
  expect plain(unicode.upper(title)) == plain(title) and plain(unicode.lower(title)) == plain(title)
}

// ## Switching an offer

// Both copies are out, and Ann's offer is for the first.
fn before_switch(status: OfferStatus) -> State {
  sample_with(db => {
    db.lend("first", walk_in)
    db.lend("second", walk_in)
    db.offers.put("ann", offer_of("first", status))
  })
}

fn State.end_loan(edit self, copy_id: Str) {
  _ = @copies.update(copy_id, it => { it.loan = none })
}

fn State.switch_ann(edit self, status: OfferStatus) {
  @end_loan("second")
  @offers.put("ann", offer_of("second", status))
}

test "a librarian switches an offer to a copy that comes in, and its answer stays" {
  (status, new_status) = (each(OfferStatus.offered, :taken), each(OfferStatus.all))
  user_id = each("ann", "lia")
  expect (broken_by(user_id, before_switch(status), db => db.switch_ann(new_status)) is none)
    == (user_id == "lia" and new_status == status)
  expect broken_by("lia", before_switch(status), db => {
    db.copies.insert("third", BookCopy { book_id: "solaris", number: 3 })
    db.offers.put("ann", offer_of("third", status))
  }) is none
}

type BadSwitch =
  | to_a_copy_thats_out
  | to_a_copy_that_was_in
  | to_another_book
  | from_the_shelf
  | from_a_copy_thats_back
  | from_a_removed_copy
  | to_a_new_offer
  | with_a_new_request

test "an offer only switches from a copy that's out to one of its book that has come in" {
  (status, slip) = (each(OfferStatus.offered, :taken), each(BadSwitch.all))
  var before = before_switch(status)
  before.books.put("eden", Book { details: eden })
  if slip is :to_a_copy_that_was_in { before.end_loan("second") }
  if slip is :from_the_shelf { before.end_loan("first") }

  // A librarian speaks for her, so only the rule for switches keeps her request as it was.
  before.desk_cards.put("ann", maria)
  expect broken_by("lia", before, db => {
    db.switch_ann(status)
    switched = offer_of("second", status)
    match slip {
      :to_a_copy_that_was_in | :from_the_shelf => {}
      :to_a_copy_thats_out => db.lend("second", walk_in)
      :to_another_book => {
        db.copies.insert("third", BookCopy { book_id: "eden", number: 1 })
        db.offers.put("ann", Offer { ..switched, book_id: "eden", copy_id: "third" })
      }
      :from_a_copy_thats_back => db.end_loan("first")
      :from_a_removed_copy => db.copies.remove("first")
      :to_a_new_offer => db.offers.put("ann", Offer { ..switched, id: "another" })
      :with_a_new_request =>
        db.put_profile("ann", Profile { ..anns_profile, asked_at: Moment.epoch() + 1h })
    }
  }) is not none
}

test "a switch doesn't revive an offer that has ended, or that no longer suits" {
  var before = before_switch(each(OfferStatus.taken, :withdrawn, :lapsed))
  if before.offers.get("ann")?.status == :taken {
    before.lend("first", Loan { ..walk_in, due: march(2) })
  }

  expect broken_by("lia", before, db => db.switch_ann(:taken))
    == "only a librarian offers a book, and only its visitor takes it"
}

test "a switch only takes a copy from someone whose offer has lapsed" {
  (is_spoiled, status) = (each(true, false), each(OfferStatus.lapsed, :withdrawn))
  var before = before_switch(:taken)
  before.offers.put("bo", offer_of("second"))
  if is_spoiled {
    before.put_profile("bo", Profile {
      ..anns_profile,
      wishes: Wishes { ..anns_profile.wishes, pace: 49 },
    })
  }

  expect (broken_by("lia", before, db => {
    db.offers.put("bo", offer_of("second", status))
    db.switch_ann(:taken)
  }) is none) == (is_spoiled and status is :lapsed)
}

// ## Desk cards

const maria = DeskCard { number: 1, name: "Maria" }

fn State.add_desk_card(edit self, id: Str, card: DeskCard) {
  @last_card_number = card.number
  @desk_cards.put(id, card)
  @put_profile(id, anns_profile)
}

fn with_maria() -> State { sample_with(db => db.add_desk_card("card-1", maria)) }

test "only a librarian makes or edits a desk card" {
  user_id = each("ann", "lia")
  expect is_allowed(user_id, db => db.add_desk_card("card-1", maria)) == (user_id == "lia")
  renamed = DeskCard { ..maria, name: "Mariya" }
  expect (broken_by(user_id, with_maria(), db => db.desk_cards.put("card-1", renamed)) is none)
    == (user_id == "lia")
  expect broken_by(user_id, with_maria(), db => db.desk_cards.remove("card-1")) is not none
}

test "no card number is used twice" {
  rule = "no card number is used twice"
  used = sample_with(db => { db.last_card_number = 1 })
  expect broken_by("lia", used, db => db.add_desk_card("card-1", maria)) == rule
  expect broken_by("lia", used, db => { db.last_card_number = 0 }) == rule
  expect broken_by("lia", sample_state(), db => db.desk_cards.put("card-1", maria)) == rule
  second = DeskCard { ..maria, number: 2 }
  expect broken_by("lia", each(used, with_maria()), db => db.add_desk_card("card-1", second))
    == rule
}

test "an account never becomes a desk card" {
  expect not is_allowed("lia", db => db.add_desk_card(each("bo", "cy"), maria))
  namesake = sample_with(db => db.put_profile("card-1", anns_profile))
  expect broken_by("lia", namesake, db => db.add_desk_card("card-1", maria))
    == "an account never becomes a desk card"
}

test "a librarian says what a desk card wants, and another visitor doesn't" {
  (user_id, id) = (each("ann", "lia"), each("card-1", "bo"))
  faster = Profile { ..anns_profile, wishes: Wishes { ..anns_profile.wishes, pace: 90 } }
  expect (broken_by(user_id, with_maria(), db => db.put_profile(id, faster)) is none)
    == (user_id == "lia" and id == "card-1")
}

test "a librarian answers for a desk card, and can lend it its own offer at once" {
  offered = sample_with(db => {
    db.add_desk_card("card-1", maria)
    db.offers.put("card-1", offer_of("second"))
  })

  user_id = each("ann", "lia")
  expect (broken_by(user_id, offered, db => db.offers.put("card-1", offer_of("second", :taken)))
      is none)
    == (user_id == "lia")

  (borrower_id, copy_id) = (each("ann", "card-1"), each("first", "second"))
  expect (broken_by("lia", offered, db => {
    db.close_request(borrower_id, anns_profile, :closed)
    db.lend(copy_id, Loan { ..walk_in, borrower_id })
  }) is none) == (borrower_id == "card-1" and copy_id == "second")
}

// ## Moving a desk card

const marias_profile = Profile {
  ..anns_profile,
  asked_at: Moment.epoch() + 1h,
  declined: ["eden"],
  declined_as: [identity(eden)],
  borrowed: ["fiasco"],
}

const eds_profile = Profile {
  ..anns_profile,
  status: :closed,
  declined: ["golem"],
  borrowed: ["peace"],
}

const merged_profile = Profile {
  ..marias_profile,
  declined: ["golem", "eden"],
  borrowed: ["peace", "fiasco"],
}

const coded = DeskCard {
  ..maria,
  code: SavedCode { hash: "a hash", expires: march(2).start_of_day() },
}

// Maria has taken the second copy, and has a code. Ed has an account, and no open request.
fn before_move() -> State {
  sample_with(db => {
    db.add_desk_card("card-1", coded)
    db.put_profile("card-1", marias_profile)
    db.offers.put("card-1", offer_of("second", :taken))
    db.to_tell.put("card-1", [Loss { offer_id: "an earlier offer", book: eden }])
    db.put_profile("ed", eds_profile)
  })
}

fn State.forget_maria(edit self) {
  @desk_cards.remove("card-1")
  @profiles.remove("card-1")
  @offers.remove("card-1")
  @to_tell.remove("card-1")
}

fn State.move_to_ed(edit self) {
  @forget_maria()
  @put_profile("ed", merged_profile)
  @offers.put("ed", offer_of("second", :taken))
}

const move_rule = "a desk card only leaves by moving whole"

test "a desk card only moves to the caller, and while it has a code" {
  expect broken_by("ed", before_move(), db => db.move_to_ed()) is none
  expect broken_by(each("bo", "lia", ""), before_move(), db => db.move_to_ed()) == move_rule

  var before = before_move()
  expired = SavedCode { hash: "a hash", expires: march(1).start_of_day() }
  before.desk_cards.put("card-1", DeskCard { ..maria, code: each(none, some(expired)) })
  expect broken_by("ed", before, db => db.move_to_ed()) == move_rule
}

test "a move leaves nothing out, and makes nothing up" {
  forged = each(
    Profile { ..merged_profile, declined: ["golem"] },
    Profile { ..merged_profile, declined: ["eden"] },
    Profile { ..merged_profile, declined_as: [] },
    Profile { ..merged_profile, borrowed: ["peace"] },
    Profile { ..merged_profile, borrowed: ["fiasco"] },
    Profile { ..merged_profile, asked_at: Moment.epoch() },
    Profile { ..merged_profile, wishes: Wishes { ..merged_profile.wishes, pace: 90 } },
  )

  expect broken_by("ed", before_move(), db => {
    db.move_to_ed()
    db.put_profile("ed", forged)
  }) == move_rule
}

type Slip = drops_offer | untakes | lapses | keeps_request | keeps_line | lends | removes_copy

test "a move takes the offer as it stands, leaves nothing behind and does nothing else" {
  slip = each(Slip.all)
  expect broken_by("ed", before_move(), db => {
    db.move_to_ed()
    match slip {
      :drops_offer => db.offers.remove("ed")
      :untakes => db.offers.put("ed", offer_of("second"))
      :lapses => db.offers.put("ed", offer_of("second", :lapsed))
      :keeps_request => db.put_profile("card-1", marias_profile)
      :keeps_line => db.to_tell.put("card-1", [])
      :lends => db.lend("second", Loan { ..walk_in, borrower_id: "ed" })
      :removes_copy => db.copies.remove("first")
    }
  }) == move_rule
}

test "a move doesn't replace an open request, or let off anyone else's rows" {
  var before = before_move()
  before.put_profile("ed", Profile { ..eds_profile, status: :open })
  expect broken_by("ed", before, db => db.move_to_ed()) == move_rule

  victim = each(0..3)
  expect broken_by("ed", before_move(), db => {
    db.move_to_ed()
    match victim {
      0 => db.put_profile("di", anns_profile)
      1 => db.offers.put("ann", offer_of("first", :taken))
      else => db.books.put("eden", Book { details: eden })
    }
  }) is not none
}

test "a card's book moves with its due date" {
  marias_loan = Loan { ..walk_in, borrower_id: "card-1" }
  var before = before_move()
  before.close_request("card-1", marias_profile, :closed)
  before.lend("second", marias_loan)
  eds_loan = Loan { ..marias_loan, borrower_id: "ed" }
  loan = each(eds_loan, marias_loan, walk_in, Loan { ..eds_loan, due: march(9) })
  expect broken_by("ed", before, db => {
    db.forget_maria()
    db.put_profile("ed", Profile { ..merged_profile, status: :closed })
    db.lend("second", loan)
  }) == if loan == eds_loan { none } else { some(move_rule) }
}
