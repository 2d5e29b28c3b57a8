// Visitors are on the beach and not watching the page, so they're mailed when a book is offered,
// and again when one that they've taken comes back or is no longer kept for them.
import error
import json { Json }
import smtp
import server/backend { Tx }
import server/jobs
import server/mail
import ../share/books { Details }
import ./mail_settings { Mailer }
import ./state { State, database }

// `not_kept` has the words that name the book, since its offer and its entry may both be replaced.
pub type News = offered | back | not_kept(book: Text)

// The words are made when it's sent, since the offer may have ended by then.
pub data Letter { visitor_id: Text, offer_id: Text, news: News }

pub Letter is Json { is_saved = true }

data Letters {}

Letters is jobs.Queue {
  name = "offer mail"
  Value = Letter
}

pub fn announce_offer(edit tx: Tx, visitor_id: Str, offer_id: Str) {
  Letters {}.add(edit tx, visitor_id, Letter { visitor_id, offer_id, news: :offered })
}

// Does nothing unless a visitor with an account has taken this copy.
pub fn announce_return(db: State, edit tx: Tx, copy_id: Str) {
  // The rules then keep the copy on the shelf for as long as the offer is open.
  proved require db.copies.row(copy_id) is some(returned) and returned.loan is none

  (visitor_id, offer) = db.offers.find(it => it.held_copy, copy_id) else return
  if offer.status is not :taken or db.desk_cards.has(visitor_id) { return }
  Letters {}.add(edit tx, visitor_id, Letter { visitor_id, offer_id: offer.id, news: :back })
}

pub fn announce_loss(edit tx: Tx, visitor_id: Str, offer_id: Str, book: Details) {
  Letters {}.add(edit tx, visitor_id, Letter { visitor_id, offer_id, news: :not_kept(named(book)) })
}

fn named(book: Details) -> Text { "“{book.title}” by {book.author}" }

// Sends the mail until the server stops. account_mail.stet logs what's wrong with the settings.
pub fn send_all() {
  (mailer, site_url) = (mail_settings.mailer(), mail_settings.site_url()) catch _ { return }
  Letters {}.run_calls(database, :one_peer, job => send(mailer, site_url, job))
}

// Returns the subject and the first paragraph, or none if the news is stale. privacy.stet proves
// that they tell nothing about anyone else, so whatever a mail takes from the store goes here.
pub fn words_for(db: State, letter: Letter) -> (Text, Text)? {
  match letter.news {
    :offered =>
      ("A book for you", "How about {try on_offer(db, letter)}? Take it, or ask for another:")
    :back => ("Your book is back", "{try on_offer(db, letter)} is waiting for you at the desk.")
    :not_kept(book) => (
      "Your book is no longer kept",
      "{book} is no longer being kept for you. See where things stand:",
    )
  }
}

// Names the letter's book, unless its offer has ended.
fn on_offer(db: State, letter: Letter) -> Text? {
  offer = try db.offers.get(letter.visitor_id)
  if offer.id != letter.offer_id or not offer.is_open() { return none }
  named(db.details_of(offer.book_id))
}

fn send(mailer: Mailer, site_url: Href, job: jobs.Job<Letter>) {
  letter = job.value
  (subject, paragraph) = words_for(database.state(), letter) else return
  visitor = database.members().get(letter.visitor_id) else return
  if visitor.disabled { return }

  address = smtp.Address.parse_international(visitor.name)
    else fail jobs.give_up(error.other("bad address"))
  link: Href = "{site_url}/my-book"
  message = smtp.Mail {
    sender: smtp.Mailbox { name: "The beach library", address: mailer.sender },
    to: [smtp.Mailbox { name: "", address }],
    subject,
    text: "{paragraph}\n\n{link}\n",
  }

  // A key lets a mailbox hide a repeat, so it only suits a mail that's the same at every try.
  key = if letter.news is :not_kept(_) { copy job.idempotency_key } else { "" }
  with mail.Transport = mailer.relay { jobs.require_sent(mail.try_send(key, message)) }
}
