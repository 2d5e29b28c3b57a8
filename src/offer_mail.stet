// Visitors are on the beach and not watching the page, so they're mailed when a book is offered,
// and again when one that they've taken comes back.
import error
import json { Json }
import smtp
import server/backend { Tx }
import server/jobs
import server/mail
import ./mail_settings { Mailer }
import ./state { State, database }

type News = offered | back

// The words are made when it's sent, since the offer may have ended by then.
data Letter { visitor_id: Text, offer_id: Text, news: News }

Letter is Json { is_saved = true }

data Letters {}

Letters is jobs.Queue {
  name = "offer mail"
  Value = Letter
}

pub fn announce_offer(edit tx: Tx, visitor_id: Str, offer_id: Str) {
  Letters {}.add(edit tx, visitor_id, Letter { visitor_id, offer_id, news: :offered })
}

// Does nothing unless a visitor has taken this copy and is waiting for it.
pub fn announce_return(db: State, edit tx: Tx, copy_id: Str) {
  (visitor_id, offer) = db.offers.find(it => it.held_copy, copy_id) else return
  if offer.status is not :taken { return }
  Letters {}.add(edit tx, visitor_id, Letter { visitor_id, offer_id: offer.id, news: :back })
}

// Sends the mail until the server stops. account_mail.stet logs what's wrong with the settings.
pub fn send_all() {
  (mailer, site_url) = (mail_settings.mailer(), mail_settings.site_url()) catch _ { return }
  Letters {}.run_calls(database, :one_peer, job => send(mailer, site_url, job.value))
}

// Returns the subject and the first paragraph, or none if the news is stale.
fn words_for(db: State, letter: Letter) -> (Text, Text)? {
  offer = try db.offers.get(letter.visitor_id)
  if offer.id != letter.offer_id or not offer.is_open() { return none }

  book = db.details_of(offer.book_id)
  named = "“{book.title}” by {book.author}"
  match letter.news {
    :offered => ("A book for you", "How about {named}? Take it, or ask for another:")
    :back => ("Your book is back", "{named} is waiting for you at the desk.")
  }
}

fn send(mailer: Mailer, site_url: Href, letter: Letter) {
  (subject, paragraph) = words_for(database.state(), letter) else return
  visitor = database.members().get(letter.visitor_id) else return
  address = smtp.Address.parse_international(visitor.name)
    else fail jobs.give_up(error.other("bad address"))
  link: Href = "{site_url}/my-book"
  message = smtp.Mail {
    sender: smtp.Mailbox { name: "The beach library", address: mailer.sender },
    to: [smtp.Mailbox { name: "", address }],
    subject,
    text: "{paragraph}\n\n{link}\n",
  }

  with mail.Transport = mailer.relay { jobs.require_sent(mail.try_send("", message)) }
}
