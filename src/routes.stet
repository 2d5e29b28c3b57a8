// The server's routes.
import server/backend
import server/http
import server/jobs
import ./account
import ./account_mail
import ./answers
import ./calendar
import ./catalog
import ./codes
import ./desk
import ./desk_cards
import ./loans
import ./moves
import ./offer_mail
import ./offers
import ./on_behalf
import ./people
import ./requests
import ./reset
import ./state { database }
import ./to_tell

pub fn config() -> http.Config {
  http.Config {
    logged_params: ["id"],  // The log shows each mutation's id, so it mustn't be a secret.
  }
}

// A file's add_routes serves its queries and mutations.
pub fn add(edit router: backend.Router) {
  account.add_routes(edit router)
  answers.add_routes(edit router)
  calendar.add_routes(edit router)
  catalog.add_routes(edit router)
  codes.add_routes(edit router)
  desk.add_routes(edit router)
  desk_cards.add_routes(edit router)
  loans.add_routes(edit router)
  moves.add_routes(edit router)
  offers.add_routes(edit router)
  on_behalf.add_routes(edit router)
  people.add_routes(edit router)
  requests.add_routes(edit router)
  reset.add_routes(edit router)
  to_tell.add_routes(edit router)
  backend.add_sign_out(edit router, database)
  router.background(() => account_mail.send_codes(database))
  router.background(() => account_mail.send_links(database))
  router.background(() => offer_mail.send_all())

  // Like any change, this empty one lets spoiled offers lapse, and refreshes the open screens.
  router.background(() => jobs.daily(database, "new day", calendar.library_zone, (_, _) => {}))
}

// Says who sent each request.
pub fn identify(request: backend.Credentials) -> backend.Identity {
  backend.identify(request, database.members())
}
