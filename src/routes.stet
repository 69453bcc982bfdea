// The server's routes.
import server/backend
import server/http
import server/verbs { Verbs }
import ./account
import ./account_mail
import ./comments
import ./decisions
import ./desk
import ./history
import ./news_mail
import ./nights
import ./people
import ./photos
import ./questions
import ./reset
import ./rework
import ./send_backs
import ./shop_log
import ./shops
import ./state { database }
import ./upkeep

// To keep one user from filling the server, add `calls_per_tenant` (`stet doc OVERLOAD`).
pub fn config() -> http.Config {
  http.Config {
    logged_params: ["id"],  // The log shows each mutation's id, so it mustn't be a secret.
  }
}

// A file's add_routes serves its queries and mutations.
pub fn add(edit router: backend.Router) {
  account.add_routes(edit router)
  comments.add_routes(edit router)
  decisions.add_routes(edit router)
  desk.add_routes(edit router)
  history.add_routes(edit router)
  nights.add_routes(edit router)
  people.add_routes(edit router)
  photos.add_routes(edit router)
  questions.add_routes(edit router)
  reset.add_routes(edit router)
  rework.add_routes(edit router)
  send_backs.add_routes(edit router)
  shop_log.add_routes(edit router)
  shops.add_routes(edit router)
  upkeep.add_routes(edit router)
  router.stream("GET /photos/:id/:photo_id", photos.send)
  backend.add_sign_out(edit router, database)
  router.background(() => account_mail.send_codes(database))
  router.background(() => account_mail.send_links(database))
  router.background(() => news_mail.send_all())
}

// Says who sent each request.
pub fn identify(request: backend.Credentials) -> backend.Identity {
  backend.identify(request, database.members())
}
