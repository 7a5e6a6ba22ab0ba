// The routes for accounts. Each account is named by an email address, and gets its password only
// from a link that's mailed there, whether its holder signed up, was invited or forgot the old one.
import json { Json }
import server/account
import server/http { Anyone, NoLimit, Request, Response, SignedIn }
import server/members
import server/rate
import server/rules
import server/verbs { Verbs }
import ./addresses { Addressee, Email, shown_address }
import ./mailed_links
import ./state { database }

pub fn add_routes(edit router: http.Router<Text>) {
  router.write("POST /signup", sign_up)
  router.write("POST /forgot", forgot_password)
  router.write("POST /logout", log_out)

  // These hash a password, so they get a longer time limit.
  router.with(members.slow, group => {
    group.write("POST /password", set_password)
    group.write("POST /login", log_in)
  })
}

type SignUps {}
SignUps is http.Limit { rate = rate.Rate { name: "sign_ups", n: 60, per: 1h } }

// This and `forgot_password` reply the same whether or not the address has an account.
fn sign_up(_: Anyone<SignUps>, request: Request, addressee: Addressee) -> Response {
  database.write(request, rules.no_caller(), (state, tx) => {
    mailed_links.sign_up(edit state, edit tx, addressee.email)
    http.empty(202)
  })
}

data Forgotten is Json { email: Email }

const resets = rate.Rate { name: "resets", n: 60, per: 1h, burst: 60 }

fn forgot_password(_: Anyone<NoLimit>, request: Request, forgotten: Forgotten) -> Response {
  rate.enforce(resets, "{request.source()}")
  database.change(
    rules.no_caller(),
    (_, tx) => mailed_links.ask_for_reset(edit tx, forgotten.email),
  )
  http.empty(202)
}

data NewPassword is Json { code: Text, password: account.Password }

// The library limits this and `log_in` itself.
fn set_password(_: Anyone<NoLimit>, request: Request, new: NewPassword) -> Response {
  mailed_links.use_code(request, new.code, new.password, http.empty(204))
}

data Credentials is Json { email: Text, password: account.Password }
data LoggedIn is Json { email: Text }

fn log_in(_: Anyone<NoLimit>, request: Request, given: Credentials) -> Response {
  members.log_in(request, members.Login(given.email, given.password), database, (draft, member) => {
    http.json_of(200, LoggedIn { email: shown_address(draft.tx.members, member.id) })
  })
}

fn log_out(caller: SignedIn<Text>, request: Request) -> Response {
  members.log_out(request, caller, database)
}
