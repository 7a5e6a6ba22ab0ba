// Plans which optional drivers go into a boot partition. NOTES.md lists the rules that must always
// hold, and README.md says what checks each of them.

import cores
import settings
import smtp
import system
import url
import server/api_keys
import server/auth
import server/config
import server/http
import server/mail
import server/members
import server/private_rows
import server/saved_state
import server/saved_state_disk
import ./access
import ./accounts
import ./keys
import ./mailed_links { MailSettings }
import ./manifest_routes
import ./password_page
import ./plan_routes
import ./privacy
import ./report
import ./state { database }
import ./teams

// A team's rows can be read only through these functions, each of which claims whom it lets in.
// The rules read any manifest that's being saved, and give out only whether it passed.
claim never uses private_rows.read_as except [
  access.as_member,
  access.as_writer,
  access.as_pipeline,
  state.State.rules,
]

// Whether this request has found that the member owns the team. A team never changes its owner, so
// that can't be out of date.
spec fn is_checked_owner(member_id: Str, team_id: Str) -> Bool {
  (any access.as_member(_, caller, team, action) returned _ {
    caller.id == member_id and team == team_id and action is :manage_team
  })
    or any access.as_writer(_, tx, team, action) returned _ {
      tx.user_id == member_id and team == team_id and action is :manage_team
    }
}

// Only a team's owner makes, lists or revokes its keys. The library keeps those, so `State.rules`
// can't see them.
claim before api_keys.create(caller: caller, rights: rights) inside http.run_route {
  rights is :team(team) and is_checked_owner(caller.id, team)
}

claim before api_keys.list(_, owner) inside http.run_route {
  owner is :team(team) and any access.as_member(_, _, checked, action) returned _ {
    checked == team and action is :manage_team
  }
}

claim before api_keys.revoke(tx, owner) inside http.run_route {
  owner is :team(team) and is_checked_owner(tx.user_id, team)
}

claim never uses api_keys.add except [api_keys.create]
claim never uses api_keys.revoke_team_keys

// No route makes a plan for a request whose query has a parameter other than `without`.
claim before report.report_on(_, _, _) inside http.run_route {
  any http.Request.target(_) returned target {
    every parameter in url.params_of(target.cut('?').1 else "") { parameter.name == "without" }
  }
}

fn add_routes(edit router: http.Router<Text>, mail_settings: MailSettings) {
  accounts.add_routes(edit router)
  mailed_links.add_background_work(edit router, mail_settings)
  password_page.add_routes(edit router)
  teams.add_routes(edit router)
  keys.add_routes(edit router)
  manifest_routes.add_routes(edit router)
  plan_routes.add_routes(edit router)
  router.health("/healthz", () => true)
}

fn sign_in(request: http.SignInRequest) -> auth.SignIn<Text> {
  members.identify_caller(request, database.members())
}

// A link is built from a setting, since a client controls the Host header.
fn read_mail_settings() -> MailSettings {
  site = settings.url("PUBLIC_URL") else fail settings.invalid("PUBLIC_URL", "is required")
  sender = settings.text("MAIL_FROM") else fail settings.invalid("MAIL_FROM", "is required")
  if smtp.Address.parse(sender) is none {
    fail settings.invalid("MAIL_FROM", "has to be an email address")
  }

  MailSettings { sender: "{sender}", site: site.origin() }
}

fn open_relay() -> mail.Relay {
  relay = mail.relay("SMTP")
  if settings.has("SMTP_LOGIN") { relay.with_login_from_env("SMTP_LOGIN") } else { relay }
}

fn main() {
  system.private_file_modes()  // so that this machine's other users can't read what it saves
  host = settings.host("HOST") else "127.0.0.1"
  port = settings.port("PORT") else 8080
  mail_settings = read_mail_settings()
  http_config = http.Config { max_body: 65_536, calls_per_tenant: 128 }

  // Check the settings first, since opening the data may upgrade it, and that can't be undone.
  http_config.validate(host)
  _ = open_relay()
  options = saved_state.Options { members: members.Options { names: :confirmed_emails } }
  with saved_state.Store = saved_state_disk.open(database, options) {
    cores.each(config.core_count(port), _ => {
      with mail.Transport = open_relay() {
        http.serve(
          host,
          port,
          http_config,
          sign_in,
          http.coded_errors,
          router => add_routes(edit router, mail_settings),
          store: database.upkeep(),
        )
      }
    })
  }
}
