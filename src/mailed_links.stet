// The links that set a password: who is mailed one, and how often. A first link is for an account
// that has no password yet, and a reset link for one that has.
import server/account
import server/http { Request, Response }
import server/jobs
import server/members
import server/password_reset
import server/saved_state { Tx }
import ./addresses { Email, NewEmail }
import ./state { database, State }

// What the mailed links need from the operator. `site` is where people reach this server.
pub data MailSettings { sender: Text, site: Url }

pub fn add_background_work(edit router: http.Router<Text>, mail_settings: MailSettings) {
  router.background(() => mail_links(mail_settings))
  router.background(() => Reminders {}.run(database, :one_peer, _ => (), remind))
  router.background(() => ResetRequests {}.run(database, :one_peer, _ => (), answer_reset))
}

fn mail_links(mail_settings: MailSettings) {
  page = "{Str(mail_settings.site)}/choose-password"
  password_reset.mail_codes(
    mail_settings.sender,
    database,
    code => "To choose a new password, open this link within an hour:\n\n{page}#{code}\n",
    subject: "Reset your Boot Partition Module Planner password",
    invitation_text: code => {
      "You signed up, or a team invited you. To choose your password, open this link within a week:\n\n{page}#{code}\n"
    },
    invitation_subject: "Your Boot Partition Module Planner account",
  )
}

// This keeps strangers from filling someone's inbox.
const min_mail_interval = 10m

fn is_too_soon(last_asked_at: Moment?, now: Moment) -> Bool {
  last_asked_at is some(at) and now - at < min_mail_interval
}

// Each job has the id of a member whose address has been signed up or invited again.
data Reminders {}
Reminders is jobs.Queue { name = "reminders" }

// Returns the id of the account that has this address, adding one if there's none. If it has no
// password yet, it's mailed a link to choose one.
//
// This saves a job for every address, even one that gets no mail. Otherwise a quick reply, or one
// that succeeded on a full disk, would show that it has an account.
pub fn find_or_invite(edit state: State, edit tx: Tx, email: NewEmail) -> Text {
  member = tx.members.by_name(email) else return invite(edit state, edit tx, email)
  Reminders {}.add(edit tx, member.id, member.id)
  member.id
}

fn remind(edit state: State, edit tx: Tx, member_id: Text, _: ()) {
  member = tx.members.get(member_id) else panic("accounts are never removed")
  was_just_invited = is_too_soon(state.invited_at.get(member_id), tx.now)
  if member.invited and not was_just_invited { _ = invite(edit state, edit tx, member.name) }
}

// Anyone may cause this, since the link goes only to the address, and opens no account that's in
// use.
fn invite(edit state: State, edit tx: Tx, email: Str) -> Text {
  member = password_reset.invite(edit tx, email, members.allowed_by_app(), database)
  state.invited_at.put(member.id, tx.now)
  member.id
}

// Each job has an address for which a reset was asked, whether or not it has an account.
data ResetRequests {}
ResetRequests is jobs.Queue { name = "reset_requests" }

// This doesn't use `password_reset.request_code`, which sends nothing once a first link has
// expired. It leaves finding the account to a job, so the reply can't depend on that.
pub fn ask_for_reset(edit tx: Tx, email: Email) { ResetRequests {}.add(edit tx, email, email) }

fn answer_reset(edit state: State, edit tx: Tx, email: Text, _: ()) {
  member = tx.members.by_name(email) else return
  if member.invited {
    remind(edit state, edit tx, member.id, ())
  } else if not is_too_soon(state.reset_asked_at.get(member.id), tx.now) {
    password_reset.queue_code(edit tx, member.id, database)
    state.reset_asked_at.put(member.id, tx.now)
  }
}

// Sets the password of whoever was mailed this code, who may then ask for another at once.
pub fn use_code(
  request: Request,
  code: Str,
  password: account.Password,
  response: Response,
) -> Response {
  password_reset.finish(request, code, password, database, (draft, member) => {
    draft.state.reset_asked_at.remove(member.id)
    response
  })
}
