// The links that set a password: who is mailed one, and how often. A first link is for an account
// that has no password yet, which the library calls `invited`, and a reset link for one that has.
import server/account
import server/http { Request, Response }
import server/jobs
import server/members { Member }
import server/password_reset
import server/saved_state { Tx }
import ./addresses { Email, NewEmail }
import ./state { database, member_with_id, State }

// What the mailed links need from the operator. `site` is where people reach this server.
pub data MailSettings { sender: Text, site: Url }

pub fn add_background_work(edit router: http.Router<Text>, mail_settings: MailSettings) {
  router.background(() => mail_links(mail_settings))
  router.background(
    () => FirstLinkRequests {}.run(database, :one_peer, _ => (), answer_first_link_request)
  )
  router.background(() => ResetRequests {}.run(database, :one_peer, _ => (), answer_reset_request))
}

fn mail_links(mail_settings: MailSettings) {
  page = "{Str(mail_settings.site)}/choose-password"
  password_reset.mail_codes(
    mail_settings.sender,
    database,
    code => "To choose a new password, open this link within an hour:\n\n{page}#{code}\n",
    subject: "Reset your Boot Partition Module Planner password",
    invitation_text: code => {
      "You signed up, or a team invited you. To choose your password, open this link within a week:\n\n{page}#{code}\n"
    },
    invitation_subject: "Your Boot Partition Module Planner account",
  )
}

// This keeps strangers from filling someone's inbox.
const min_mail_interval = 10m

fn is_too_soon(last_asked_at: Moment?, now: Moment) -> Bool {
  last_asked_at is some(at) and now - at < min_mail_interval
}

// Adds an account for this address if there's none. If it has no password, it gets a first link.
pub fn sign_up(edit state: State, edit tx: Tx, email: NewEmail) {
  _ = find_or_add_account(edit state, edit tx, email)
}

// Does the same, and returns the id of the account that an invitation of this address lets in. It
// fails if that would be someone else's.
pub fn invite(edit state: State, edit tx: Tx, email: NewEmail) -> Text {
  member = find_or_add_account(edit state, edit tx, email)
  addresses.refuse_look_alike(member)
  member.id
}

// Each job has the id of a member whose address has been signed up or invited again. The queue's
// name is saved with its jobs, so it can't change.
data FirstLinkRequests {}
FirstLinkRequests is jobs.Queue { name = "reminders" }

// This saves a job for every address, even one that gets no mail. Otherwise a quick reply, or one
// that succeeded on a full disk, would show that it has an account.
fn find_or_add_account(edit state: State, edit tx: Tx, email: NewEmail) -> Member {
  member = tx.members.by_name(email) else return send_first_link(edit state, edit tx, email)
  FirstLinkRequests {}.add(edit tx, member.id, member.id)
  member
}

fn answer_first_link_request(edit state: State, edit tx: Tx, member_id: Text, _: ()) {
  member = member_with_id(tx.members, member_id)
  if member.invited { renew_first_link(edit state, edit tx, member) }
}

fn renew_first_link(edit state: State, edit tx: Tx, member: Member) {
  if is_too_soon(state.invited_at.get(member.id), tx.now) { return }
  _ = send_first_link(edit state, edit tx, member.name)
}

// Adds the account if there's none. The library calls this an invitation, whoever asked for it.
// Anyone may, since the link goes only to the address, and opens no account that's in use.
fn send_first_link(edit state: State, edit tx: Tx, email: Str) -> Member {
  member = password_reset.invite(edit tx, email, members.allowed_by_app(), database)
  state.invited_at.put(member.id, tx.now)
  member
}

// Each job has an address for which a reset was asked, whether or not it has an account.
data ResetRequests {}
ResetRequests is jobs.Queue { name = "reset_requests" }

// This doesn't use `password_reset.request_code`, which sends nothing once a first link has
// expired. It leaves finding the account to a job, so the reply can't depend on that.
pub fn ask_for_reset(edit tx: Tx, email: Email) { ResetRequests {}.add(edit tx, email, email) }

fn answer_reset_request(edit state: State, edit tx: Tx, email: Text, _: ()) {
  member = tx.members.by_name(email) else return
  if member.invited {
    renew_first_link(edit state, edit tx, member)
  } else if not is_too_soon(state.reset_asked_at.get(member.id), tx.now) {
    password_reset.queue_code(edit tx, member.id, database)
    state.reset_asked_at.put(member.id, tx.now)
  }
}

// Sets the password of whoever was mailed this code, who may then ask for another at once.
pub fn use_code(
  request: Request,
  code: Str,
  password: account.Password,
  response: Response,
) -> Response {
  password_reset.finish(request, code, password, database, (draft, member) => {
    draft.state.reset_asked_at.remove(member.id)
    response
  })
}
