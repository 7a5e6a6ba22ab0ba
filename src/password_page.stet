// The page that a mailed link opens. The link has its code after the #, which keeps it out of any
// proxy's log, so a script copies it into the form.
import markup
import server/account
import server/http { Anyone, NoLimit, Request, Response }
import server/members
import server/page
import server/verbs { Verbs }
import ./mailed_links

pub fn add_routes(edit router: http.Router<Text>) {
  router.read(
    "GET /choose-password",
    (_: Anyone) => form_page(200, "Use at least 8 characters.", code: ""),
  )
  router.read("GET /choose-password.js", (_: Anyone) => {
    http.asset("text/javascript", "document.forms[0].code.value ||= location.hash.slice(1)")
  })

  router.with(members.slow, group => group.write("POST /choose-password", submit))
}

data Choice is http.Form { code: Text, password: account.Password }

fn submit(_: Anyone<NoLimit>, request: Request, choice: Choice) -> Response {
  done = in_layout(200, "<p>Your password is set. You can now log in with it.</p>")
  mailed_links.use_code(request, choice.code, choice.password, done) catch e {
    match e.status {
      400 => form_page(400, e.public_message(), choice.code)
      403 => in_layout(
        403,
        "<p>This link has expired, been used or been replaced. Ask for a new one.</p>",
      )
      else => fail e
    }
  }
}

fn form_page(status: u16, advice: Str, code: Str) -> Response {
  in_layout(status, """
    <form method="post" action="/choose-password">
      <input type="hidden" name="code" value="{code}">
      <p><label>New password
        <input type="password" name="password" autocomplete="new-password" required autofocus>
      </label></p>
      <p>{advice}</p>
      <button>Set password</button>
    </form>
    <noscript><p>This page needs JavaScript to read your link.</p></noscript>
    <script src="/choose-password.js"></script>
    """)
}

fn in_layout(status: u16, content: Html) -> Response {
  page.html(status, """
    <!doctype html>
    <html lang="en">
    <meta charset="utf-8">
    <meta name="viewport" content="width=device-width">
    <title>Choose a password</title>
    <body style="font-family: system-ui; max-width: 32em; margin: 3em auto; padding: 0 1em">
    <h1>Choose a password</h1>
    {content}
    </body>
    </html>
    """)
}
