# Reviews

## 2027-01-07, at d07d7ba

**No bug found.** All of this was tried on the built server:
- **Plans.** 3,000 random manifests with ties, needs, circles, libraries and odd names, each with and
  without exclusions, on both routes. Every plan and refusal matched a model written from the README.
- **Input.** About 50 query strings, such as empty, undecodable and 20, 21 or 1,500 values. Names with
  NUL, newlines, `%`, `+` and combining accents. Repeated JSON keys, nulls, fractions and huge numbers.
  28 odd addresses, each either refused, or invited, shown and removed.
- **Strangers and repeats.** Each team route as nobody, an outsider, a key and an engineer. Repeated
  idempotency keys, 16 edits at once with one If-Match, one link used four times at once, and 70 new
  teams from 16 callers. The password page's form, though not in a browser.
- **Restarts.** Kills during saves, a relay that was down, and an upgrade from the build before
  `without` lost nothing. With a data file cut short, the server refuses to start and says why.
- **Size.** The costliest manifests were saved or planned in about 0.1 s, and 100 builds at once took 3 s
  at most. 1,500 saves of 1.1 MB left disk and memory level. One contrived manifest has a 61 MB plan,
  which gets 507 under `STET_MEMORY=128M`, while other teams are still served.

### For the owner to decide
NOTES.md allows each of these, but each could hurt a user. The worst is first.
1. **A misspelled `without` ships the driver.** On the ticket's manifest, `/plan?without[]=audio` and
   `/plan?Without=audio` get 200 with audio chosen. Some HTTP clients write a list in the first way by
   default. That's the harm for which the ticket refuses a misspelled name. Should those get 400?
2. **Excluding a library drops all that need it, and the build goes on.** With disk (priority 99) needing
   crc, `?without=crc` gets 200 with no disk. Only its `needs_excluded` line says so. This is the open
   question in NOTES.md.
3. **A key outlasts a removal and a reset.** After an engineer was removed, and after the owner's
   password was reset, the team's key still got the plan, which names every driver. Whoever kept a copy
   can read it until the owner revokes it.
4. **A stranger can put their team in anyone's list.** Eve made a team with the same name as Ann's, and
   invited her. Ann got no mail, and `GET /teams` showed both, alike but for `id` and `role`. A manifest
   that Ann saved to the wrong one was Eve's to read. Should an invitation have to be accepted?
5. **A replaced manifest is gone.** An engineer saved one with no drivers, without If-Match. Builds then
   got 200 with nothing chosen, and no route gives the earlier manifest back.

The owner has already accepted what a tie can cost, that open sign-up can fill the disk, and that timing
can show who has an account. Inviting a new address took about 0.2 ms longer here.

## 2027-01-07, a second review, at 76bf43c

**No bug found.** This looked where the first review didn't, on the built server with four cores:
- **Mail,** through a local relay with STARTTLS and a login. Deferred mail arrived five minutes later, and
  mail also outlasted a refused login. Ten bad addresses held up a good one by a second or so, and ten
  stalled mails by as long as the stall. Of three copies of one mail, only the first link used worked.
- **A full disk,** imitated by a limit on a file's size. Saves got 507, builds still got plans, and saving
  resumed with no restart. With no room at all, logins, revocations and removals got 507 too.
- **Stored data.** An upgrade from the build that kept manifests in memory, killed at nine moments, lost
  nothing. Older builds refuse the data just when README.md says, and so does a second server. A linked
  folder works. A flipped bit or a missing file gave a refusal, 500 `damaged` or the right answer.
- **Access.** A logout, a reset or a removal in the middle of an upload stopped the save. The log and the
  data had no password, link, token or key in them.
- **Limits and load.** 16 callers at once got exactly 60 sign-ups, 60 resets and 200 invitations, and eight
  got exactly 1,000 engineers. A forged X-Forwarded-For gained nothing behind a proxy. While a stranger
  kept 120 costly saves or plans open, another team's requests took under 0.2 s.
- **Input.** Empty, weak and unquoted If-Match values, compressed and misspelled manifests, key labels and
  paging. The password form with a browser's headers, direct and behind a proxy, and its script in Node.

**Not tried,** for want of a browser: pasting a newer link into a tab that still has the password page.
Only the part after the # differs, so the page may not reload, and may keep the older code.

### For the owner to decide
These add to the five above. The worst is first.
1. **An invitation can let in someone whose address is spelled alike.** Eve signed up as `νικοσ@example.gr`.
   Ann invited `νικος@example.gr`, and Eve could read the manifest at once. Nikos got no mail, and a reset
   for his address went to Eve's. NOTES.md compares addresses without case, which joins ς and σ, and
   guards against that only in the domain. It takes a mail host that gives out both mailboxes. Should
   such a mailbox be refused, or kept apart as one with ſ is?
2. **A tie can cost more once there are needs, even with no conflict.** With partition 100 and blocks of
   10, gpu (size 10) needs an `only_if_needed` firmware (80), and five other drivers (20 each) have gpu's
   priority. gpu and its firmware shipped, and the five, which would all have fitted, didn't. The ticket
   for needs ranks by a driver's own size, but NOTES.md warns only of ties that conflict.
3. **An address can be accepted and never mailed.** With a relay that lacks SMTPUTF8, signing up
   `zoë@example.com` got 202, and the mail was given up after one try. Only the log says so, without the
   address. NOTES.md says that an address is refused if mail can't be sent to it, and README.md doesn't
   ask for such a relay.
4. **An expired first link can look like a dead end.** Its page says "Ask for a new one", but asking for a
   reset then gets 202 and sends nothing, as NOTES.md says and a test shows. Nothing tells the person to
   sign up instead.
5. **A 21st login ends an earlier session,** whose next request got 401. A key can't save a manifest, so
   scripts that share an account for that could sign each other out. NOTES.md doesn't give this limit.
