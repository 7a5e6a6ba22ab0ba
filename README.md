# Boot Partition Module Planner

This HTTP service is for teams who build appliance images, and have more optional drivers than fit in
the boot partition. A team saves a *manifest*, which has the partition's size, its block size and the
drivers. On every build, the team's pipeline asks for the *plan*, which says which drivers to include
and why each of the others is left out.

## A first plan

Run these commands in one shell, from the top of the project. You need `stet`, `jq`, and `curl` 7.82
or later.

Build the server and start it with an empty data folder. With `SMTP=log`, it writes each mail to its
log instead of sending it.

```sh
stet build
DEMO=$(mktemp -d)
API=http://127.0.0.1:8080
DATA=$DEMO/data SMTP=log MAIL_FROM=planner@example.com PUBLIC_URL=$API tmp/main > "$DEMO/log" 2>&1 &
SERVER=$!
curl -s --retry 10 --retry-connrefused -o /dev/null $API/healthz
```

Sign up, choose a password and log in. A person would open the mailed link, but this takes the link's
code from the log.

```sh
curl -s $API/signup --json '{"email": "ann@example.com"}'
until grep -q 'choose-password#' "$DEMO/log"; do sleep 1; done
CODE=$(sed -n 's/.*choose-password#\([[:alnum:]]*\).*/\1/p' "$DEMO/log")
curl -s $API/password --json '{"code": "'$CODE'", "password": "a long password"}'
TOKEN=$(curl -s $API/login --json '{"email": "ann@example.com", "password": "a long password"}' | jq -r .token)
```

Make a team, and a key for its pipeline.

```sh
TEAM=$(curl -s $API/teams -H "Authorization: Bearer $TOKEN" --json '{"name": "Routers"}' | jq -r .id)
KEY=$(curl -s $API/teams/$TEAM/keys -H "Authorization: Bearer $TOKEN" \
  --json '{"label": "CI", "password": "a long password"}' | jq -r .key)
```

Save a manifest, and ask for the plan as the pipeline would.

```sh
curl -s -X PUT $API/teams/$TEAM/manifest -H "Authorization: Bearer $TOKEN" --json '{
  "partition_size": 16384, "block_size": 4096, "drivers": [
    {"name": "wifi", "size": 5000, "priority": 9, "needs": ["radio"]},
    {"name": "wifi-old", "size": 2000, "priority": 7, "conflicts": ["wifi"]},
    {"name": "audio", "size": 4097, "priority": 5},
    {"name": "radio", "size": 4000, "priority": 1, "only_if_needed": true}]}' | jq .
curl -s $API/plan -H "Authorization: Bearer $KEY" | jq .
```

The first reply has the manifest's new `revision`, and the second is the plan. It has radio because
wifi needs it, and that leaves too little room for audio.

```json
{"revision": "…", "partition_size": 16384, "block_size": 4096, "used": 12288, "free": 4096,
 "chosen": [
  {"name": "wifi", "priority": 9, "rounded_size": 8192},
  {"name": "radio", "priority": 1, "rounded_size": 4096, "needed_by": "wifi"}],
 "left_out": [
  {"name": "wifi-old", "priority": 7, "rounded_size": 4096, "reason": "conflict", "conflicts_with": "wifi",
   "explanation": "It can't ship with wifi, which ranks ahead of it."},
  {"name": "audio", "priority": 5, "rounded_size": 8192, "reason": "outranked",
   "explanation": "It needs 8,192 bytes, and the drivers chosen before its turn leave 4,096."}]}
```

Stop the server when you're done.

```sh
kill $SERVER
```

## How drivers are chosen

A driver has a `name`, a `priority` and a `size` in bytes, which is rounded up to whole blocks. It may
also have these fields:

| Field | Meaning |
|-|-|
| `conflicts` | It can't ship with these drivers. A conflict counts whichever of the two declares it. |
| `needs` | It can't work without these drivers. Its *group* is itself and all that it needs, directly or through others. |
| `only_if_needed` | If this is true, it's a library that's useless alone. |

Drivers are ranked by priority, largest first, then by rounded size, smallest first, and then by
name. They take turns in that order, except for one that's already chosen, excluded or `only_if_needed`.
On its turn a driver's whole group is chosen, if none of it is excluded or conflicts with a chosen driver,
and those not yet chosen fit in the room that's left. One that's *brought in* on another's turn has that
driver's name in `needed_by`. A driver that's left out gets the first of these reasons that's true:

| `reason` | Meaning |
|-|-|
| `excluded` | This request named it in `without`. |
| `not_needed` | It's `only_if_needed`, and no chosen driver needs it. |
| `needs_excluded` | It needs the excluded driver in `through`, directly or through others. |
| `too_big` | Its group is larger than the whole partition. |
| `conflict` | It can't ship with the driver in `conflicts_with`, which was chosen before its turn. If it has no such conflict itself, `through` names the driver that it needs that does. |
| `outranked` | The part of its group that wasn't yet chosen is larger than the room that was left at its turn. |

## Leaving a driver out of one build

Either plan route takes up to 20 values of `without`, as in `/plan?without=wifi&without=audio`. Each is
a listed driver's exact name, percent-encoded. Those drivers are *excluded* from that one plan, so they
bring nothing in, others can have their room, and their rivals can ship. **Any driver that needs one of
them is left out too,** however high its priority.

Nothing is saved, and `revision` is still the manifest's. A name that isn't listed gets 400, and so does
any other parameter, such as `without[]`.

## Teams and people

A team has one manifest, so make a team for each image. Whoever makes a team is its owner, and can
invite engineers by their email addresses. The owner and the engineers are the team's *people*.

**Anyone can add you to a team of any name,** and you're in it at once. So before you save a manifest
to a team, check its `owner`, who can read whatever you save. You can leave a team that you don't know.

**An address can have only ASCII before its @.** Signing up or inviting any other gets 400 with the field
`email`, whether or not it has an account. The domain may be in any script, as in `bo@müller.de`.

## Routes

| Route | Who | What it does |
|-|-|-|
| `POST /signup` `{email}` | Anyone | Mails a link for a first password |
| `POST /forgot` `{email}` | Anyone | Mails an account a link for a new password, or a new first link if it has none yet |
| `GET`, `POST /choose-password` | Anyone | Serves the page that the link opens |
| `POST /password` `{code, password}` | Anyone | Does the same as that page |
| `POST /login` `{email, password}` | Anyone | Returns a `token`, which `POST /logout` ends |
| `POST /teams` `{name}` | Anyone logged in | Makes a team that they own, and returns its `id`, `name`, `role` and `owner` |
| `GET /teams?from=&limit=` | Anyone logged in | Lists their teams, each with those four fields. Pass `next` as `from` for more |
| `GET /teams/:team` | The team's people | Shows its owner and engineers |
| `GET`, `PUT /teams/:team/manifest` | The team's people | Reads or replaces it. Send its ETag as If-Match to get 412 if someone else has edited it |
| `GET /teams/:team/plan?without=` | The team's people | Shows the plan |
| `POST /teams/:team/engineers` `{email}` | Its owner | Adds an engineer, and mails a link if they have no password |
| `DELETE /teams/:team/engineers/:email` | Its owner, or that engineer | Removes them |
| `POST /teams/:team/keys` `{label, password}` | Its owner | Makes a `key`, which is shown just this once |
| `GET /teams/:team/keys`, `DELETE /teams/:team/keys/:id` | Its owner | Lists or revokes keys |
| `GET /plan?without=` | A team's key | Shows that team's plan. A key can do nothing else |
| `GET /healthz` | Anyone | Says that the server is up |

An error is `{"error": code, "message": text}`, with a `field` if one is at fault. NOTES.md has the limits.

## Running it for real

`stet release --scripts` proves and tests the server, and writes it to out/. It reads its settings from
the environment, and won't start without `SMTP`, `MAIL_FROM` and `PUBLIC_URL`.

| Setting | Meaning |
|-|-|
| `SMTP` | The mail relay's HOST:PORT, or `log` to print each mail while you try it out |
| `SMTP_LOGIN` | user:password@HOST, if the relay needs a login |
| `MAIL_FROM` | The address that mail comes from |
| `PUBLIC_URL` | The scheme, host and port at which people reach the server, for mailed links |
| `HOST`, `PORT`, `DATA` | Where it listens and keeps its data: 127.0.0.1, 8080 and data/ by default |
| `HOSTS`, `STET_BEHIND_PROXY` | In production, its host names, and `https` for the proxy that ends TLS |

**Anyone who can reach the server can use up its disk.** Sign-up is open, each account can save about
50 MB and invite more accounts, and nothing limits the total. Let only a network that you trust reach it.

Manifests are kept on disk, so memory doesn't grow with them. The store also sets aside up to 350 MB
of the disk.

## What's proved

`stet prove` shows that these hold for every input. The proofs trust the library's sign-in, store and
keys, and don't say that a request can't panic or run out of time.

**The plan is right,** for every manifest that can be saved and any `without`.
- Each size is rounded up to the fewest whole blocks that hold it, and the chosen drivers fit in the partition.
- No two chosen drivers conflict, each ships with all that it needs, and none is excluded.
- Every driver is ranked, and then chosen or given a reason, as "How drivers are chosen" says.
- A driver that's left out couldn't be added with its group even if every lower-priority driver were
  taken out, with the exceptions in NOTES.md's rule 3.
- The reply has exactly that plan, with the right figures and explanations, and its JSON loses nothing.

**A request gets the plan that it asked for.** The plan is made from the right team's manifest and that
request's own `without`, and has that manifest's revision. No plan is made if `without` has an unlisted
name or more than 20 values, or if the query has any other parameter.

**Only a valid manifest is saved,** and every valid one passes the check. It's valid if it repeats no
name, each conflict and need names another of its drivers, no group has a conflict inside it, and it's
within the limits on drivers, conflicts, needs, groups and the size of its JSON.

**No route lets the wrong person act for a team.**
- Only its owner changes who is in it, except that an engineer may leave.
- Only its owner makes, lists or revokes its keys.
- Only its people change its manifest, and the access checks open it only for them and its keys. The
  only other code that can open one is the check of a manifest that's being saved.
- The code that makes the reply for a manifest or a plan shows an outsider nothing of the manifest,
  even whether there is one.

## What's only tested

`stet test --scripts` tries these on examples and generated input, and runs the example above.

- **Access.** The routes let the right people through, pass on the real caller, and give an outsider
  nothing more, such as a team's name or people. A removed engineer or a revoked key can read nothing
  more. Making a key takes the owner's password, and a key gets nothing but the plan.
- **Saved data.** A manifest is saved as it was sent, can be sent back, and survives a crash. If-Match
  stops a stale edit, a plan follows the latest manifest, and a listed team's `owner` is whoever made it.
- **Queries and replies.** Each `without` is decoded and reaches the planner, in any order, and changes
  nothing for other requests. The tests also cover the JSON's field names, each refusal's status and
  field, and which driver is named when several would do. They compare replies with a slow model that
  tries every set of up to eight drivers.
- **Accounts.** No reply says whether an address has an account, apart from the exception in NOTES.md's
  rule 13. An accepted address can be mailed, an invitation lets in no look-alike, and the spelling
  that a team shows is that engineer's own.
- **Mailed links.** Each goes to the right person, works once, and ends when it expires or is replaced.
  A reset gets anyone with an account a link, and ends their sessions but not their teams' keys.
- **Limits.** The limit on a manifest's JSON is 1.15 MB. The limits on teams, engineers, keys, names,
  numbers and requests are checked as the server runs. The largest manifests go through the built
  server in the times that NOTES.md gives, and until they add up to more than its memory.

## What's neither proved nor tested

- Nothing checks what a reply's CPU time gives away (see NOTES.md).
- No test runs the password page's one line of script. **A newer link that's pasted into a tab that still
  shows the password page may not be taken,** so open it in a new tab.
- An upgrade from an earlier build's data was only tried by hand, though the compiler checks that its
  types can be read.

## Upgrading from an earlier build

**Back up the data before you upgrade,** since an earlier build can't always open it again. That goes for:
- a build that kept manifests in memory;
- a build from before `needs`, once a manifest has used that or `only_if_needed`;
- a build from before `/forgot` replaced expired first links, while a reset is unused.

Earlier builds took addresses that aren't ASCII before the @. Someone with such an account can still log
in, ask for a reset, use their teams, leave and be removed. **If one is among your engineers, check that
it's the person whom you meant.** Those builds took ς and σ, for example, for one letter, and a team shows
them alike.

The earliest builds also took domains such as `σας.gr`. If `cy@σας.gr` has an account from then, an
invitation of `cy@σασ.gr` gets 400. Invite the domain's ASCII form instead, which begins with xn--.
