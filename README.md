# Boot Partition Module Planner

An HTTP service that picks the highest-priority optional drivers that fit a boot partition. A team
saves a *manifest*, which has the partition's size, its block size and the drivers. Its build
pipelines then ask for the *plan*, which says what to include and why each other driver is left out.

A driver has a `name`, a `size` and a `priority`, and may have these:

| Field | Meaning |
|-|-|
| `conflicts` | The drivers that it can't ship with, which counts whichever of the two declares it |
| `needs` | The drivers that it can't work without. Its *group* is itself and all that it needs, directly or through others |
| `only_if_needed` | If true, it's a library that's useless alone |

Drivers are ranked by priority, largest first, then by rounded size, smallest first, and then by
name. They take turns in that order, except for one that's already chosen, excluded or `only_if_needed`.
On its turn a driver's whole group is chosen, if none of it is excluded or conflicts with a chosen driver,
and those not yet chosen fit in the room that's left. One that's *brought in* on another's turn has that
driver's name in `needed_by`. A driver that's left out gets the first of these:

| `reason` | Meaning |
|-|-|
| `excluded` | This request named it in `without` |
| `not_needed` | It's `only_if_needed`, and no chosen driver needs it |
| `needs_excluded` | It needs the excluded driver in `through`, directly or through others |
| `too_big` | Its group is larger than the whole partition |
| `conflict` | It can't ship with the driver in `conflicts_with`, which was chosen before its turn. If it has no such conflict itself, `through` names the driver that it needs that does |
| `outranked` | The part of its group that wasn't yet chosen is larger than the room that was left at its turn |

## Running it

    stet build
    SMTP=log MAIL_FROM=planner@example.com PUBLIC_URL=http://127.0.0.1:8080 tmp/main

| Setting | Meaning |
|-|-|
| `SMTP` | The mail relay's HOST:PORT, or `log` to print each mail while you try it out |
| `SMTP_LOGIN` | user:password@HOST, if the relay needs a login |
| `MAIL_FROM` | The address that mail comes from |
| `PUBLIC_URL` | The scheme, host and port at which people reach the server, for mailed links |
| `HOST`, `PORT`, `DATA` | Where it listens and keeps its data: 127.0.0.1, 8080 and data/ by default |
| `HOSTS`, `STET_BEHIND_PROXY` | In production, its host names, and `https` for the proxy that ends TLS |

**Anyone who can reach the server can use up its disk.** Sign-up is open, each account can save about
50 MB and invite more accounts, and nothing limits the total. Let only a network that you trust reach it.

Manifests are kept on disk, so memory doesn't grow with them. The store also sets aside up to 350 MB
of the disk. Older builds can't always open the data again, so back it up before you upgrade. That goes
for one that kept manifests in memory, for one from before `needs` once a manifest has used that or
`only_if_needed`, and for one from before `/forgot` replaced expired first links, while a reset is unused.

## A first plan

Sign up, and open the mailed link to choose a password. Or send its CODE, the part after the #:

    curl 127.0.0.1:8080/signup --json '{"email": "ann@example.com"}'
    curl 127.0.0.1:8080/password --json '{"code": "CODE", "password": "a long password"}'

The replies to these give you a TOKEN, a TEAM id and a KEY:

    curl 127.0.0.1:8080/login --json '{"email": "ann@example.com", "password": "a long password"}'
    curl 127.0.0.1:8080/teams -H 'Authorization: Bearer TOKEN' --json '{"name": "Routers"}'
    curl 127.0.0.1:8080/teams/TEAM/keys -H 'Authorization: Bearer TOKEN' --json '{"label": "CI", "password": "a long password"}'

Save a manifest, and ask as a pipeline would:

    curl -X PUT 127.0.0.1:8080/teams/TEAM/manifest -H 'Authorization: Bearer TOKEN' --json '{
      "partition_size": 16384, "block_size": 4096, "drivers": [
        {"name": "wifi", "size": 9000, "priority": 9},
        {"name": "wifi-old", "size": 2000, "priority": 7, "conflicts": ["wifi"]},
        {"name": "audio", "size": 4097, "priority": 5}]}'
    curl 127.0.0.1:8080/plan -H 'Authorization: Bearer KEY'

```json
{"revision": "…", "partition_size": 16384, "block_size": 4096, "used": 12288, "free": 4096,
 "chosen": [{"name": "wifi", "priority": 9, "rounded_size": 12288}],
 "left_out": [
  {"name": "wifi-old", "priority": 7, "rounded_size": 4096, "reason": "conflict", "conflicts_with": "wifi",
   "explanation": "It can't ship with wifi, which ranks ahead of it."},
  {"name": "audio", "priority": 5, "rounded_size": 8192, "reason": "outranked",
   "explanation": "It needs 8,192 bytes, and the drivers that rank ahead of it leave 4,096."}]}
```

## Inviting people

**Anyone can add you to a team of any name,** and you're in it at once. So before you save a manifest
to a team, check its `owner`, who can read whatever you save. You can leave a team that you don't know.

**An address can have only ASCII before its @.** Signing up or inviting any other gets 400 with the field
`email`, whether or not it has an account. The domain may be in any script, as in `bo@müller.de`. Someone
who got such an account from an earlier build can still log in, ask for a reset, use their teams, leave
and be removed. If one is among your engineers, check that it's the person whom you meant. Those builds
took ς and σ, for example, for one letter, and a team shows them alike.

## Leaving a driver out of one build

Either plan route takes up to 20 values of `without`, each a listed driver's exact name, percent-encoded:

    curl '127.0.0.1:8080/plan?without=wifi&without=audio' -H 'Authorization: Bearer KEY'

Those drivers are *excluded* from that one plan, so others can have their room, and their rivals can
ship. **Any driver that needs one of them is left out too.** Nothing is saved, and `revision` is still
the manifest's. A name that isn't listed gets 400, and so does any other parameter, such as `without[]`.

## Routes

| Route | Who | What it does |
|-|-|-|
| `POST /signup` `{email}` | Anyone | Mails a link for a first password |
| `POST /forgot` `{email}` | Anyone | Mails an account a link for a new password, or a new first link if it has none yet |
| `GET`, `POST /choose-password` | Anyone | The page that the link opens |
| `POST /password` `{code, password}` | Anyone | Does the same as that page |
| `POST /login` `{email, password}` | Anyone | Returns a `token`, which `POST /logout` ends |
| `POST /teams` `{name}` | Anyone logged in | Makes a team that they own, and returns its `id`, `name`, `role` and `owner` |
| `GET /teams?from=&limit=` | Anyone logged in | Lists their teams, each with those four fields. Pass `next` as `from` for more |
| `GET /teams/:team` | The team's people | Shows its owner and engineers |
| `GET`, `PUT /teams/:team/manifest` | The team's people | Reads or replaces it. Send its ETag as If-Match to get 412 if someone else has edited it |
| `GET /teams/:team/plan?without=` | The team's people | Shows the plan |
| `POST /teams/:team/engineers` `{email}` | Its owner | Adds an engineer, and mails a link if they have no password |
| `DELETE /teams/:team/engineers/:email` | Its owner, or that engineer | Removes them |
| `POST /teams/:team/keys` `{label, password}` | Its owner | Makes a `key`, which is shown just this once |
| `GET /teams/:team/keys`, `DELETE /teams/:team/keys/:id` | Its owner | Lists or revokes keys |
| `GET /plan?without=` | A team's key | Shows that team's plan. A key can do nothing else |
| `GET /healthz` | Anyone | Says that the server is up |

An error is `{"error": code, "message": text}`, with a `field` if one is at fault. NOTES.md has the limits.

## What's proved, and what's only tested

**Proved of the planner, for every manifest and any names in `without`:**
- A rounded size is the smallest multiple of the block size that's at least the driver's size.
- The chosen drivers' rounded sizes never add up to more than the partition.
- No two chosen drivers conflict, so long as no group has a conflict inside it. A saved manifest's never does.
- A chosen driver's whole group is chosen.
- An excluded driver is never chosen, even for one that needs it.
- Every driver has exactly one outcome, and they're in the order of rank above, ties included.
- A driver is chosen on the first turn that succeeds for a group that has it. That's never the turn of
  one that's `only_if_needed`, so a library ships only for a chosen driver that isn't one.
- A driver that's left out gets the first reason in the table that's true of it, with the exact figures.
  A conflict names a rival that was chosen before its turn, and its own conflict comes first.
- A driver that's left out, unless it's `only_if_needed` or its group has an excluded driver, couldn't be
  added with its group even if every lower-priority driver were taken out. One that was brought in counts
  at the priority of the driver that brought it.

**Proved of the reply that has a plan:**
- It has the planner's answer for every driver, in order, with each name, priority, size, `needed_by`,
  reason, `conflicts_with`, `through` and explanation. `used` is the sum of the chosen lines, and `free`
  is the rest of the partition.
- For a valid manifest, `chosen` never has two names of which one declares a conflict with the other,
  and it has every name that one of its drivers needs.
- `chosen` never has a name that's in `without`.
- Its JSON reads back as the same reply. The JSON's field names are only tested.
- A plan from either route is for the right team, which is the one in the path or the key's. It's made
  from that team's manifest and that request's own `without`, and has that manifest's revision. Saving
  exactly what was sent, and decoding the query, are only tested.
- There's no plan if `without` has an unlisted name or more than 20 values, and any other `without`
  passes that check. That the refusal is a 400 with that field is only tested.
- No route makes a plan if the query has a parameter whose decoded name isn't `without`. That such a
  request gets 400, and that each `without` in the query reaches the planner, are only tested.

**Proved of every route,** trusting the library's sign-in, store and keys:
- Only a team's owner changes who is in it, except that an engineer may leave.
- Only a team's people change its manifest.
- Only a valid manifest is saved, and every valid one passes the check. It's valid if it repeats no name,
  each conflict and need names another of its drivers, no group has a conflict inside it, and it's within
  the limits on drivers, conflicts, needs, groups and the size of its JSON. That the last limit is 1.15 MB,
  and that whatever was saved can be sent back, are only tested.
- Only a team's owner makes, lists or revokes its keys.

The first three are also checked each time that something is saved.

**Proved of who sees a manifest:**
- The access checks open a team's manifest for its people and its keys, and for nobody else. The only
  other code that can open one is the check of a manifest that's being saved.
- Nothing in a reply to an outsider, even a refusal, shows whether a team has a manifest or what's in it.
  That's proved of the code that makes the replies for the manifest's GET and both plan routes. It's only
  tested that those routes pass on the real caller and add nothing, and that other routes give nothing away.

**The proofs about routes share two gaps,** which tests cover:
- They don't say that a request reads the latest data. So it's only tested that a plan follows the latest
  manifest, and that a removed engineer or a revoked key can read nothing more.
- They don't say that a route lets the right people through, since refusing everyone would break no rule.

**Checked at run time,** and tested: the limits on teams, engineers and keys, on a request's bytes, on
names and numbers, and those that answer 429.

**Only tested:**
- No reply says whether an address has an account. Whole replies are compared with and without one,
  and so are statuses and waits when the disk is slow or full. NOTES.md's rule 13 has the one exception.
- Addresses: one that's accepted can be mailed, the spellings of one account are all at one domain, those
  that can be invited are one mailbox, and the spelling that a team shows is that engineer's own.
- Mailed links: who gets one, how long it lasts, that it works once and that a newer one ends it.
  A reset gets anyone with an account a link, whatever came before.
- A reset ends sessions but not keys. Making a key takes the owner's password, and a key gets nothing
  but the plan.
- Only a team's people see its name and who is in it. A listed team's `owner` is whoever made it.
- Which field and drivers a refusal of a manifest names, If-Match, and what survives a crash.
- Which rival or needed driver is named when several would do.
- The order of the names in `without`, and repeats, make no difference. One request's `without` leaves
  the manifest and other requests' replies as they were, even at the same time. The compiler also checks
  that the plan routes save nothing.
- A manifest with no `needs` or `only_if_needed` reads back without them.
- 6,000 drivers in groups of up to 40 are saved or planned in under a second, and the costliest manifests
  that we could think of in under five.

Replies are also tested against a model that tries every set of up to eight drivers, and the largest
manifests are run through the built server, until they add up to more than its memory.

**Neither:** no proof or test covers what a reply's CPU time gives away (see NOTES.md), or the password
page's one line of script. An upgrade from an older build's data was only tried by hand, though the
compiler checks that its types can be read. The proofs don't say that a request can't panic or run out of time.
