# Notes

## Open questions
There are none.

## Rules that must always hold
1. The chosen drivers fit, those that were brought in included: their sizes, each rounded up to whole
   blocks, never add up to more than the partition.
2. No two chosen drivers conflict, whichever of them declared it, and however they were chosen.
3. A driver that's left out, unless it's `only_if_needed`, couldn't be added with its group even if every
   lower-priority driver were taken out. One that was brought in counts at the priority of the driver
   that brought it. The rule excepts a driver that the request excluded, and one that needs such a
   driver. This extends SPEC.md's last rule.
4. Every driver is either chosen or left out with a reason, and the reason is true.
5. Only a team's own people and keys see its drivers, and only its people change them.
6. Only a team's owner lets people in or makes keys. Someone who was removed, or a key that was
   revoked, gets nothing more.
7. Only someone who can read a person's mail can set their password, and each link works once.
8. Every chosen driver ships with everything that it needs, and one that's `only_if_needed` ships only
   for the sake of a chosen driver that isn't.
9. A driver that's named in `without` is never among that plan's chosen drivers, however well it would
   fit, and whichever drivers need it.
10. One request's `without` never changes the manifest, or the answer to any other request.
11. A request for a plan never gets one while a parameter in its query is ignored.
12. An invitation lets in only someone who can read mail at the address that the owner gave, the case of
    its ASCII letters aside.
13. No reply says whether an address has an account, even when the disk is slow or full. The one exception
    is for rule 12's sake: an invitation that finds an earlier build's account at a look-alike domain gets
    400, as one of `cy@σασ.gr` does if `cy@σας.gr` has an account.

## Other rules

### Plans
- The planner doesn't search among drivers of one priority, and ranks each by its own rounded size and
  not its group's. So the first may keep out several others, by its conflicts or by what it needs. A team
  that cares should give them different priorities.
- If several chosen drivers keep one out, `conflicts_with` names just one of them, which needn't be the
  highest. If several of the drivers that it needs have a conflict, or are excluded, `through` names the
  one that ranks first.
- A block size needn't divide the partition's size. `free` then includes the partial block at the end,
  which no driver can use.
- A team with no manifest has no plan: it gets 404 `no_manifest`, so a build fails rather than ship with
  no drivers.
- In `without`, a + is a space, a comma is part of the name, and repeats count toward the 20. A bad query
  gets 400 with the field `without`. A 404 comes first, unless a value can't be decoded, or a parameter's
  decoded name isn't exactly `without`. A stray & isn't a parameter.

### Manifests
- A manifest is refused if it lists a name twice, or has a conflict or a need that doesn't name another
  of its drivers. Names are compared exactly, and the field is the entry's, as in `drivers[I].needs[K]`.
  Circles of needs and repeated entries are allowed.
- A group that has more than 100 drivers, or two that conflict, is refused, even if it's that of an
  `only_if_needed` driver. The field is `drivers[I].needs`, for the first driver in the list whose group
  has either fault. The message names two that conflict, unless the group is also too large.
- A manifest has at most 10,000 drivers, 50,000 declared conflicts and 50,000 declared needs, counting
  repeats. A name has 1 to 200 bytes. Sizes go from 0 to 10^15, block sizes from 1 to 10^15, and priorities
  from -10^15 to 10^15.
- A manifest reads back with no spaces, with `conflicts` on every driver, and with `needs` and
  `only_if_needed` only where they were sent. Neither of those may be null. It has at most 1.15 MB of JSON,
  both as it's sent and as it reads back, and one that's sent in 1 MB always fits.
- Only the latest manifest is kept. Each save has a new revision, even if nothing has changed, and any
  If-Match gets 412 `stale` while there's no manifest.
- 6,000 drivers in groups of up to 40 are saved or planned in under a second, and no manifest within
  the limits takes five.

### Teams and keys
- Someone else's team gets 404, as if it didn't exist.
- A person owns at most 50 teams, and may be an engineer in any number. A team has a name of 1 to 200
  bytes, and at most 1,000 engineers and 100 keys. A page of teams has 50, unless `limit` asks for 1 to 200.
- A team's owner can't leave or be replaced. Teams and accounts can't be renamed or deleted.
- Once someone has left or been removed from any team, a repeat of any earlier write of theirs, with
  its idempotency key, gets 409 `already_done` and isn't done again.
- Neither a removal nor a reset revokes a key, so builds keep running. The owner should replace the keys
  that a removed engineer had seen, and after a stolen password should check the keys and the engineers.
- A listed key has `last_used_at` once it has been used, which can be two minutes behind.

### Addresses
- Addresses are compared without case, and shown in lower case. In one that has a long s (ſ) or a Kelvin
  sign, that's true only of the ASCII letters.
- An address is refused if no relay could be sent mail for it, as when it has a % or a !, or if ignoring
  case would change its domain, as it does for a final ς. A domain's ASCII form, which begins with xn--, is
  accepted, and is a separate account from any other form. A domain with no ASCII form, as in `bo@i❤.ws`,
  is accepted, and its mail needs a relay with SMTPUTF8.

### Links and sessions
- Someone with no password gets a first link by signing up, being invited or asking for a reset, even once
  the last has expired, and is still in their teams. Someone with a password gets no mail for a sign-up or
  an invitation. A reset for an address with no account sends nothing, and makes none.
- A first link lasts a week, and a reset link an hour. A newer link ends the older one. Asking again
  within ten minutes sends nothing, unless the link has been used.
- A person has at most 20 sessions. A further login ends the one that was used least recently, and a reset
  ends them all. A read that began before a logout or a reset may still finish, up to about three seconds later.
- A reply's timing needn't entirely hide who has an account. Each sign-up, reset and invitation waits for
  the disk once, whatever the address, but making an account takes about 0.1 ms longer, which many tries
  could show.

### Rates
- One client address may sign up 60 times an hour, and may ask for 60 resets at once, of which it gets one
  back each minute. One person may invite 200 times an hour. One person, or one team's keys, may have 128
  requests open at once. Past those, a request gets 429.
