# Reviews

## 2027-01-07, at d07d7ba

**No bug found.** All of this was tried on the built server:
- **Plans.** 3,000 random manifests with ties, needs, circles, libraries and odd names, each with and
  without exclusions, on both routes. Every plan and refusal matched a model written from the README.
- **Input.** About 50 query strings, such as empty, undecodable and 20, 21 or 1,500 values. Names with
  NUL, newlines, `%`, `+` and combining accents. Repeated JSON keys, nulls, fractions and huge numbers.
  28 odd addresses, each either refused, or invited, shown and removed.
- **Strangers and repeats.** Each team route as nobody, an outsider, a key and an engineer. Repeated
  idempotency keys, 16 edits at once with one If-Match, one link used four times at once, and 70 new
  teams from 16 callers. The password page's form, though not in a browser.
- **Restarts.** Kills during saves, a relay that was down, and an upgrade from the build before
  `without` lost nothing. With a data file cut short, the server refuses to start and says why.
- **Size.** The costliest manifests were saved or planned in about 0.1 s, and 100 builds at once took 3 s
  at most. 1,500 saves of 1.1 MB left disk and memory level. One contrived manifest has a 61 MB plan,
  which gets 507 under `STET_MEMORY=128M`, while other teams are still served.

### For the owner to decide
NOTES.md allows each of these, but each could hurt a user. The worst is first.
1. **A misspelled `without` ships the driver.** On the ticket's manifest, `/plan?without[]=audio` and
   `/plan?Without=audio` get 200 with audio chosen. Some HTTP clients write a list in the first way by
   default. That's the harm for which the ticket refuses a misspelled name. Should those get 400?
2. **Excluding a library drops all that need it, and the build goes on.** With disk (priority 99) needing
   crc, `?without=crc` gets 200 with no disk. Only its `needs_excluded` line says so. This is the open
   question in NOTES.md.
3. **A key outlasts a removal and a reset.** After an engineer was removed, and after the owner's
   password was reset, the team's key still got the plan, which names every driver. Whoever kept a copy
   can read it until the owner revokes it.
4. **A stranger can put their team in anyone's list.** Eve made a team with the same name as Ann's, and
   invited her. Ann got no mail, and `GET /teams` showed both, alike but for `id` and `role`. A manifest
   that Ann saved to the wrong one was Eve's to read. Should an invitation have to be accepted?
5. **A replaced manifest is gone.** An engineer saved one with no drivers, without If-Match. Builds then
   got 200 with nothing chosen, and no route gives the earlier manifest back.

The owner has already accepted what a tie can cost, that open sign-up can fill the disk, and that timing
can show who has an account. Inviting a new address took about 0.2 ms longer here.
