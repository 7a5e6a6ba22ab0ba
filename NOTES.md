# Notes

## Open questions
- **Which of two drivers with the same priority goes first?** SPEC.md allows ties, and doesn't break
  them. Here the smaller rounded size goes first, and then the name. The planner doesn't search
  among tied drivers for the choice that would suit lower ones best: if two tied drivers conflict,
  the first wins, even if the other would have let more drivers in. With conflicts that search is
  NP-hard. A team that cares should give them different priorities.
- **Is a larger number a higher priority?** Here it is.
- **Does a team have more than one partition?** Here it has one, with one list of drivers. Someone
  who builds several images makes a team for each.
- **Who may create a team?** Here anyone who can read mail at their address may sign up and do so.

## Rules that must always hold
1. The chosen drivers fit: their sizes, each rounded up to whole blocks, never add up to more than
   the partition.
2. No two chosen drivers conflict, whichever of them declared it.
3. A driver is never left out for the sake of lower-priority ones, or when it could have been added.
4. Every driver is either chosen or left out with a reason, and the reason is true.
5. Only a team's own people and keys see its drivers, and only its people change them.
6. Only a team's owner lets people in or makes keys. Someone who was removed, or a key that was
   revoked, gets nothing more.
7. Only someone who can read a person's mail can set their password, and each link works once.
