# Notes

## Open questions
- **Should a discarded folder be merged into a new folder of the same name?** It isn't. A merge
  can't be one rename, so it could leave an item half restored. The item stays in the basket, and
  `--to` rebuilds it under another name.
- **Should one file be taken out of a discarded folder?** It isn't, since items are restored whole.
  Asking for it names the folder to restore.
- **May a patron restore what root threw away for them?** No. An item belongs to the account that
  threw it away, and only that account and root can see, restore or purge it.
- **Should items from a session that's still going be purged at all?** The spec says that the purger
  "favors" ended sessions, so they are, but last, and only after their grace period.

## Rules that must always hold
1. What I threw away comes back whole or is purged. It's never both, and never a part of it, even if
   the purger runs at the same moment or the power fails.
2. Restoring never overwrites anything of mine.
3. My essay.txt never gets the origin of somebody else's essay.txt, and nothing is in the basket
   without a record of where it came from.
4. Nothing is purged before the time that I was promised.
5. A rebuilt folder gets the pieces that were in it at the time I chose, and no others.
6. I'm told about everything that can no longer be recovered.
7. Another patron can't use the basket to put files in my folders.
