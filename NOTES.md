# Notes

## Open questions about the spec
- **Which containers are old?** Here, all that were sealed before the stretch began, even earlier in
  the same backup. Otherwise a backup that repeats itself could be scattered without limit.
- **Who supplies a chunk that has been stored more than once?** Here, only the container with its
  newest copy, so that each night's backup stays close to the last night's.
- **Does a chunk that repeats in a stretch count each time in the ranking?** Here it counts once,
  since it would be read once, and stored again once.
- **Are backups ever deleted?** The spec doesn't say so, and there is no command for it. A store
  only grows.

## Rules that must always hold
1. A restore gives me exactly the bytes that I backed up, or else it tells me that it failed.
2. No stretch of my backup refers to more old containers than the cap that I chose.
3. The old containers that a stretch keeps are the ones that supply the most bytes, and nothing is
   stored again unless the cap is reached.
4. My data shares a stored chunk only after their bytes have compared equal.
5. A backup that was reported as saved stays restorable, whatever later backups, crashes or power
   cuts do. One that didn't finish is either whole or absent.
6. The cost that a restore reports is what it really read.

## Other rules
- Of two containers that supply the same number of bytes, the newer is kept.
