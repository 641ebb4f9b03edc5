# Reviews

## 2027-01-07, at e756fa3
I ran the built program on Postgres 15, with four cores, and found the four bugs below.

These turned up nothing else:
- 1,200 random sets of links, retractions, histories and marks, against a model of my own. It checked
  what's missing or withdrawn, rules 5, 8, 11, 17 and 19, and that urgent repairs keep their order.
- A stranger, another member's marks, repeated keys, 32 writers at once, `SQL_POOL=2`, and a restart
  after a kill in the middle of an import.
- Odd ids, cursors and messages, a patch with 200,000 fixes, one with 50,000 copies, and a log of
  300,000 commits with three stable branches.

### Bugs
**1. The first report after a first import takes minutes, or gets 504.**
- Input: on a new database, add the branch x. Send it 100,000 commits, 1,000 to a call, which takes
  12 s. Commit n's id is the SHA-1 of n. Where n ends in 9, it has `Fixes:` and the first 12 digits of
  commit n - 5. Straight after, call `GET /branches/x/missing`.
- Right: 200 and an empty list, in about a second. Sending a log and then asking what's missing is how
  README.md says to begin, and it gives ten seconds for a far larger report.
- Seen: 504 after 120 s. The same request then took 0.7 s. With 50,000 commits, three runs got 504 and
  one took 118 s, and `GET /branches` took 117 s. With 10,000, it took 4 s. It was quick if I waited
  75 s before asking, or if the database had been in use with 1,000 such commits for over a minute.

**2. README.md's way to send a whole log drops commits, without a word.**
- Input: with jq 1.6, run the loop under "Importing commits". The last commit of some batch has a
  message that doesn't end in a newline, which git allows. In a new repository:

      t=$(git write-tree); a=$(printf 'A\n' | git commit-tree $t)
      b=$(printf "B\n\nFixes: $a" | git commit-tree $t -p $a)
      git update-ref refs/heads/linux-6.1.y $b

- Right: `recorded` 2 and `applied` 2, since README.md says that this sends the whole log.
- Seen: `recorded` 1, `applied` 1, nothing unlinked, and exit code 0. The patch b gets 404, so its fix
  is on nobody's list. Sending the log again doesn't add it. In a log of 2,302 commits, the 1,000th
  and the 2,000th were lost in this way.

**3. A report gets 507 at a third of the size that README.md gives, if its repairs have been backported.**
- Input: a branch has 120,000 patches, and lacks one fix for each. Each fix has eight copies. Ids have
  40 digits, and subjects 51 characters. I loaded the copies by SQL, as slow/ does.
- Right: the list. README.md says that a report has room for about 350,000 fixes with such ids, and
  doesn't say that copies count. A fix is usually copied to several stable branches.
- Seen: `GET /branches/:name/missing` got 507. With six copies each, it got 200 in 20 s.

**4. Paging through a history repeats entries, if its keeper adds one meanwhile.**
- Input: a branch has one entry. Add 1,000 patches `before` it, four times. Read three pages of
  `GET /branches/:name/applied?limit=1000`, add one more patch `before` that same entry, and read on.
- Right: each of the 4,002 entries once. None changed its order, and the new one is past those pages.
- Seen: 5,002 entries, of which 1,000 came twice.

### For the owner to decide
README.md or NOTES.md allows each of these, and some were settled before. I tried each, and it could
hurt a keeper. In the first five, b fixes a, and all of the commits were imported.
1. **One branch's botched backport withdraws an urgent fix for everyone.** A branch has a. It backports
   b as 1, reverts that as 2 with `Fixes: 1`, and backports b properly as 3. It's then told to apply 2,
   its own revert, which would take the good fix out. For a branch with only a, b moves to `withdrawn`,
   though it's marked urgent, and `missing_count` is 0. Nothing is unlinked, so nobody is prompted to
   record that 3 undoes 2. Should an import treat such a backport as reapplying the patch?
2. **Reverting a duplicate backport hides the bug.** A branch applies two copies of a, and reverts the
   second. It still has a's code, but `missing` is empty, with no warning.
3. **A commit that reverts two repairs only takes out the first.** c also fixes a. A branch has a, b, c,
   and one revert of both b and c. `missing` is just b. The only sign is a `two_changes` tag in
   `GET /unlinked`. Should a branch's report say that its history has such tags?
4. **A stable revert is still imported as a copy in one wording.** It has `This reverts commit 1 which is`,
   and `[ Upstream commit a ]` just below. Its `undoes` tag gets `two_changes`, and b stays missing.
5. **A near miss of a tag leaves no trace.** `[Upstream commit a]` and `Upstream commit a` make no link
   and aren't listed as unlinked, so a branch with such a backport is never told of b.
6. **A member can be kept from retracting their own link.** Ann records that y copies x. Bo records that
   z copies y, and that z copies x. Ann gets 409 for her link and 403 for Bo's, so she needs Bo or staff.

## 2027-01-07, a second review, at 590277a
I ran the built program on Postgres 15, with four cores, and looked where the first review didn't. I
found one bug, which loses no data. The code hasn't changed, so the four above are still open.

These turned up nothing else:
- Two servers on one database: keys repeated across them, and reports while links and marks changed.
- Database connections cut during imports that were retried under a key, and 24 abandoned reports.
- A log of a million commits with 122,000 fixes, and up to 13 branches, most with a whole history.
  Such a branch's list took 10 to 16 s, and the newest one's 38 s. Deleting one took under 3 s.
- A large report after 600 small ones, and a large import into a small database that was in use.
- Messages of up to 8 MB that are all tags, spaces or digits, NULs, odd keys and odd keepers.
- README.md's first example, and its loop on a repository with a merge and a Latin-1 message.

### Bugs
**1. With two servers, an ordinary import gets 503 while someone records patches.**
- Input: run two servers on one database, and import 100,000 commits. Through each server, send a log
  for a branch of its own, one call after another. A call has 1,000 new commits, each with
  `commit HASH upstream.` and `Fixes: HASH` for two of the 100,000. Meanwhile, a third caller sends
  `POST /patches` with one `fixes`, and waits 0.2 s after each.
- Right: 200 for every call. Alone, each takes 0.6 s. NOTES.md only allows 503 for a call that needs
  over ten seconds, and src/main.stet says that any number of servers can share the database.
- Seen: 503, "it can't be done now", after 5 to 16 s. That was 1 call of 45 in one run of 90 s, and 12
  of 27 in another. The refused calls recorded nothing, but README.md's loop stops at the first one.
  I saw no 503 with both logs on one server, with no third caller, or if that caller waited 1 s.

### For the owner to decide
README.md or NOTES.md allows each of these. I tried each, and it could hurt a keeper. Wherever b is
named, it fixes a.
1. **Sending older commits after newer ones hides a missing repair.** A branch's log is a, b, and a
   revert of b. Its keeper sends only the revert, as when starting from the fork, and later the whole
   log. The history is then the revert, a, b, so `missing` is empty, with no warning. It should have b.
   Should an import put new commits before the listed ones that they precede in the call?
2. **A commit that reverts a bad fix and also fixes the bug is offered only to those with the bad fix.**
   f has `This reverts commit b` and `Fixes: a`, and is marked urgent. A branch has a, and either never
   took b or reverted it itself. `missing` is empty, `withdrawn` is just b, and a affects no branch.
3. **One branch's old reapply cancels mainline's later revert.** A stable branch backports a, reverts
   it and reapplies it. Mainline then reverts a with `Fixes: a`, which is marked urgent. The longer chain
   wins, so that repair is withdrawn for every branch, and is shown under the stable revert's id.
4. **Any member can take a repair off another keeper's list, and no reply says who did.** A branch has
   a and z, and b is urgent. A member records that z copies b, and b is then in neither list. Or the
   member who first sent b retracts its link. Sending b again doesn't restore that, or list it as
   unlinked. Should `GET /patches/:id` show who recorded each link, and any retracted tags?
5. **A wrapped sentence makes a fix into a copy.** A fix for the backport 1 says `The backport of`, then
   `commit a upstream lost a hunk.`, and has `Fixes: 1`. It's stored as a copy of a, and the branch with
   1 isn't told of it. The only sign is a `fixes_itself` tag in `GET /unlinked`.
6. **Merges aren't understood.** Reverting a merge that brought in b leaves b in effect, so it isn't
   missing. And if one side of a merge has a copy of b, while the other applies and reverts b, the
   order of the log decides. I was told to apply b, though the merged code had it.
7. **Sending a log again brings back an entry that its keeper removed,** at the end of the history. I
   removed b, which was then missing, and after the same log it no longer was.
8. **A short hash can be linked to the wrong commit for good.** b names a by seven digits, and is sent
   while only another commit fits. Once a is recorded, nothing is unlinked, and a's branch isn't told.
9. **More near misses of a tag leave no trace:** `Fixes: commit a`, `Fixes:a`, a tab after the colon,
   and the second hash in `Fixes: z, a`.
10. **A patch's affected branches can't be fetched in parts.** With 2,000 fixes of six copies each, it
    got 200 for 200 branches that lack them all, and 507 for 300.
