# Notes

## Open questions
- **When an import moves a patch that's listed more than once, should its later entries move too?** A
  patch goes by its first entry, so only that one moves. If it passes another, that's then the first,
  and may be out of order itself. Send a, b, c to the history c, a, c, b, and it's a, c, b, c until
  they're sent again. So rules 21 and 22 can fail where a keeper has repeated a commit by hand, which no
  import does. Moving every repeat could rewrite a whole history in one call.

## Rules that must always hold
1. My branch is flagged only for a bug whose cause is in effect on it. Any other repair on my list
   is there because one above it would bring a bug in.
2. No repair that I lack is left off my list, whichever copies the records name, and however long
   the chain of repairs is, unless it's withdrawn.
3. A patch that I've undone counts as absent, and undoing that reversal restores it.
4. Each missing repair is on my list once, and nothing that I already have is on it.
5. I can apply my list from the top: a repair comes after the missing repairs that it fixes.
6. Only I, or staff, can change what my branch is recorded to have.
7. The records never contradict themselves: no patch comes after itself, or makes two changes.
8. If I apply my whole list from the top, and nothing else is recorded, my list is then empty.
9. I'm never told to apply a withdrawn repair, and one that I'd otherwise lack is always shown as
   withdrawn. All three reports agree on what is withdrawn.
10. Reports, however slow, never take the connections that I need to record something, and a busy
    server only makes my report wait, up to its time limit.
11. Going down my list, I'm not told to fix a patch that I've just been told to undo, unless the
    records leave no other order.
12. No history grows past the limit, and the length of one within it never stops anyone from listing
    branches.
13. No tag is lost: each has become a link, or is listed as unlinked with its reason.
14. Unless tags contradict each other or the records, or a hash fits two patches, I get the same links
    however the commits are ordered, split into calls, repeated or raced.
15. Once a backport and its revert ("This reverts commit X which is", then "commit Y upstream") are
    imported, the patch counts as absent from my branch, whichever log came first.
16. A backport of a mainline revert is recorded as a copy of that revert, unless its tag is a
    `commit HASH upstream` below the revert's, with no blank line between.
17. A mark never changes which repairs are missing or withdrawn, their reasons, or any count.
18. A list with no urgent repair on it is in the usual order, as if nothing were marked.
19. Going down my list, I reach every urgent repair before any other that the urgent ones don't need.
20. Only whoever first set a mark, or staff, can take it off.
21. Once I've sent my whole log as README.md shows, my history has all of its commits in the log's order,
    whatever I'd imported before.
22. Sending that log again, or any stretch of it, moves nothing.
23. No report is slow just because its records are new.
24. Paging never repeats or skips an entry that stayed in its place, and removals alone never stop it.
25. No write of mine is refused for conflicting with others, however many servers share the database.

## Other rules
- A link has to name recorded patches. Outside a tag, ids are compared exactly, so a short hash isn't
  the long one.
- A link that names one copy counts for all copies, for fixing and for withdrawing. So a fix for one
  botched backport is offered to every branch that has the change. Its reason shows which it names.
- One patch can't copy or undo several different changes, as a squashed backport does, and the second
  link is refused. Record one patch for each part, such as `abc123.1`.
- A link is refused if it would make a change its own fix, as when a copy of a patch also fixes it.
  That includes the changes of the copies and reversals that the link carries along. Earlier builds
  missed those. A change that they left fixing itself gets `fixes_itself` for any new link from one
  of its patches, or from a new copy, until a link that caused it is retracted.
- A link belongs to whoever first recorded it. Retracting it is refused if that would leave some
  patch with two sources that disagree, so retract that patch's second link first.
- A patch is never deleted, and its subject doesn't change.
- There's no quota but a history's limit, and a patch's affected branches come in one reply.
- A branch has only what its history lists. Nothing is inherited from the release that it forked from.
- An unknown patch or entry gets its 422 even if the history is full.
- A history may list a patch more than once, and may list a reversal without the patch that it undoes.
- For each patch, the last thing that a branch applied decides: the patch or a copy puts it in, and
  so does a reversal of its reversal, even alone. Separate reversals of one patch count as copies.
- Any patch in effect can be a cause, whether or not it's a fix itself, and so can a reversal.
- A reversal is a repair only if it's recorded as a fix, and is missing only where its target is in
  effect. So a list never says to apply a patch and then undo it.
- A patch that undoes a reversal doesn't start a withdrawal, even if it's recorded as a fix.
- A patch with several sources, such as one that copies a patch and undoes its reversal, continues
  the longest of their chains of `undoes` links.
- The usual order of repairs is that in which their fixing patches were recorded, except that each
  moves ahead of whatever fixes it, even a repair that the branch has. A withdrawn repair decides
  nothing about it. A fix for a bug that the branch no longer has may, so two reports may order
  unrelated repairs differently.
- Changes may fix each other in a circle by way of their copies, as when a copy of a patch fixes that
  patch's own fix. Rule 5 can't hold around a circle whose repairs are all missing, but each still
  comes after a reason for it. The rule holds for every other pair on the list.
- A repair whose reason is a cause in effect comes before any other on the list that undoes that
  cause, or restores what it took out. It moves ahead as if that one were recorded as fixing it. In a
  patch's affected branches, only the repairs and reasons in that report count.
- Rules 5 and 11 may go in a circle together, as when a repair fixes both a patch and its reversal.
  Rule 11 then gives way, for just the pairs on that circle. Only listed repairs make such a circle.
- An urgent repair never passes one that it needs, so a list may begin with one that isn't urgent.
- An urgent repair needs just the listed repairs that rules 5 and 11 put above it, and what those need.
  So it passes a repair that it's only tied to by way of one that the branch has. On a circle, it
  needs those that the usual order has above it, so a mark never makes another pair give way.
- A report with too many fixes for its memory gets 507. The fixes that a branch has applied count too.
- If a call has one id twice, the first gives its subject and its place, and the tags of both are read.
- A tag that's repeated in a commit counts once toward a call's 5,000.
- A message's lines end with LF or CR LF. A tab isn't a space, and a letter or digit of any script
  straight after a hash spoils the tag.
- When a patch is recorded, the links in its own `POST /patches` come first, then the tags that were
  waiting for it, oldest first, and then the tags in its own `POST /commits`.
- A tag's `why` is from when it was last tried. Besides when its commit is sent again, it's tried when
  a patch that fits is recorded, and when a new link, even one made by hand, alters the change that
  either of its ends makes. Retracting a link tries no tags.
- A hash of another length is another tag, so it can make a link again that was retracted.
- Imports, and writes of patches and links, take turns in the order that they come, so each may wait
  for one import from each server. Nothing cuts a turn short, so linking 200,000 waiting tags holds the
  others up for about a minute. A write to a branch only waits for those to that branch, for up to 30 s.
