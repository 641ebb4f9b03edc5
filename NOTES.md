# Notes

## Rules that must always hold
1. My branch is flagged only for a bug whose cause is in effect on it. Any other repair on my list
   is there because one above it would bring a bug in.
2. No repair that I lack is left off my list, whichever copies the records name, and however long
   the chain of repairs is, unless it's withdrawn.
3. A patch that I've undone counts as absent, and undoing that reversal restores it.
4. Each missing repair is on my list once, and nothing that I already have is on it.
5. I can apply my list from the top. Unless the records leave no such order, a repair comes after the
   missing repairs that it fixes, and I'm not told to undo a patch and then to fix it.
6. Only I, or staff, can change what my branch is recorded to have.
7. The records never contradict themselves: no patch comes after itself, or makes two changes.
8. If I apply my whole list from the top, and nothing else is recorded, my list is then empty.
9. I'm never told to apply a withdrawn repair, and one that I'd otherwise lack is always shown as
   withdrawn. All three reports agree on what is withdrawn.
10. Reports, however slow, never take the connections that I need to record something, and a busy
    server only makes my report wait, up to its time limit.
11. No history grows past the limit, and the length of one within it never stops anyone from listing
    branches.
12. No tag is lost: each has become a link, or is listed as unlinked with its reason.
13. Unless tags contradict each other or the records, or a hash fits two patches, I get the same links
    however the commits are ordered, split into calls, repeated or raced.
14. My branch's reverts are imported as what they are, whichever log came first. One that reverts a
    backport ("This reverts commit X which is", then "commit Y upstream") leaves the patch absent. One
    that backports a mainline revert is a copy of it, unless its `commit HASH upstream` is in that same
    place, below the revert's tag with no blank line between.
15. A mark can only reorder a list that has an urgent repair on it. It never changes which repairs are
    missing or withdrawn, their reasons, or any count.
16. Going down my list, I reach every urgent repair before any other that the urgent ones don't need.
17. Only whoever first set a mark, or staff, can take it off.
18. If no commit of my log was repeated by hand in my history, then once I've sent the whole log as
    README.md shows, my history has all of its commits in the log's order, whatever I'd imported before.
    In such a history, sending that log again, or any stretch of it, moves nothing.
19. No report is slow just because its records are new.
20. Paging never repeats or skips an entry that stayed in its place, and removals alone never stop it.
21. No write of mine is refused for conflicting with others, however many servers share the database.

## Other rules
These are the ones that SPEC.md and README.md, with its reference in API.md, leave out.

### Patches and links
- A patch is never deleted, and its subject doesn't change.
- A link has to name recorded patches. Outside a tag, ids are compared exactly, so a short hash isn't
  the long one.
- A link that names one copy counts for all copies, for fixing and for withdrawing. So a fix for one
  botched backport is offered to every branch that has the change. Its reason shows which it names.
- One patch can't copy or undo several different changes, as a squashed backport does, and the second
  link is refused. Record one patch for each part, such as `abc123.1`.
- A link is refused if it would make a change its own fix, as when a copy of a patch also fixes it.
  That includes the changes of the copies and reversals that the link carries along.
- A link belongs to whoever first recorded it. Retracting it is refused if that would leave some
  patch with two sources that disagree, so that patch's second link has to go first, whoever owns it.

### Histories
- A branch has only what its history lists. Nothing is inherited from the release that it forked from.
- A history may list a reversal without the patch that it undoes.
- For each patch, the last thing that a branch applied decides: the patch or a copy puts it in, and
  so does a reversal of its reversal, even alone. Separate reversals of one patch count as copies.
- There's no quota but a history's limit. An unknown patch or entry gets its 422 even at that limit.

### What's on a list
- Any patch in effect can be a cause, whether or not it's a fix itself, and so can a reversal.
- A reversal is a repair only if it's recorded as a fix, and is missing only where its target is in
  effect. So a list never says to apply a patch and then undo it.
- A patch that undoes a reversal doesn't start a withdrawal, even if it's recorded as a fix.

### The order of a list
- The usual order is that in which the fixing patches were recorded, except that each repair moves
  ahead of whatever fixes it, even a repair that the branch has. If its reason is a cause in effect, it
  moves in the same way ahead of any listed repair that undoes that cause, or restores what it took
  out. In a patch's affected branches, only the repairs and reasons in that report count for this.
- A withdrawn repair decides nothing about the order. A fix for a bug that the branch no longer has
  may, so two reports may order unrelated repairs differently.
- Rule 5 only gives way for the pairs on a circle of listed repairs, and each of those still comes
  after a reason for it. Fixes alone can make a circle, as when a copy of a patch fixes that patch's
  own fix. If it takes both halves of the rule to make one, as when a repair fixes both a patch and its
  reversal, the half about undoing gives way.
- An urgent repair needs just the listed repairs that rule 5 puts above it, and what those need. So it
  passes a repair that it's only tied to by way of one that the branch has. On a circle, it needs those
  that the usual order has above it, so a mark never makes another pair give way.

### Imports
- If a call has one id twice, the first gives its subject and its place, and the tags of both are read.
- A tag that's repeated in a commit counts once toward a call's 5,000.
- A message's lines end with LF or CR LF. A tab isn't a space, and a letter or digit of any script
  straight after a hash spoils the tag.
- When a patch is recorded, the links in its own `POST /patches` come first, then the tags that were
  waiting for it, oldest first, and then the tags in its own `POST /commits`.
- A tag's `why` is from when it was last tried. Besides when its commit is sent again, it's tried when
  a patch that fits is recorded, and when a new link, even one made by hand, alters the change that
  either of its ends makes. Retracting a link tries no tags.
- A hash of another length is another tag, so it can make a link again that was retracted.
- Imports, and writes of patches and links, take turns in the order that they come, so each may wait
  for one import from each server. Nothing cuts a turn short, so linking 200,000 waiting tags holds the
  others up for about a minute. A write to a branch only waits for those to that branch, for up to 30 s.
