# The API

This is the reference part of [README.md](README.md), which shows how to begin, and has the limits.

## Routes
Every route but `GET /healthz` needs a bearer token. Any account can read all of the records.

| Route | Who | What it does |
|-|-|-|
| `POST /accounts` | staff | Adds `{name, role}`, a `member` or `staff` |
| `POST /accounts/:id/token` | staff | Issues a token, and ends the last one |
| `POST /patches` | any | Records `{id, subject}`, with optional `fixes` (up to 100), `copies` and `undoes` |
| `POST /commits` | any, but keeper or staff for a `branch` | Imports `{commits: [{id, message}]}`, oldest first, with an optional `branch` |
| `GET /unlinked` | any | Lists the tags that haven't become links, each with its reason |
| `GET /patches/:id` | any | Shows its links, the `base` patch that it puts in or takes out, and whether it's itself marked `urgent` |
| `PUT /patches/:id/:kind/:target` | any | Records that it `fixes`, `copies` or `undoes` the target |
| `DELETE /patches/:id/:kind/:target` | its recorder, staff | Retracts that link |
| `PUT /patches/:id/urgent` | any | Marks it as urgent, unless it's marked already |
| `DELETE /patches/:id/urgent` | whoever first marked it, staff | Takes the mark off, or gets 404 if there's none |
| `GET /patches/:id/affected` | any | **The branches that lack any of this patch's chain of repairs** |
| `POST /branches` | any | Adds `{name}`, kept by the caller |
| `GET /branches` | any | Lists the branches, each with its `missing_count` |
| `GET /branches/:name` | any | Shows its keeper |
| `PUT /branches/:name/keeper` | keeper, staff | Hands it over to `{account}` |
| `DELETE /branches/:name` | keeper, staff | Deletes it and its history |
| `POST /branches/:name/applied` | keeper, staff | Adds up to 1,000 `{patches}`, oldest first, at the end or `before` an entry |
| `GET /branches/:name/applied` | any | Lists its history's entries |
| `DELETE /branches/:name/applied/:entry` | keeper, staff | Removes an entry that was a mistake |
| `GET /branches/:name/missing` | any | **The repairs that it lacks, in order, with reasons,** and those that were withdrawn |

For a list's next page, pass its `next` as `?after=`. Send an `Idempotency-Key` header with a write
that you may retry. An error is `{error, code, field}`, with the last two where they apply. Links
that contradict the records get 409, and a body that names an unrecorded patch gets 422.

You can page through a history while it changes. Each entry that's there throughout, and that no import
moves, comes just once and in order. If the entry that ended a page has since been removed or moved, and
others have been added or moved too, the next page may get 409 `place_lost`. Then start again from the first.

## Reading a report
A branch's report is `{branch, missing, withdrawn}`, and each repair on those two lists has these fields:

| Field | What it says |
|-|-|
| `patch`, `subject` | This is the original patch to apply. |
| `copies` | These other patches would do as well. |
| `urgent` | Someone has marked the repair as urgent. |
| `undone_by` | These are its recorded reversals, as a warning. |
| `undone_here_by` | If the branch took the patch out itself, it did so with this one. |
| `reasons` | Each says that `patch` `fixes` a cause, and says so in words in `text`. The branch has that cause `in_effect_through` a patch that it applied, or else this repair `follows` a listed one that would bring it in. |

A repair comes after those that it fixes. It comes before one that would undo the patch that it fixes,
while that code is still there, unless the two rules go in a circle.

### Urgent repairs
Any account can mark a patch with `PUT /patches/:id/urgent`. A repair on either list is `urgent` if any
patch that makes the same change is marked: the original, a copy or a reapplied patch. That goes by the
links as they are when the report is made. A mark doesn't pass to a patch's reversal, to what it fixes,
or to what fixes it.

In `missing`, the urgent repairs move up to the top, and keep their order among themselves. You can
still apply the list from the top, so **each takes along the repairs that it needs**: those that it
fixes, those that fix a patch which it would undo, and whatever they need. These go just above it, in
their usual order, unless an earlier urgent repair took them. They don't become urgent themselves.
The rest follow in their usual order, and the order of `withdrawn` doesn't change.

### Withdrawn repairs
Once any reversal of a patch is recorded as fixing anything, the latest word on that patch decides.
That's the end of the longest chain of `undoes` links that leads back to the original. A copy counts
as its source, and the order of recording plays no part.
- If the latest word takes the patch out, the patch is **withdrawn**, with all that puts it in.
- If it puts the patch back, the reversal is withdrawn, with all that takes the patch out.

A withdrawn repair is never missing. It isn't counted, doesn't make a branch affected, and brings no
follow-ups onto a list, but it's still a cause on a branch where it's in effect. Where no reversal of
a patch is recorded as a fix, nothing is withdrawn, and the repair is listed with its warning.

A bug may have no other repair, so a branch's report has `withdrawn` beside `missing`, as does each of
a patch's affected branches. It has each withdrawn repair that the branch lacks, and that fixes a bug
whose cause is in effect or in `missing`. They have the same form as missing repairs, and come in the
order that the patches in their `patch` fields were recorded.

**Record a reapplied patch as undoing the reversal.** If it's recorded only as a copy, the records
can't show that it came after the reversal, so it stays withdrawn.

**If it was mended when it was reapplied, record the mended part as a patch of its own.** Say that mr
undoes and fixes m, and m2 puts m back with its bug mended. m2 makes the same change as m, so "m2 fixes m"
gets 409 `fixes_itself`. Record that m2 undoes mr, and that another patch, m2.1, fixes m. A branch that
has m is then told to apply m2.1, and sees mr as withdrawn. One that applies the whole of m2 lists both
m2 and m2.1 in its history.

## How commits are imported
`POST /commits` records each commit as a patch, and reads its links from its message. With a `branch`,
it also puts them in that history. A new patch's subject is its message's first line, cut to 1,000
characters, or its id if that's blank. An unknown branch gets 422 `unknown_branch`, and a call that's
refused changes nothing. The reply is `{recorded, applied, unlinked}`: how many patches and entries are
new, and which of these commits' tags haven't become links.

### The order of a history
**A call's order decides the history's.** Going down the call, a commit that the history lists stays
where it is, unless it's above the last one that stayed. Every other commit, new or listed, goes just
above the next one that stays, or at the end if none does. A patch that's listed more than once goes by
its first entry. A moved entry keeps its id, doesn't count in `applied`, and needs no room in a full
history. Entries that the call doesn't name keep their order.

**Two calls can only be put in order if they share a commit,** so README.md's `send_log` begins each
call with the last commit of the one before. If it stops at an error, run it again. Until a log has been sent
through to its end, older commits may be below newer ones, and the reports go by that order. If you've
listed a commit several times by hand, each run moves only its first entry, so it may take more than one.

### Tags
A **tag** is a line after the first that begins with one of these, and isn't indented. Case is ignored,
and several spaces count as one. HASH is 7 to 40 hex digits, with no letter or digit straight after.

| Kind | Tags |
|-|-|
| `copies` | `commit HASH upstream`, `[ Upstream commit HASH ]`, `(cherry picked from commit HASH)` |
| `undoes` | `This reverts commit HASH` |
| `fixes` | `Fixes: HASH` |

Below a `This reverts commit HASH` tag, and until the next blank line, a line that begins
`commit HASH upstream` **isn't a tag**, since stable trees name the reverted backport's original there.
It makes no link, isn't listed as unlinked, and doesn't count toward the 5,000. A blank line is empty,
or has only spaces and tabs. The other four forms are still read there. So this only undoes 1111111:

    This reverts commit 1111111 which is
    commit aaaaaaa upstream.

A call's commits are all recorded first. Each one's tags are then read in that order of kinds, and
from the top. A hash fits each patch whose id is 40 lower-case hex digits and begins with it. If just
one fits, the tag becomes an ordinary link, which belongs to whoever first sent the tag. Otherwise, or
if the link is refused, `GET /unlinked` lists it as `{patch, kind, hash, why}`, in the order first read.

| `why` | Meaning | It's linked |
|-|-|-|
| `waiting` | No patch fits | As soon as one is recorded, by either route |
| `ambiguous` | Several fit | Once you record the link by hand |
| `circular`, `two_changes`, `fixes_itself` | The link would contradict the records | If later links make it agree, or if you retract what it contradicts and send the commit again |

A tag leaves the list for good once its patch has a link of that kind to a patch that fits. So sending
a commit again never brings back a link that you've retracted since.
