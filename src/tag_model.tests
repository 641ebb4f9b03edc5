// A slow, plain account of how tags become links. It calls nothing of the server's.
import random { Rng }
import ./model { Kind, Link, Model }

// Patches 10 and 11 share all but their last digit with 0 and 1.
pub fn id(patch: Int) -> Text { "{patch % 10}".repeat(39) + patch.hex(1) }

pub data Tag { patch: Int, kind: Kind, hash: Text }

// A line of the message of `tag.patch`, which looks like that tag.
pub data Line { tag: Tag, follows_blank: Bool }

pub fn Line.written(self) -> Text {
  gap: Str = if @follows_blank { "\n" } else { "" }
  match @tag.kind {
    :copies => "{gap}commit {@tag.hash} upstream."
    :undoes => "{gap}This reverts commit {@tag.hash}."
    :fixes => "{gap}Fixes: {@tag.hash}"
  }
}

// A copy's line isn't a tag if a revert's is above it, with no blank line between them.
fn tags_of(patch: Int, lines: [Line]) -> List<Tag> {
  own = lines.filter(line => line.tag.patch == patch)
  var tags = List<Tag>()
  for at, line in own {
    top = own[..at + 1].find_last_where(above => above.follows_blank) else 0
    if line.tag.kind != :copies or own[top..at].all(above => above.tag.kind != :undoes) {
      tags.push(line.tag)
    }
  }

  tags
}

// Most of them name a patch by its whole id, which nothing else fits.
pub fn any_line(edit rng: Rng, count: Int) -> Line {
  hash = id(rng.below(count))[..if rng.below(3) == 0 { 7 } else { 40 }]
  tag = Tag { patch: rng.below(count), kind: Kind.all[rng.below(3)], hash }
  Line { tag, follows_blank: rng.below(2) == 0 }
}

// `why` is none once it's linked.
data Kept { tag: Tag, sender: Int, why: Text? }

pub data Importer {
  records: Model,
  recorded: List<Int> = [],
  kept: List<Kept> = [],
  owners: Map<Link, Int> = Map(),
}

// A commit's message has all of its lines that are in `lines`, in that order.
pub fn Importer.send(edit self, sender: Int, commits: [Int], lines: [Line]) {
  @record(commits)
  var due = List<Tag>()
  for patch in commits {
    for kind in [Kind.copies, :undoes, :fixes] {
      for tag in tags_of(patch, lines).filter(tag => tag.kind == kind) {
        if not @kept.any(kept => kept.tag == tag) { @kept.push(Kept { tag, sender, why: "new" }) }
      }
    }

    for kept in @kept.filter(kept => kept.tag.patch == patch) { due.push_unique(kept.tag) }
  }

  @try_each(due)
}

pub fn Importer.record(edit self, patches: [Int]) {
  new = patches.filter(patch => not @recorded.has(patch))
  for patch in new { @recorded.push_unique(patch) }
  @try_each(@tags().filter(tag => @fitting(tag).any(patch => new.has(patch))))
}

// Returns the status, with any code of a conflict.
pub fn Importer.link_by_hand(edit self, sender: Int, link: Link) -> Text {
  before = copy @records
  answer = @add(sender, link)
  @try_each(@altered_since(before))
  answer
}

pub fn Importer.retract(edit self, link: Link) -> Text {
  answer = @records.write(:retract(link))
  if answer == "204" { _ = @owners.swap_remove(link) }
  answer
}

// Each is such as "patch kind hash why".
pub fn Importer.unlinked(self) -> List<Text> {
  @kept.filter_map(
    kept => "{id(kept.tag.patch)} {kept.tag.kind.name} {kept.tag.hash} {try kept.why}"
  )
}

fn Importer.tags(self) -> List<Tag> { @kept.map(kept => kept.tag) }

fn Importer.fitting(self, tag: Tag) -> List<Int> {
  @recorded.filter(patch => id(patch).starts_with(tag.hash))
}

fn Importer.add(edit self, sender: Int, link: Link) -> Text {
  answer = @records.write(:add(link))
  if answer == "204" { _ = @owners.get_or_insert(link, sender) }
  @drop_linked()
  answer
}

fn Importer.drop_linked(edit self) {
  for edit kept in @kept {
    has_link = @records.links.any(link => {
      link.patch == kept.tag.patch
        and link.kind == kept.tag.kind
        and id(link.target).starts_with(kept.tag.hash)
    })

    if has_link { kept.why = none }
  }
}

fn Importer.try_each(edit self, tags: [Tag]) {
  if tags.is_empty() { return }
  before = copy @records
  for tag in tags {
    @drop_linked()
    at = @tags().find(tag) else panic("it's kept")
    if @kept[at].why is none { continue }
    match @fitting(tag) {
      [] => @kept[at].why = "waiting"
      [target] => {
        answer = @add(@kept[at].sender, Link { patch: tag.patch, kind: tag.kind, target })
        if answer.strip_prefix("409 ") is some(code) { @kept[at].why = code }
      }
      else => @kept[at].why = "ambiguous"
    }
  }

  @try_each(@altered_since(before))
}

fn Importer.altered_since(self, before: Model) -> List<Tag> {
  @tags().filter(tag => {
    (@fitting(tag) + [tag.patch]).any(patch => @records.effect(patch) != before.effect(patch))
  })
}
