// Draws what a stable branch does, and words its commits as maintainers do. The links and the
// missing repairs are known from what was done, so nothing here reads a message.
import random { Rng }
import ./helpers { Commit }

// Mainline begins with this many patches, of which each fixes the one before. Then it reverts each.
const patch_count = 4

// The commit that last put a patch in or took it out, and the one in mainline that it copies.
data Step { commit: Text, original: Text?, puts_in: Bool }

pub data Trees {
  mainline: List<Commit> = [],
  stable: List<Commit> = [],
  links: List<Text> = [],  // Each is a sentence, such as "b fixes a".
  last_steps: Map<Int, Step> = Map(),
}

fn id(number: Int) -> Text { number.hex(2).repeat(20) }

pub fn draw(edit rng: Rng, step_count: Int) -> Trees {
  var trees = Trees {}
  for number in 0..2 * patch_count {
    var body: Text = ""
    if number >= patch_count {
      body = "This reverts commit {id(number - patch_count)}."
      trees.links.push("{id(number)} undoes {id(number - patch_count)}")
    } else if number > 0 {
      body = "Fixes: {id(number - 1)[..12]}"
      trees.links.push("{id(number)} fixes {id(number - 1)}")
    }

    trees.mainline.push(worded(edit rng, id(number), [body]))
  }

  for _ in 0..step_count {
    patch = rng.below(patch_count)
    if trees.last_steps.has(patch) and rng.below(3) > 0 {
      trees.revert(edit rng, patch)
    } else {
      trees.backport(edit rng, patch)
    }
  }

  trees
}

// The branch lacks each patch that it doesn't have, after the first that it does.
pub fn Trees.missing(self) -> List<Text> {
  var missing = List<Text>(), has_cause = false
  for patch in 0..patch_count {
    if @has(patch) { has_cause = true } else if has_cause { missing.push(id(patch)) }
  }

  missing
}

fn Trees.has(self, patch: Int) -> Bool { @last_steps.get(patch)?.puts_in else false }
fn Trees.next_id(self) -> Text { id(@mainline.size + @stable.size) }

// Copies the patch, or mainline's revert of it if the branch has the patch.
fn Trees.backport(edit self, edit rng: Rng, patch: Int) {
  (commit, puts_in) = (@next_id(), not @has(patch))
  original = id(if puts_in { patch } else { patch_count + patch })
  body: Text = if puts_in { "It leaks." } else { "This reverts commit {id(patch)}." }
  tag: Text =
    one_of(edit rng, ["commit # upstream.", "[ Upstream commit # ]"]).replace("#", original)
  paragraphs: List<Text> = match rng.below(4) {
    0 => [tag, body]
    1 => ["{tag}\n{body}"]
    2 => [body, tag]
    else => ["{body}\n(cherry picked from commit {original})"]
  }

  @stable.push(worded(edit rng, commit, paragraphs))
  @links.push("{commit} copies {original}")
  if not puts_in { @links.push("{commit} undoes {id(patch)}") }
  @last_steps[patch] = Step { commit, original, puts_in }
}

// Undoes the branch's last step on the patch, which may itself be a revert.
fn Trees.revert(edit self, edit rng: Rng, patch: Int) {
  (commit, last) = (@next_id(), @last_steps[patch])
  var body: Text = "This reverts commit {last.commit[..if rng.below(2) == 0 { 12 } else { 40 }]}"
  if last.original is some(original) {
    for words in [one_of(edit rng, [`("net: fix a leak"),`, "on this branch,"]), "which is"] {
      body += one_of(edit rng, [" ", "\n"]) + words
    }

    body += "{one_of(edit rng, [" ", "\n", "\n"])}commit {original} upstream"
  }

  @stable.push(worded(edit rng, commit, ["{body}.", "It doesn't boot."]))
  @links.push("{commit} undoes {last.commit}")
  @last_steps[patch] = Step { commit, original: none, puts_in: not last.puts_in }
}

fn worded(edit rng: Rng, commit: Str, paragraphs: [Text]) -> Commit {
  message = "Subject\n\n" + paragraphs.join(one_of(edit rng, ["\n\n", "\n \t\n"]))
  Commit { id: commit, message: message.replace("\n", one_of(edit rng, ["\n", "\r\n"])) }
}

fn one_of(edit rng: Rng, choices: [Str]) -> Text { choices[rng.below(choices.size)] }
