// How a call's work is counted, and the most that it can take at a leaf.

part of tree

// The work that a call has done: the changes that it replayed, and the levels that it went down.
pub spec fn steps() -> Int { Limits.apply.calls.size + step_down.calls.size }

// A walk replays at most a whole leaf.
pub const leaf_replay_steps = leaf_capacity

// A summary replays each change twice, from the floor and from the ceiling.
pub const leaf_summary_steps = 2 * leaf_capacity

// A leaf splits when it has one change too many, and both halves are then summarized.
const leaf_split_steps = 2 * (leaf_capacity + 1)

// An edit summarizes or splits its leaf, and may then summarize that leaf joined with its neighbor.
pub const leaf_edit_steps = leaf_split_steps + leaf_summary_steps

// Each walk calls this before it goes down a level, for two proofs. `steps` counts its calls. And
// the limit on a recursion's depth needs its `require`, which Tree's claims show always passes.
inline fn step_down(left: Tree, right: Tree, height: Height) {
  require left.height < height and right.height < height
}
