// Makes random calls on a tree and on the model, with many steps running at once and reported in
// any order. The two have to agree, and the steps that come out have to keep the rules.
import lifecycle { Outcome }
import random { Rng }
import ./calls {
  Call, Group, Top, busy_calls, declaration, declarations_of_every_group, interleave, moving_tabs,
  stage_count, waiting_pages,
}
import ./model { Action }
import ./trial { Trial }

// Each round makes the calls that are drawn for it, and then lets everything arrive.
fn play(top: Top, seed: u64, rounds: Int, draw: fn(edit Rng) -> List<Call>) {
  var rng = random.new(seed), trial = Trial(top, edit rng)
  for _ in 0..rounds {
    for call in draw(edit rng) { trial.make(call) }
    trial.drain()
  }
}

test "any calls agree with the model and keep the rules" (top: Top, seed: u64, calls: List<Call>) {
  play(top, seed, rounds: 1, (edit _rng) => calls)
}

test "a long, busy run agrees with the model and keeps the rules" (seed: u64) {
  top = Top(each(1..=stage_count))
  play(top, seed, rounds: 4, (edit rng) => busy_calls(edit rng, top))
}

test "a long, busy run with declared groups agrees with the model and keeps the rules" (seed: u64) {
  top = Top(each(1..=stage_count))
  play(top, seed, rounds: 4, (edit rng) => {
    declarations_of_every_group(edit rng, top) + busy_calls(edit rng, top)
  })
}

test "a busy run whose groups keep being declared agrees with the model and keeps the rules" (
  seed: u64,
) {
  top = Top(each(1..=stage_count))
  play(top, seed, rounds: 3, (edit rng) => {
    calls = busy_calls(edit rng, top)
    interleave(edit rng, calls, one_in: 5, (edit inner) => {
      group = if inner.below(4) == 0 { Group.dialogs } else { Group.tabs }
      declaration(edit inner, group, top)
    })
  })
}

test "tabs that move between windows agree with the model and keep the rules" (seed: u64) {
  top = Top(each(1..=3))
  windows = each(2..=3)
  play(top, seed, rounds: 1, (edit rng) => moving_tabs(edit rng, top, windows))
}

test "moving tabs of a declared group agree with the model and keep the rules" (seed: u64) {
  top = Top(each(2..=4))
  windows = each(2..=3)
  play(top, seed, rounds: 1, (edit rng) => {
    [declaration(edit rng, :tabs, top)] + moving_tabs(edit rng, top, windows)
  })
}

test "moving tabs whose group keeps being declared agree with the model and keep the rules" (
  seed: u64,
) {
  top = Top(each(2..=4))
  windows = each(2..=3)
  play(top, seed, rounds: 1, (edit rng) => {
    calls = moving_tabs(edit rng, top, windows)
    interleave(edit rng, calls, one_in: 6, (edit inner) => declaration(edit inner, :tabs, top))
  })
}

test "pages that wait for each other agree with the model and keep the rules" (seed: u64) {
  top = Top(each(2..=4))
  play(top, seed, rounds: 1, (edit rng) => waiting_pages(edit rng, top))
}

// Asking for steps forgets some failures, which mustn't let a run go round in circles.
test "a run ends even if some steps fail every time" (top: Top, seed: u64) {
  var rng = random.new(seed), trial = Trial(top, edit rng)
  for call in declarations_of_every_group(edit rng, top) { trial.make(call) }
  for _ in 0..4 {
    for call in busy_calls(edit rng, top) { trial.make(call) }

    var outcomes = Map<Action, Outcome>(), count = 0
    trial.make(:next_steps)
    while not trial.history.running.is_empty() {
      index = rng.below(trial.history.running.size)
      drawn: Outcome = if rng.below(4) == 0 { :failed } else { :completed }
      outcome = outcomes.get_or_insert(trial.action_of(trial.history.running[index]), drawn)
      trial.make(:report(u8(index), outcome))
      trial.make(:next_steps)
      count += 1
      expect count < 1000
    }
  }

  trial.drain()
}

// The two get the same calls, so their steps have the same numbers, and only the names can differ.
test "a tree refuses the steps of one with another ladder" (top: Top, seed: u64) {
  var rng = random.new(seed), ours = Trial(top, edit rng), theirs = Trial(top, edit rng)
  for call in busy_calls(edit rng, top) {
    ours.make(call)
    theirs.make(call)
    for step in theirs.history.running.filter(step => not ours.history.running.has(step)) {
      before = ours.tree
      expect ours.tree.report(step, :completed) fails :not_running
      expect ours.tree == before
    }
  }
}
