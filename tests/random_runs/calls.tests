// The calls that a random run can make, and how they're drawn.
import lifecycle { Outcome }
import random { Rng }
import ./model { Id, id_count }

pub const stage_count = 6

pub type Top = Int where 1 <= it <= stage_count
pub type Height = Int where 0 <= it <= stage_count
pub type Group = tabs | dialogs

// A call that reports a step picks it by a number.
pub type Call =
  | declare_group(Group, Top, Bool)
  | attach(Id, Id?, Group?)
  | set_desired(Id, Height)
  | set_cap(Id, Height)
  | remove_cap(Id)
  | move(Id, Id?)
  | detach(Id)
  | next_steps
  | retry(Id)
  | report(u8, Outcome)
  | report_again(u8)

pub fn declaration(edit rng: Rng, group: Group, top: Top) -> Call {
  :declare_group(group, Top(1 + rng.below(top)), rng.below(3) > 0)
}

pub fn declarations_of_every_group(edit rng: Rng, top: Top) -> List<Call> {
  Group.all.map(group => declaration(edit rng, group, top))
}

// Draws another call for some of the gaps before, between and after these.
pub fn interleave(
  edit rng: Rng,
  calls: [Call],
  one_in: Int,
  draw: fn(edit Rng) -> Call,
) -> List<Call> {
  var mixed = List<Call>()
  for gap in 0..=calls.size {
    if rng.below(one_in) == 0 { mixed.push(draw(edit rng)) }
    if calls.get(gap) is some(call) { mixed.push(call) }
  }

  mixed
}

// Favors progress and the top stage, since evenly drawn calls seldom get a deep tree off the
// ground.
pub fn busy_calls(edit rng: Rng, top: Top) -> List<Call> {
  List.filled_by(100, _ => busy_call(edit rng, top))
}

fn busy_call(edit rng: Rng, top: Top) -> Call {
  id = any_id(edit rng)
  parent = Id.of(rng.below(id_count + 1))  // The extra number stands for no parent.
  height = if rng.below(4) == 0 { any_height(edit rng, top) } else { top }
  pick = any_pick(edit rng)
  match rng.below(100) {
    0..=3 => :attach(id, parent, none)
    4..=8 => :attach(id, parent, :tabs)
    9 => :attach(id, parent, :dialogs)
    10..=24 => :set_desired(id, height)
    25..=26 => :report_again(pick)
    27..=29 => :set_cap(id, height)
    30..=32 => :remove_cap(id)
    33..=36 => :retry(id)
    37..=40 => :report(pick, :failed)
    41..=48 => :move(id, parent)
    49 => :detach(id)
    50..=70 => :next_steps
    else => :report(pick, :completed)
  }
}

// Moves and exclusive groups seldom meet in busy calls. Here the first components are windows, and
// four more are tabs that keep moving between them and asking for the top. With three windows, two
// tabs that are both at the top can be waiting for the same place. With three stages, a tab can
// leave the top and still have to wait.
pub fn moving_tabs(edit rng: Rng, top: Top, windows: Int) -> List<Call> {
  tabs = 4
  count = windows + tabs
  var calls = List<Call>()
  for id in 0..count {
    calls.push(
      if id < windows { :attach(id, none, none) } else { :attach(id, id % windows, :tabs) }
    )
    calls.push(:set_desired(id, top))
  }

  for _ in 0..300 {
    tab = Id(windows + rng.below(tabs))
    calls.push(match rng.below(20) {
      0..=2 => :set_desired(tab, top)
      3 => :set_desired(Id(rng.below(count)), any_height(edit rng, top))
      4 => :set_desired(Id(rng.below(windows)), top)
      5..=8 => :move(tab, Id(rng.below(windows)))
      9 => :report(any_pick(edit rng), :failed)
      10 => :retry(Id(rng.below(count)))
      11..=14 => :next_steps
      else => :report(any_pick(edit rng), :completed)
    })
  }

  calls
}

// A switch only waits for a page that's low on the ladder, so here pages are often sent back down,
// or detached and attached again. Their two windows are sometimes lowered under them.
pub fn waiting_pages(edit rng: Rng, top: Top) -> List<Call> {
  windows = 2
  var calls: List<Call> = [:declare_group(:tabs, Top(2 + rng.below(top - 1)), true)]
  for window in 0..windows {
    calls.push(:attach(window, none, none))
    calls.push(:set_desired(window, top))
  }

  for _ in 0..400 {
    page = Id(windows + rng.below(id_count - windows))
    window = Id(rng.below(windows))
    calls.push(match rng.below(40) {
      0..=3 => :attach(page, window, :tabs)
      4 => :detach(page)
      5..=7 => :set_desired(page, top)
      8..=10 => :set_desired(page, any_height(edit rng, top))
      11 => :set_cap(any_id(edit rng), any_height(edit rng, top))
      12..=15 => :remove_cap(any_id(edit rng))
      16..=17 => :move(page, window)
      18 => :report(any_pick(edit rng), :failed)
      19..=20 => :retry(any_id(edit rng))
      21..=29 => :next_steps
      else => :report(any_pick(edit rng), :completed)
    })
  }

  calls
}

fn any_id(edit rng: Rng) -> Id { Id(rng.below(id_count)) }

fn any_height(edit rng: Rng, top: Top) -> Height { Height(rng.below(top + 1)) }

fn any_pick(edit rng: Rng) -> u8 { u8(rng.below(256)) }
