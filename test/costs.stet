// Checks what the README says that a call costs. `stet eval --cost` counts work and memory, so
// a busy machine gets the same numbers as an idle one.

import exec { any_argument }
import random
import resetword {
  Machine, Move, State, find_reset, find_reset_to, find_reset_to_within, find_reset_within,
}
import /samples/machines { random_rows, slider, wheel, with_bin }

data Cost { work: Int, bytes: Int }

// Runs a call of one of this file's functions.
fn cost_of(call: Str) -> Cost {
  report = exec.output("stet eval test/costs.stet --cost {any_argument(call)}")
  if not report.contains("=> ok") { panic("the call didn't return: {report}") }
  Cost {
    work: number_before(" units of work", report),
    bytes: number_before(" bytes of heap", report),
  }
}

fn number_before(label: Str, report: Str) -> Int {
  (before, _) = report.cut_text(label)
  before.words().last()?.to_int() else panic("no number before \"{label}\" in {report}")
}

fn reset_quickly(rows: [List<State>], starts: [State]) {
  if find_reset(Machine(rows), starts, effort: 0) is not :shortest(_) | :best_found(_) {
    panic("no plan")
  }
}

// The first half of the states are menus, which the one input closes. The rest are a slider, which
// could be at any second place.
pub fn menus_and_slider(size: Size) {
  menus = size / 2
  rows = List.filled_by(size, n => List.filled(1, if n < menus { 0 } else { min(n + 1, size - 1) }))
  reset_quickly(rows, List.filled_by(menus / 2, n => menus + 2 * n))
}

// A slider, beside a mode that one input collapses and the other turns. The seed chooses how far
// apart the starts are, whether the slider can lead to that mode, and how the states are numbered.
pub fn slider_and_mode(size: Size, seed: u64) {
  var rng = random.new(seed)
  half = size / 2
  gap = 1 + rng.below(4)
  is_linked = rng.below(2) == 0
  var names = List.filled_by(size, n => n)
  match rng.below(3) {
    0 => names.reverse()
    1 => rng.shuffle(edit names)
    else => {}
  }

  var rows = List.filled(size, List<State>())
  for n in 0..half {
    rows[names[n]] = [names[0], names[(n + 1) % half]]
    rows[names[half + n]] = [
      names[min(half + n + 1, size - 1)],
      names[if is_linked { n } else { half + n }],
    ]
  }

  reset_quickly(rows, List.filled_by(half / gap, n => names[half + gap * n]))
}

// A wheel whose first places can be nudged on to place `stop`. With a stop of 1 it's the usual
// wheel, in which hardly any two pairs are equally far apart. With the last place, they all are.
pub fn nudged_wheel(size: Size, stop: State) {
  reset_quickly(List.filled_by(size, n => [(n + 1) % size, max(n, stop)]), [0, 1])
}

pub fn random_machine(size: Size, seed: u64) {
  var rng = random.new(seed)
  reset_quickly(random_rows(size, 2, edit rng), [0])
}

pub type Kind = slider | wheel | random

// Asks for a plan from every state but the scrap bin, which adds one state and one input.
pub fn ask(kind: Kind, has_bin: Bool, has_home: Bool, effort: Size) {
  size = if kind is :wheel { 100 } else { 500 }
  var rng = random.new(1)
  var rows = match kind {
    :slider => slider(size)
    :wheel => wheel(size)
    :random => random_rows(size, 2, edit rng)
  }

  // Some states of a random machine can't be reached, but the end of a long walk can.
  var home = size / 2
  for _ in 0..100 { home = rows[home][rng.below(2)] }
  if has_bin { rows = with_bin(rows) }

  starts = List.filled_by(size, n => n)
  if not has_home {
    _ = find_reset(Machine(rows), starts, effort)
  } else if find_reset_to(Machine(rows), starts, [home], effort) is not :shortest(_)
      | :best_found(_) {
    panic("no plan")
  }
}

// A slider's plan takes much of the memory, so a copy of it would show.
pub fn ask_slider(has_home: Bool, room: Int?) {
  size = 500
  effort = 1_000_000
  machine = Machine(slider(size))
  starts = machine.states()
  match (has_home, room) {
    (false, none) => _ = find_reset(machine, starts, effort)
    (true, none) => _ = find_reset_to(machine, starts, [size / 2], effort)
    (false, some(most)) => _ = find_reset_within(machine, starts, most, effort)
    (true, some(most)) => _ = find_reset_to_within(machine, starts, [size / 2], most, effort)
  }
}

// A wheel, with a clear that's forbidden in one state. The quick answer gets stuck, and the
// search finds a short plan but doesn't finish. The safe inputs would take a very long one.
pub fn ask_wheel_with_clear(size: Size, has_home: Bool) {
  effort = 100 * size * size
  rows = wheel(size).map(row => row + [0])
  machine = Machine(rows, [Move { state: 20, input: 2 }])
  starts = machine.states()
  is_short = if has_home {
    find_reset_to(machine, starts, [1], effort) is :best_found(plan) and plan.inputs.size < 50
  } else {
    find_reset(machine, starts, effort) is :best_found(plan) and plan.inputs.size < 50
  }

  if not is_short { panic("no short plan") }
}

// The README allows 6 bytes for each square of the states. This count is of bytes that are
// reserved, and a growing list can reserve twice what it uses.
fn expect_small_table(call: Str, size: Size) {
  bytes = cost_of(call).bytes
  if bytes > 2 * 6 * size * size { panic("{call} takes {bytes} bytes") }
}

// Twice the states have four times the pairs, and cubic work would be eight times as much.
fn expect_quadratic(small: Str, twice_as_large: Str) {
  before = cost_of(small).work
  after = cost_of(twice_as_large).work
  if after > 5 * before {
    panic("{small} takes {before} units, but {twice_as_large} takes {after}")
  }
}

// The question without a home never has a bin, which would make its plan far shorter.
fn expect_affordable_home(kind: Kind, effort: Size) {
  before = cost_of("ask(:{kind.name}, has_bin: false, has_home: false, effort: {effort})")
  for has_bin in [false, true] {
    call = "ask(:{kind.name}, has_bin: {has_bin}, has_home: true, effort: {effort})"
    after = cost_of(call)
    if after.work > 3 * before.work or after.bytes > 3 * before.bytes {
      panic("{call} costs {after}, but only {before} without a home")
    }
  }
}

// A room adds at most 1%, whether the plan fits or not.
fn expect_free_room(has_home: Bool) {
  before = cost_of("ask_slider(has_home: {has_home}, room: none)")
  for room in [0, 1_000_000] {
    call = "ask_slider(has_home: {has_home}, room: {room})"
    after = cost_of(call)
    if 100 * after.work > 101 * before.work or 100 * after.bytes > 101 * before.bytes {
      panic("{call} costs {after}, but only {before} without a room")
    }
  }
}

fn main() {
  for has_home in [false, true] { expect_free_room(has_home) }
  for kind in Kind.all {
    for effort in [0, 1_000_000] { expect_affordable_home(kind, effort) }
  }

  for stop in [1, 2, 3, 5, 20, 250, 499] { expect_small_table("nudged_wheel(500, {stop})", 500) }
  for seed in 0..3 { expect_small_table("random_machine(500, {seed})", 500) }

  // The safe inputs' plan is dropped as soon as it's too long, or its inputs alone would show here.
  for has_home in [false, true] {
    expect_small_table("ask_wheel_with_clear(500, has_home: {has_home})", 500)
  }

  expect_quadratic("menus_and_slider(400)", "menus_and_slider(800)")
  for seed in 0..12 {
    expect_quadratic("slider_and_mode(400, {seed})", "slider_and_mode(800, {seed})")
  }
}
