// Takes a row for each gauge, with x where it's usable. Returns the choices, with a dot for a gap.
fn choices(a: Str, b: Str, c: Str) -> Text {
  var selector = Selector {}, chosen = ""
  for at in 0..a.size {
    usable = [a[at] == 'x', b[at] == 'x', c[at] == 'x']
    chosen.add(if selector.choose(usable, 3) is some(gauge) { ["a", "b", "c"][gauge] } else { "." })
  }

  chosen
}

test "the best gauge comes back once it's steady" {
  expect choices("xx.xxxx", "xxxxxxx", "xxxxxxx") == "aabbbaa"
}

test "a best gauge that comes and goes is left alone" {
  expect choices("x.x.xx.xx.", "xxxxxxxxxx", "..........") == "abbbbbbbbb"
}

// NOTES.md asks the owner about this.
test "a best gauge that fails just after it's steady is used for a single step" {
  expect choices(".xxx.xxx.", "xxxxxxxxx", ".........") == "bbbabbbab"
}

test "when the gauge in use fails, the steadiest takes over" {
  expect choices("xxxx..", "..x.xx", "xxxxxx") == "aaaacc"
}

test "an unsteady gauge is better than a gap" { expect choices("x...", ".x..", "...x") == "ab.c" }

test "a gap doesn't change the gauge in use" {
  expect choices("...xxx", "xx.xxx", "......") == "bb.bba"
}

test "after_gap is the same as stepping through a gap" (
  selector: Selector,
  settle: SettleReadings,
) {
  var stepped = copy selector
  expect stepped.choose([false; gauge_count], settle) is none
  expect stepped == selector.after_gap()
}
