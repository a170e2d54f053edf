// Calls `f` with each number below `count`, in order. The compiler doesn't unroll a loop that has a
// guard, and in the shortest ones the loop's own instructions are a fifth of the work.
pub inline fn unrolled(count: Size, f: fn(Size)) {
  for four in 0..count / 4 {
    f(4 * four)
    f(4 * four + 1)
    f(4 * four + 2)
    f(4 * four + 3)
  }

  for i in count - count % 4..count { f(i) }
}
