#!/bin/sh
# A list of the wrong length panics in that call, and gives both lengths.
set -e
mkdir -p tmp
cat > tmp/wrong_length.stet <<'END'
import thiele

fn main() {
  [wrong_call, length] = Env.args().filter_map(arg => arg.to_int()) else panic("two numbers")
  var calls = 0
  _ = thiele.recover_all(3, (_, x) => {
    calls += 1
    Log.line("call {calls}")
    List.filled(if calls == wrong_call { length } else { 3 }, x)
  })
}
END
stet build tmp/wrong_length.stet --dev -o tmp/wrong_length

expect_panic() {
  if tmp/wrong_length "$1" "$2" 2> tmp/wrong_length.log; then exit 1; fi
  cat tmp/wrong_length.log
  test "$(grep -c '^call ' tmp/wrong_length.log)" = "$1"
  grep -qx "returned = $2" tmp/wrong_length.log
  grep -qx "count = 3" tmp/wrong_length.log
  grep -q "Panic .* the search is for" tmp/wrong_length.log
}

expect_panic 1 2
expect_panic 5 4
