#!/bin/sh
# Releases a program that forbids panics, with the package added as README.md shows. Such a program
# has to prove the package's guards for itself, so the package's own proofs don't show that it can.
set -eu

package=$PWD
caller=$(mktemp -d)
trap 'rm -rf "$caller"' EXIT
cd "$caller"
stet new . tool empty
stet add "$package" plow/deadlines

cat > src/main.stet <<'END'
must not panic

import plow/deadlines { Promise, Scheduler, Task }

fn main() {
  var scheduler = Scheduler.new([Task.new(Promise { hits: 1, window: 1 }, period: 10, cost: 6)])
  _ = scheduler.run_until(20)
}
END

stet release
out/main
