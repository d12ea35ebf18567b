#!/bin/sh
# Runs the programs in README.md and demo/, since those are what people copy.
set -eu

# Prints the nth block of README.md that's in the given language, with this project's imports.
block() {
  awk -v fence="\`\`\`$1" -v n="$2" '
    $0 == "```" { inside = 0 }
    inside { print }
    $0 == fence && ++seen == n { inside = 1 }
  ' README.md | sed 's|camera/framesync/|../|; s|camera/framesync|framesync|'
}

# Runs the program that's on standard input.
run() {
  cat > tmp/example.stet
  stet run tmp/example.stet
}

# Makes a program panic if it passes a gap while an image is waiting, and runs it.
check_order() {
  sed '/driver.on_gap(/i\
    if chip.next_image() is not none { panic("a gap was passed before an image that had arrived") }
  ' | run > /dev/null
}

mkdir -p tmp
trap 'rm -f tmp/example.stet tmp/example.out' EXIT
programs=$(seq "$(grep -c '^```stet$' README.md)")

for n in $programs; do
  echo "program $n prints what README.md shows"
  block stet "$n" | run > tmp/example.out
  block text "$n" | diff - tmp/example.out
done

for n in $programs; do
  echo "program $n passes its images before each gap"
  block stet "$n" | check_order
done

for demo in demo/*.stet; do
  echo "$demo passes its images before each gap"
  check_order < "$demo"
done

echo "the first program keeps its picture after a stall from gap 2 to gap 15"
block stet 1 | sed '/frame = chip.run_to_gap()/c\
    var frame = chip.run_to_gap()\
    while 2 <= frame < 15 { frame = chip.run_to_gap() }
' | run > tmp/example.out
cat tmp/example.out
grep -qx 'request 0 is frame 2' tmp/example.out

# Runs a program whose bus takes the given step before it acknowledges a write.
run_with_bus() {
  run <<END
import framesync { Driver }
import ../sensor { Bus, Settings, Write }

type SlowBus {}

SlowBus is Bus {
  fn write(self, _write: Write) -> Bus.write {
    $1
    :landed(0)
  }
}

fn main() {
  var driver = Driver.new()
  _ = driver.submit(Settings { exposure: 500, gain: 16, focus: 0 })
  with Bus = SlowBus {} { driver.on_gap(0) }
}
END
}

echo "a bus can poll, but it can't sleep"
run_with_bus 'start = Clock.monotonic(); while Clock.monotonic() - start < 50us {}'
run_with_bus '_ = Timer.sleep(50us)' 2>&1 | grep -q 'error: waits'
