#!/bin/sh
# Goes through what a user does with the package: adding it, upgrading to it, proving it and
# claims that rest on it, and building and releasing a program. Every step has to go without a
# complaint. Each project starts with nothing proved, so this takes several minutes. Run it from the
# top of a full git clone.
set -eu

package=$PWD
work=$(mktemp -d)
trap 'rm -rf "$work"' EXIT

passes() {
  echo "  $*"
  if ! "$@" > "$work/printed" 2>&1 || grep -q -e 'error:' -e 'NOT PROVED' -e 'NOT READY' "$work/printed"
  then
    cat "$work/printed"
    exit 1
  fi
}

start_project() {
  echo "$1"
  export STET_CACHE="$work/$1-cache"
  cd "$work"
  passes stet new "$1" tool empty
  cd "$1"
}

# Builds the program, which has to print just the lines on standard input.
prints() {
  cat > "$work/expected"
  passes stet build
  passes tmp/main
  diff "$work/expected" "$work/printed"
}

write_first_example() {
  awk '/^```/ { if (inside) exit; inside = 1; next } inside' "$package/README.md" > src/main.stet
}

first_example_runs() {
  prints <<'END'
beacon sends at -12.00 dBm
beacon sends at -9.00 dBm
beacon sends at -6.00 dBm
beacon sends at -3.00 dBm
beacon is admitted
beacon sends at -3.00 dBm
END
}

start_project empty
passes stet add "$package" radio/loudenough
passes stet prove deps
cat > src/main.stet <<'END'
import radio/loudenough { Controller, Decibels, Settings }

fn main() {
  var control = Controller.new(Settings { margin: 3 })
  levels = List.filled_by(31, i => Decibels(i))
  control.join("printer", levels, 10, zones: ["office/hall"])
  control.join("door", levels, 10, zones: ["office/hall", "hall/lab"])
  control.join("scale", levels, 10, zones: ["hall/lab"])
  control.join("mower", levels, 10, zones: ["shed"])

  for reports in 0..20 {
    round = control.advance()
    for name, power in round.powers {
      level = power else panic("{name} is silent")
      if round.admitted.has(name) { Console.print("{name}: report {reports}, power {level}") }
      _ = control.report(name, round.number, level + 3)
    }
  }
}
END
prints <<'END'
printer: report 11, power 10.00
door: report 11, power 10.00
scale: report 11, power 10.00
mower: report 11, power 10.00
END

start_project claims
passes stet add "$package" radio/loudenough
cat > src/main.stet <<'END'
import radio/loudenough { Controller, Round, Settings }

fn next_round(edit control: Controller) -> Round {
  claim every name in result.admitted { control.status(name) == :established }
  claim every each in result.withdrawn {
    each.retry_round > result.number and control.status(each.name) == :withdrawn(each.retry_round)
  }

  control.advance()
}

fn main() {
  var control = Controller.new(Settings { margin: 3 })
  Console.print("{next_round(edit control).number}")
}
END
passes stet prove

start_project example
write_first_example
passes stet add "$package" radio/loudenough
first_example_runs
passes stet release

# This is the last version without zones.
mkdir "$work/older"
git -C "$package" archive cebb7f6 | tar -x -C "$work/older"
start_project upgraded
write_first_example
passes stet add "$work/older" radio/loudenough
passes stet add "$package" radio/loudenough
first_example_runs
echo "Every step passed."
