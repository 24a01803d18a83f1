#!/bin/bash
# Plants each way of peeking at an open case's family in a copy of the project, and expects the
# limits in package.stet to refuse it.
set -eu

copy=$(mktemp -d)
trap 'rm -rf "$copy"' EXIT
mkdir "$copy/site"
cp -R package.stet saved "$copy"
cp -R site/src site/public site/index.html site/*.css "$copy/site"
cd "$copy"
status=0

# Takes a file in site/src, a sed script that plants the peek, and the name that has to be refused.
expect_refused() {
  sed -i.original "$2" "site/src/$1"
  if stet check >report 2>&1 || ! grep -q "error: .*$3.*package\.stet" report; then
    echo "A peek with $3 in $1 wasn't refused:"
    cat report
    status=1
  fi
  mv "site/src/$1.original" "site/src/$1"
}

answer='family.generate(address.case_number).members[robot].builder'

# Generating the family again, in a view or in a helper that views use.
expect_refused views/builders.stet "1a import ../address
  /aria-pressed/i\\    style.order={if $answer == elder { 0 } else { 1 }}" generate
expect_refused views/tag.stet \
  's/class="tag"/& data-peek={[1].map(family.generate)[0].members[robot].builder}/' generate
expect_refused session.stet "s/@places\[a\] < @places\[b\]/$answer == a and a != b/" generate
expect_refused rules/placement.stet 's/+ 0.5/+ F64(family.generate(1).members[robot].builder else 0)/' generate

# Drawing the generator's random numbers.
expect_refused art/robot.stet '1i import random
  $a pub fn peek() -> Int { var rng = random.new(1); rng.below(3) }' random

# Trying moves on a copy of the game or of the save.
expect_refused views/tag.stet \
  's/class="tag"/& data-peek={session.game.after([:give_up]).history()?.members[robot].builder}/' after
expect_refused views/bench.stet \
  '$a pub fn peek(spot: Spot) -> List<Flaw>? { var tried = copy session.game; tried.play(:inspect(spot)); tried.findings.behind(spot) }' play
expect_refused views/desk.stet '1a import ../rules/save { Save }
  $a pub fn peek(tried: Save) -> Bool { tried.stars(1, session.game).is_empty() }' stars

# Going through the module that stores the save.
expect_refused saving.stet '$a pub fn peek(open: Game) -> Bool { @current.stars(1, open).is_empty() }' stars
expect_refused views/save_notice.stet '$a pub fn peek() { saving.make(:move(2, :give_up)) }' make

exit $status
