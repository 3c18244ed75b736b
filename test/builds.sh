#!/bin/sh
# Adds the package to an empty project, and checks which programs build there. A faulty sheet type
# is refused during its user's build, which no test inside the package can see.
set -eu
. test/support/empty_project.sh

fail() {
  echo "$1"
  cat main.stet log
  exit 1
}

build() { stet build main.stet --dev -o program >log 2>&1; }

# Expects main.stet to build, and to print exactly $1.
prints() {
  build || fail "This should have built:"
  ./program >log
  [ "$(cat log)" = "$1" ] || fail "This should have printed $1:"
}

# Expects main.stet not to build, with $1 in the error.
is_refused() {
  if build; then fail "This shouldn't have built:"; fi
  grep -qF -- "$1" log || fail "This should have been refused with \"$1\":"
}

# Writes a program that prints the limits of the sheet type $1, which standard input declares.
show_limits() {
  cat >main.stet
  grep -q '^import' main.stet || {
    printf 'import field/traptally\n%s\n' "$(cat main.stet)" >main.stet
  }

  cat >>main.stet <<END
fn main() {
  for field in traptally.Survey.of<$1>().fields {
    Console.print("{field.name} {field.minimum} to {field.maximum}")
  }
}
END
}

# Expects a program that uses the sheet type Pitfall, as $1 declares it, to be refused with $2.
refuses() {
  echo "$1" | show_limits Pitfall
  is_refused "$2"
}

# Prints the code in the language $2 that's under README.md's heading $1, and above the next one.
readme_code() {
  awk -v heading="$1" -v language="$2" '
    /^```/ { is_wanted = is_under && $0 == "```" language; next }
    /^#+ / { sub(/^#+ /, ""); is_under = $0 == heading }
    is_wanted' "$package/README.md"
}

# Expects the program under README.md's heading $1 to print the text that's shown there.
runs_as_shown() {
  readme_code "$1" stet >main.stet
  [ -s main.stet ] || fail "README.md has no example under \"$1\"."
  prints "$(readme_code "$1" text)"
}

runs_as_shown "Comparing a season's sites"
runs_as_shown "Headings that are numbers"

readme_code "Declaring a sheet" stet | show_limits Malaise
prints "syrphus 0 to 199
bombus 0 to 40"

readme_code "Declaring a sheet" stet | show_limits SmallMalaise
prints "syrphus 0 to 7
bombus 0 to 40"

no_maximum="Pitfall.carabus doesn't declare the most that its box can hold."
refuses 'data Pitfall { carabus: Int }' "$no_maximum"
refuses 'data Pitfall { carabus: Size }' "$no_maximum"
refuses 'data Pitfall { carabus: SafeInt }' "$no_maximum"
refuses 'data Pitfall { nebria: u8, carabus: u64 } where carabus >= 1' "$no_maximum"

refuses 'data Pitfall { carabus: u8, nebria: u8 } where carabus + nebria <= 99' \
  'No limit can be read from `carabus + nebria <= 99` on Pitfall.'
refuses 'data Pitfall { carabus: u8, nebria: u8 } where carabus <= 5 and nebria <= 9' \
  'No limit can be read from `carabus <= 5 and nebria <= 9` on Pitfall.'
refuses 'data Wide { carabus: u8 }
type Pitfall = Wide where it.carabus * 2 <= 14' \
  'No limit can be read from `it.carabus * 2 <= 14` on Pitfall.'
refuses 'data Pitfall { carabus: u64 } where carabus <= 18_000_000_000_000_000_000' \
  "The limit 18000000000000000000 doesn't fit in an Int."
refuses 'data Pitfall { carabus: u8 } where carabus >= 9, carabus <= 3' \
  'No count fits Pitfall.carabus'
refuses 'type Pitfall = (u8, u8)' "A sheet's fields need names"
refuses 'data Pitfall { collector: Text = "", carabus: u8 }' "A sheet's fields are counts."

# A condition has to be readable even if it's only about a skipped field.
show_limits Malaise <<'END'
import field/traptally { Sheet }
data Malaise { collector: Text = "ann", syrphus: u8 } where collector != ""
Malaise is Sheet { may read, build; skip collector }
END
is_refused 'No limit can be read from `collector != ""` on Malaise.'

# The rules are proved of a survey's own methods, so there mustn't be another way to change one.
for change in 'survey.held_back.clear()' 'survey.samples.clear()' 'survey.fields.clear()'; do
  cat >main.stet <<END
import field/traptally { Survey }
data Pitfall { carabus: u8 }
fn main() {
  var survey = Survey.of<Pitfall>()
  $change
}
END
  is_refused readonly
done
