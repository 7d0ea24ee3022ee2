#!/bin/sh
# Adds the package to an empty project, and sees which plans build there. A type in another package
# has to lend its private fields, which a test inside this one can't show.
set -e

. test/support/projects.sh
enter_project_with_flexgrid
mkdir src

# Builds a program that declares $1, and checks a list of its type Shelf.
build() {
  cat >src/main.stet <<END
import optics/flexgrid { Plan, check }

data Tone { mhz: Int }
Tone is Plan { mhz as :centre }

$1

fn main() { Console.print("{check(List<Shelf>()).size}") }
END
  stet build >log 2>&1
}

refused() {
  if build "$2" || ! grep -qF "$1" log; then
    echo "Expected \"$1\" for: $2"
    cat log
    exit 1
  fi
}

build 'type Shelf { tone: Tone }
Shelf is Plan { may read }' || { cat log; exit 1; }

build 'type Tags = distinct Map<Text, Tags>
data Shelf { tone: Tone, tags: Tags }' || { cat log; exit 1; }

refused 'Say `may read`' 'type Card { tone: Tone }
data Shelf { tone: Tone, card: Card }'

refused 'may read' 'type Card { tone: Tone }
Card is Plan
data Shelf { tone: Tone, card: Card }'

refused 'The plan has no centres' 'data Shelf { centre: Int }'

refused '`Shelf.thz` is marked as a centre' 'data Shelf { thz: F64 }
Shelf is Plan { thz as :centre }'

refused '`Shelf.gap` has a width or a guard' 'type Shelf = channel(Tone) | gap(Int)
Shelf is Plan { gap as :guard }'

refused "A Map's keys aren't checked" 'data Shelf { tone: Tone, owners: Map<Tone, Text> }'

# A check never goes into `log`, whose only marks are in a key.
refused "A Map's keys aren't checked" 'data Log { owners: Map<Tone, Text> }
type Entry = blank | log(Log)
data Shelf { tone: Tone, log: List<Entry> }'

refused '`Card.spare` is a second guard' 'data Card { guard: Int, spare: Int }
Card is Plan { guard as :guard, spare as :guard }
type Slot = empty | full(Box<Card>?)
data Shelf { slots: Map<Text, Deque<(Tone, Slot)>> }'

refused '`Shelf.lit` is marked as a link' 'data Shelf { tone: Tone, lit: Bool }
Shelf is Plan { lit as :link }'

refused '`Shelf.tone` is marked as a link' 'data Shelf { tone: Tone }
Shelf is Plan { tone as :link }'

refused '`Shelf.route` is marked as a link, but a Map' 'data Shelf { tone: Tone, route: Map<Text, Int> }
Shelf is Plan { route as :link }'

refused '`Shelf.degree` is marked as fibres' 'data Degree { tones: List<Tone> }
data Shelf { degree: Degree }
Shelf is Plan { degree as :fibres }'

refused '`Shelf.names` is marked as fibres' 'data Shelf { tone: Tone, names: List<Text> }
Shelf is Plan { names as :fibres }'

refused '`Shelf.tones` is marked as fibres, but an item' 'data Shelf { tones: List<Tone> }
Shelf is Plan { tones as :fibres }'

hop='data Hop { name: Text }
Hop is Plan { name as :link }'

refused '`Hop.name` would apply to no centre' "$hop
data Shelf { route: List<Hop> }"

refused '`Hop.name` would apply to no centre' "$hop
type Shelf = channel(Tone) | hop(Hop)"

refused '`Hop.name` would apply to no centre' "$hop
data Shelf { tones: Map<Hop, Tone> }"
