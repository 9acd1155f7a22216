// The harbors that can be played, and the charters' names. The first few harbors are chosen, and
// the rest are made from their numbers.
import random
import ../rules/seabed { Meters }
import ./layout { Recipe, Vessel }

pub const harbor_count = 300
pub type HarborNumber = Int where 1 <= it <= harbor_count

// The charters are numbered after the harbors.
pub const first_charter = harbor_count + 1
pub const last_charter = harbor_count + 100
pub type CharterNumber = Int where first_charter <= it <= last_charter

// A harbor's number or a charter's.
pub type GameNumber = Int where 1 <= it <= last_charter

pub type Kind = harbor(HarborNumber) | charter(CharterNumber)

pub fn kind_of(number: GameNumber) -> Kind {
  claim match result {
    :harbor(harbor) => harbor == number
    :charter(charter) => charter == number
  }

  if number < first_charter { :harbor(number) } else { :charter(number) }
}

pub data Entry { name: Text, blurb: Text, recipe: Recipe }

pub const chosen: List<Entry> = [
  entry("Pilchard Cove", "One ledge lies across the way in.", Recipe {
    seed: 1,
    fleet: [vessel("Marigold", 7)],
    ledges: 1,
    pinnacles: 2,
    islets: 1,
  }),
  entry("Gannet Sound", "Two ledges, and lone rocks between them.", Recipe {
    seed: 2,
    fleet: [vessel("Northern Star", 8)],
    ledges: 2,
    pinnacles: 6,
    islets: 1,
  }),
  entry("Saint Abb’s Pool", "The smaller ship berths on a bank.", Recipe {
    seed: 3,
    fleet: [vessel("Corinthia", 9), vessel("Wren", 5)],
    ledges: 1,
    pinnacles: 10,
    islets: 2,
  }),
  entry("The Three Sisters", "Three ledges, and little room to turn.", Recipe {
    seed: 4,
    fleet: [vessel("Iron Duchess", 10)],
    ledges: 3,
    pinnacles: 8,
    islets: 1,
  }),
  entry("Widow’s Teeth", "The water is thick with pinnacles.", Recipe {
    seed: 5,
    fleet: [vessel("Halcyon", 9), vessel("Tern", 6)],
    ledges: 2,
    pinnacles: 20,
    islets: 2,
  }),
  entry("Port Resolute", "A whole convoy is waiting on you.", Recipe {
    seed: 6,
    fleet: [vessel("Leviathan", 11), vessel("Meridian", 8), vessel("Pipit", 5)],
    ledges: 3,
    pinnacles: 12,
    islets: 1,
  }),
]

fn entry(name: Str, blurb: Str, recipe: Recipe) -> Entry { Entry { name, blurb, recipe } }
fn vessel(name: Str, draft: Meters) -> Vessel { Vessel { name, draft } }

const namesakes: List<Text> = [
  "Selkie", "Cormorant", "Lantern", "Kittiwake", "Herring", "Tinker", "Foghorn",
]

const waters: List<Text> = ["Haven", "Roads", "Bight", "Firth", "Reach"]

const ship_names: List<Text> = [
  "Aurora", "Bellwether", "Calliope", "Dauntless", "Evening Tide", "Fulmar",
]

pub fn find(number: HarborNumber) -> Entry {
  if chosen.get(number - 1) is some(found) { return found }

  var rng = random.new(number)
  deepest = rng.between(9, 11)
  var fleet = List<Vessel>()
  for at, name in rng.sample(ship_names, rng.between(1, 3)) {
    fleet.push(vessel(name, deepest - 3 * at))
  }

  entry(
    "{namesakes[number % namesakes.size]} {waters[number % waters.size]}",
    "Nobody has charted it.",
    Recipe {
      seed: number,
      fleet,
      ledges: rng.between(2, 3),
      pinnacles: rng.between(6, 16),
      islets: rng.between(1, 2),
    },
  )
}

const cargoes: List<Text> = [
  "Coal", "Salt", "Timber", "Barley", "Slate", "Copper", "Wool", "Granite", "Tea", "Iron",
]

const ports: List<Text> = [
  "Aberlady", "Brixham", "Cromarty", "Dunmore", "Eyemouth", "Fowey", "Girvan", "Hayle", "Kinsale",
  "Lerwick",
]

pub fn name(number: GameNumber) -> Text {
  match kind_of(number) {
    :harbor(harbor) => find(harbor).name
    :charter(charter) => charter_name(charter)
  }
}

// Each cargo goes to each port once.
fn charter_name(number: CharterNumber) -> Text {
  at = number - first_charter
  "{cargoes[at % 10]} for {ports[(at + at / 10) % 10]}"
}

expect Set.of(List.filled_by(100, at => name(first_charter + at))).size == 100
