// How the computer chooses its words.
import json { Json }
import ./game { Game }
import ./outlook { Outlook }
import ./search
import ./valley { Plot }
import ./words { Vocabulary }

// `foresight` is how many turns of the forecast a rival bothers to read.
pub table Rival | title: Str | vocabulary: Vocabulary | longest_word: Int | foresight: Size {
  pip           | "Pip"      | :everyday              | 4                 | 1
  maud          | "Maud"     | :everyday              | 4                 | 2
  silas         | "Silas"    | :everyday              | 6                 | 3
  granny        | "Granny"   | :full                  | 8                 | 5
}

pub Rival is Json

// How much a coin counts on each turn of the forecast. One that's far off counts for less, since
// its field may be taken before the shadow gets there.
const weights = [5, 5, 4, 2, 1]

// The fields of the word that this rival values most. It has none if the rival has to pass.
pub fn Rival.choose(self, outlook: Outlook) -> List<Plot> {
  claim result.is_empty() or outlook.refusal(result) is none

  heeded = Outlook { ..outlook, forecast: outlook.forecast.first_items(@foresight) }
  known = search.legal_words(outlook, @vocabulary).filter(fields => fields.size <= @longest_word)
  best_word(heeded, known)
}

// A word to suggest to the player. It's an everyday one if possible, and empty if there's none.
pub fn hint(outlook: Outlook) -> List<Plot> {
  claim result.is_empty() or outlook.refusal(result) is none

  everyday = search.legal_words(outlook, :everyday)
  best_word(
    outlook,
    if everyday.is_empty() { search.legal_words(outlook, :full) } else { everyday },
  )
}

// Of two words that are worth as much, the better one gets nearer to the kingdom, or else is
// longer.
fn best_word(outlook: Outlook, choices: [List<Plot>]) -> List<Plot> {
  claim if choices.is_empty() { result.is_empty() } else { choices.has(result) }
  claim every other in choices { value(outlook, other) <= value(outlook, result) }

  choices.max_by(fields => (value(outlook, fields), -gap(outlook, fields), fields.size)) else []
}

// How near a word gets to where the forecast ends.
fn gap(outlook: Outlook, fields: [Plot]) -> Int {
  kingdom = outlook.forecast.last() else return 0
  fields.map(field => valley.distance(field, kingdom)).min() else 0
}

// How far a word would move the gap between the purses. A coin that's taken from the other family
// moves it twice.
fn value(outlook: Outlook, fields: [Plot]) -> Int {
  var total = 0
  for ahead, kingdom in outlook.forecast {
    for field in fields {
      if not valley.is_shaded(field, kingdom) { continue }
      owner = outlook.land.owners[field]
      if owner != outlook.mover { total += weights[ahead] }
      if owner == outlook.mover.other() { total += weights[ahead] }
    }
  }

  total
}

// Two games that look the same to the player get the same word from the rival, however their routes
// go on past the forecast, and whatever letters are to come.
pub proof fn rival_cannot_peek(rival: Rival, a: Game, b: Game) {
  require a.land == b.land and a.turns == b.turns
  require a.outlook().forecast == b.outlook().forecast
  claim rival.choose(a.outlook()) == rival.choose(b.outlook())
}
