// How the computer chooses its words.
import json { Json }
import ./game { Game }
import ./land { Family, Land }
import ./outlook { Outlook, forecast_turns }
import ./search { is_playable }
import ./valley { Plot }
import ./words { Vocabulary }

// `foresight` is how many turns of the forecast a rival bothers to read.
pub table Rival | title: Str | vocabulary: Vocabulary | longest_word: Int | foresight: Size {
  pip           | "Pip"      | :everyday              | 4                 | 1
  maud          | "Maud"     | :everyday              | 4                 | 2
  silas         | "Silas"    | :everyday              | 6                 | 3
  granny        | "Granny"   | :full                  | 8                 | 5
}

pub Rival is Json

// This is what the New game dialog and the README tell the player. A rival who looks two turns
// ahead reads three of the forecast, since that starts with this one.
pub proof fn rivals_are_as_described(rival: Rival) {
  claim (rival.vocabulary == :full) == (rival == :granny)
  claim match rival {
    :pip => rival.longest_word == 4 and rival.foresight == 1
    :maud => rival.longest_word == 4 and rival.foresight == 1 + 1
    :silas => rival.longest_word == 6 and rival.foresight == 1 + 2
    :granny => rival.longest_word == words.longest and rival.foresight == forecast_turns
  }
}

// How much a coin counts on each turn of the forecast. One that's far off counts for less, since
// its field may be taken before the shadow gets there.
const weights = [5, 5, 4, 2, 1]

// Every turn counts for something, and none for more than the one before.
claim weights.size == forecast_turns and every weight in weights { weight > 0 }
claim every ahead in 1..weights.size { weights[ahead] <= weights[ahead - 1] }

// Whether the mover may claim this word, and it's one that the computer is willing to spell.
spec fn is_decent(outlook: Outlook, vocabulary: Vocabulary, fields: [Plot]) -> Bool {
  is_playable(outlook, vocabulary, fields) and not words.is_offensive(outlook.land.spell(fields))
}

fn decent_words(outlook: Outlook, vocabulary: Vocabulary) -> List<List<Plot>> {
  claim every fields: List<Plot> { result.has(fields) == is_decent(outlook, vocabulary, fields) }

  search.legal_words(outlook, vocabulary)
    .filter(fields => not words.is_offensive(outlook.land.spell(fields)))
}

// Whether this is a decent word that this rival would think of.
spec fn Rival.can_play(self, outlook: Outlook, fields: [Plot]) -> Bool {
  is_decent(outlook, @vocabulary, fields) and fields.size <= @longest_word
}

// What a word is worth over the first turns of the forecast.
spec fn worth_over(turns: Size, outlook: Outlook, fields: [Plot]) -> Int {
  worth_along(outlook.land, outlook.mover, fields, outlook.forecast.first_items(turns))
}

spec fn worth_along(land: Land, mover: Family, fields: [Plot], route: [Plot]) -> Int {
  range_list(0, route.size)
    .sum(ahead => (weights.get(ahead) else 0) * lead_gained(land, mover, fields, route[ahead]))
}

// How much a word would add to the mover's lead on one turn. That's the coins that it would win,
// plus those that it would cost the other family.
spec fn lead_gained(land: Land, mover: Family, fields: [Plot], kingdom: Plot) -> Int {
  fields.count(field => valley.is_shaded(field, kingdom) and land.owners[field] != mover)
    + fields.count(
      field => valley.is_shaded(field, kingdom) and land.owners[field] == mover.other()
    )
}

// The fields of the word that's worth most to this rival. It has none if the rival has to pass.
pub fn Rival.choose(self, outlook: Outlook) -> List<Plot> {
  claim result.is_empty() or outlook.refusal(result) is none
  claim result.is_empty() or not words.is_offensive(outlook.land.spell(result))

  // It keeps to its own words, passes only if it has none, and takes the best of them.
  claim result.is_empty() or @can_play(outlook, result)
  claim every other: List<Plot> {
    if @can_play(outlook, other) {
      not result.is_empty()
        and worth_over(@foresight, outlook, other) <= worth_over(@foresight, outlook, result)
    }
  }

  heeded = Outlook { ..outlook, forecast: outlook.forecast.first_items(@foresight) }
  known = decent_words(outlook, @vocabulary).filter(fields => fields.size <= @longest_word)
  best_word(heeded, known)
}

// A word to suggest to the player. It's an everyday one if possible, and empty if there's none.
pub fn hint(outlook: Outlook) -> List<Plot> {
  claim result.is_empty() or outlook.refusal(result) is none
  claim result.is_empty() or not words.is_offensive(outlook.land.spell(result))

  // The player is never told to pass while there's a decent word to claim.
  claim every other: List<Plot> {
    if is_decent(outlook, :full, other) { not result.is_empty() }
  }

  // It's the best everyday word, or if there's none, the best of them all.
  claim every other: List<Plot> {
    if is_decent(outlook, :everyday, other) {
      is_decent(outlook, :everyday, result)
        and worth_over(5, outlook, other) <= worth_over(5, outlook, result)
    }
  }

  claim is_decent(outlook, :everyday, result) or every other: List<Plot> {
    if is_decent(outlook, :full, other) {
      worth_over(5, outlook, other) <= worth_over(5, outlook, result)
    }
  }

  everyday = decent_words(outlook, :everyday)
  best_word(outlook, if everyday.is_empty() { decent_words(outlook, :full) } else { everyday })
}

// Of two words that are worth as much, the better one gets nearer to the kingdom, or else is
// longer.
fn best_word(outlook: Outlook, choices: [List<Plot>]) -> List<Plot> {
  claim if choices.is_empty() { result.is_empty() } else { choices.has(result) }
  claim every other in choices {
    worth_over(5, outlook, other) <= worth_over(5, outlook, result)
  }

  choices.max_by(fields => (worth(outlook, fields), -gap(outlook, fields), fields.size)) else []
}

// How near a word gets to where the forecast ends.
fn gap(outlook: Outlook, fields: [Plot]) -> Int {
  kingdom = outlook.forecast.last() else return 0
  fields.map(field => valley.distance(field, kingdom)).min() else 0
}

// What a word would add to the mover's lead, with each turn's coins weighted. A coin that's taken
// from the other family adds to the lead twice.
fn worth(outlook: Outlook, fields: [Plot]) -> Int {
  claim result == worth_over(5, outlook, fields)

  var total = 0
  for ahead, kingdom in outlook.forecast {
    invariant total == worth_over(min(ahead, 5), outlook, fields)

    spec earlier = total
    spec weight = weights.get(ahead) else 0
    for at, field in fields {
      invariant total
        == earlier + weight * lead_gained(outlook.land, outlook.mover, fields[..at], kingdom)

      if not valley.is_shaded(field, kingdom) { continue }
      owner = outlook.land.owners[field]
      if owner != outlook.mover { total += weights[ahead] }
      if owner == outlook.mover.other() { total += weights[ahead] }
    }
  }

  total
}

// Two games that look the same to the player get the same word from the rival, however their routes
// go on past the forecast, and whatever letters are to come.
pub proof fn rival_cannot_peek(rival: Rival, a: Game, b: Game) {
  require a.land == b.land and a.turns == b.turns
  require a.outlook().forecast == b.outlook().forecast
  claim rival.choose(a.outlook()) == rival.choose(b.outlook())
}
