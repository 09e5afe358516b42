import ./game { Outcome }
import ./tracing

// The rival can reach just two words: OAK to the north, and FIG to the south. ELM is too far west.
fn orchard(forecast: [Plot]) -> Outlook {
  var letters = List.filled(valley.plot_count, Char('q'))
  for i, field in [24, 16, 9, 41, 48, 54, 28, 29, 30] { letters[field] = Char("oakfigelm"[i]) }
  Outlook { land: Land(letters), mover: :rival, forecast, played: [] }
}

// One word runs west from the rival's land, far from the shadow.
fn lone_word(word: Str) -> Outlook {
  var letters = List.filled(valley.plot_count, Char('q'))
  for i, letter in word.bytes { letters[42 - i] = Char(letter) }
  Outlook { land: Land(letters), mover: :rival, forecast: [9], played: [] }
}

test "the search finds the words that connect, and no others" {
  expect search.legal_words(orchard([30]), :full) == [[24, 16, 9], [41, 48, 54]]
  expect hint(Outlook { ..orchard([30]), mover: :player }) == [28, 29, 30]
}

test "a rival heads for wherever the forecast says that the shadow is going" {
  expect Rival.granny.choose(orchard([29, 21, 22, 15, 8])) == [24, 16, 9]
  expect Rival.granny.choose(orchard([29, 38, 39, 47, 53])) == [41, 48, 54]
}

test "a rival that can't reach the shadow moves toward it" {
  expect Rival.pip.choose(orchard([12])) == [24, 16, 9]
  expect Rival.pip.choose(orchard([44])) == [41, 48, 54]
  expect Rival.granny.choose(orchard([12, 19, 28, 36, 44])) == [41, 48, 54]
  expect Rival.maud.choose(orchard([12, 19, 28, 36, 44])) == [24, 16, 9]
}

test "Pip sees only where the shadow is now" {
  outlook = orchard([8, 47, 47, 47, 47])
  expect Rival.pip.choose(outlook) == [24, 16, 9]
  expect Rival.maud.choose(outlook) == [41, 48, 54]
}

fn words_played_by(rival: Rival) -> Text {
  samples = ["oak", "farm", "plant", "garden", "harvest", "harvests", "ague"]
  samples.filter(word => rival.choose(lone_word(word)).size == word.size).join(" ")
}

test words_played_by {
  :pip    => "oak farm"
  :maud   => "oak farm"
  :silas  => "oak farm plant garden"
  :granny => "oak farm plant garden harvest harvests ague"
}

// The turns of the forecast on which sending the kingdom south, and not north, changes a rival's
// word.
fn turns_heeded_by(rival: Rival) -> List<Int> {
  [0, 1, 2, 3, 4].filter(ahead => {
    var north = orchard([28; 5]), south = orchard([28; 5])
    north.forecast[ahead] = 15
    south.forecast[ahead] = 47
    rival.choose(north) != rival.choose(south)
  })
}

test turns_heeded_by {
  :pip    => [0]
  :maud   => [0, 1]
  :silas  => [0, 1, 2]
  :granny => [0, 1, 2, 3, 4]
}

test "a rival would rather take the player's field than an empty one, or one of its own" {
  // The shadow will reach one field of each word, so the first would win the tie.
  var outlook = orchard([30, 31, 32])
  expect Rival.granny.choose(outlook) == [24, 16, 9]
  if each(true, false) {
    outlook.land.grant([41], :player)
  } else {
    outlook.land.grant([24], :rival)
  }

  expect Rival.granny.choose(outlook) == [41, 48, 54]
}

test "of two words that are worth as much and get as near, a rival takes the longer" {
  outlook = lone_word("oaks")
  expect outlook.land.spell(Rival.granny.choose(outlook)) == "oaks"
}

test "a coin that's due now counts for more than three that are four turns off" {
  expect Rival.granny.choose(orchard([53, 28, 28, 28, 16])) == [41, 48, 54]
}

fn lead(land: Land, family: Family, kingdom: Plot) -> Int {
  land.tax_due(family, kingdom) - land.tax_due(family.other(), kingdom)
}

test "a word's worth is how far it would really move the forecast taxes, weighted by turn" {
  set_time_limit(120s)
  var game = Game(16)
  for _ in 0..each(6, 13, 22) { game.play(Rival.silas.choose(game.outlook())) }
  outlook = game.outlook()
  for fields in search.legal_words(outlook, :full) {
    var claimed = copy outlook.land, expected = 0
    claimed.grant(fields, outlook.mover)
    for ahead, kingdom in outlook.forecast {
      gain = lead(claimed, outlook.mover, kingdom) - lead(outlook.land, outlook.mover, kingdom)
      expected += weights[ahead] * gain
    }

    expect worth(outlook, fields) == expected
  }
}

test "a hint is an everyday word if there is one, and otherwise a rare one" {
  for (planted, hinted) in [("oaken", "oak"), ("ague", "ague"), ("qqq", "")] {
    outlook = lone_word(planted)
    expect outlook.land.spell(hint(outlook)) == hinted
  }
}

test "a rival passes when it has no word left" {
  expect Rival.granny.choose(Outlook { ..orchard([30]), played: ["oak", "fig"] }).is_empty()
}

fn duel(valley_number: Int, first: Rival, second: Rival) -> Game {
  var game = Game(valley_number)
  while not game.is_over() {
    chooser = if game.mover() == :player { first } else { second }
    game.play(chooser.choose(game.outlook()))
  }

  game
}

test "each rival usually beats the one before, though it moves second" {
  set_time_limit(120s)
  rank = each(1..4)
  var wins = 0
  for number in 1..=10 {
    if duel(number, Rival.all[rank - 1], Rival.all[rank]).outcome() == Outcome.won(:rival) {
      wins += 1
    }
  }

  expect wins >= 7
}

test "the player has an everyday word to open with" {
  set_time_limit(120s)
  expect not search.legal_words(Game(each(1..=200)).outlook(), :everyday).is_empty()
}

const everyday_words: Str = embed "words/everyday.txt"

test "the search finds just the words that could be typed and claimed" {
  set_time_limit(120s)
  var game = Game(each(1..=3))
  for _ in 0..7 { game.play(Rival.maud.choose(game.outlook())) }
  outlook = game.outlook()
  found = Set.of(search.legal_words(outlook, :everyday).map(fields => outlook.land.spell(fields)))
  for word in everyday_words.words() {
    typed = tracing.after_typing(outlook, [], word)
    expect found.has(word) == (typed.size == word.size and outlook.refusal(typed) is none)
  }
}

const offensive_words: Str = embed "words/offensive.txt"

// This is a copy of offensive.txt on purpose. A test that only read that file would lose a word
// along with it.
const ruled_out = """
  anal anally anus anuses ass asses ballsed ballses ballsing bastard bastards bastardy bimbo bimbos
  bitch bitched bitches bitchier bitchily bitching bitchy boner boners bonk bonked bonking boob
  boobies boobs bugger buggered buggers buggery chink chinks clitoral clitoris cock cocks coitus
  crap crapped crapper crappers crappier crapping crappy cretin cretins cripple cripples cumming
  cybersex dong dongs effing erection erotic erotica fannies fanny fatso fatsos fatties fellatio
  floozies floozy frig frigged frigging frigs gimp gimped gimping gimps gimpy goddamn golliwog
  gypsies gypsy harlot harlots hooker hookers hooters hornier horniest horny hussies hussy imbecile
  incest knockers limey limeys lynch lynched lyncher lynchers lynches lynching mammies mammy midget
  midgets molest molested molester molests mongol mongols moron morons niggard niggards nookie nooky
  nympho nymphos orgasm orgasmic orgasms orgies orgy oriental paleface papist papists pecker peckers
  pederast penile penis penises perv pervs phallus pimp pimped pimping pimps pom pommies pommy poms
  ponce ponced ponces poncing poncy poof poofs pouf poufs prick pricks pubes pubic pussies pussy
  pygmies pygmy queer queers rectal rectum redneck rednecks rimming schizo schizos scrota scrotal
  scrotum semen sexpot sexpots sexting shag shagged shagging shags sheeny sissies sissy slag slags
  slapper slattern sodomize sodomy sperm spunk spunks strumpet testes testicle testis tit tits
  tosser tossers trollop trollops turd turds vagina vaginae vaginal vaginas vulva vulvae welsh
  welshed welsher welshers welshes welshing willy wog wogs wop wops
  """

test "offensive.txt has every word that's been ruled out, and any new one is copied here" {
  (listed, expected) = (offensive_words.words().list(), ruled_out.words().list())
  expect expected.filter(word => not listed.has(word)) == []
  expect listed.filter(word => not expected.has(word)) == []
}

test "neither a rival nor a hint spells an offensive word, though it may still be claimed" {
  set_time_limit(120s)
  for word in ruled_out.words() {
    outlook = lone_word(word)
    expect outlook.land.spell(hint(outlook)) != word
    expect Rival.all.all(rival => outlook.land.spell(rival.choose(outlook)) != word)
    fields = tracing.after_typing(outlook, [], word)
    expect outlook.land.spell(fields) == word and outlook.refusal(fields) is none
  }
}

test "Granny doesn't answer a pass with a slur" {
  var game = Game(each(4669, 15213))
  game.play([])
  expect game.land.spell(Rival.granny.choose(game.outlook())) is not "wog" | "wops"
}

test "Granny answers a pass with a word that's fit for a child" {
  var game = Game(each(1336, 914))
  game.play([])
  game.play(Rival.granny.choose(game.outlook()))
  expect game.turns[1].word is not "" | "erotic" | "testes"
}

test "an offensive word gives way to a lesser one, but is still legal for a saved game" {
  outlook = lone_word("welsher")
  expect outlook.refusal([42, 41, 40, 39, 38, 37, 36]) is none
  expect outlook.land.spell(Rival.granny.choose(outlook)) == "slew"
}
