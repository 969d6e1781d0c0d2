// Claims about the very words of the hints. None of this runs on the page.
import ./advice { Advice, asks_for }
import ./light { Lamp }
import ./species { Species }

// Every hint is in one of these two lists, or the claims below are false.
const nameless_advice: List<Advice> = [
  :dive, :try_red, :red_is_seen, :tap_it, :needs_light, :needs_white, :needs_dark, :dawn, :dusk,
  :floor, :follow_one, :met_them_all, :explore,
]

fn advice_naming(species: Species) -> List<Advice> {
  [
    :admire(species), :tell_secret(species), :waiting(species), :following(species, :dawn),
    :following(species, :day), :following(species, :dusk), :following(species, :night),
  ]
}

fn says_to_use(words: Str, lamp: Lamp) -> Bool {
  match lamp {
    :white => words.contains("Try white") or words.contains("Try a lamp")
    :red => words.contains("Try the red one") or words.contains("Try a lamp")
    :off => words.contains("Turn your lamp off")
  }
}

// The last word of a name, such as "whale", is enough to give it away.
fn kind_of(species: Species) -> Text {
  (first, rest) = species.label.cut_last(' ')
  (rest else first).lower_ascii()
}

fn mentions(words: Str, species: Species) -> Bool {
  " {words.lower_ascii()}".contains(" {kind_of(species)}")
}

expect mentions("Whales were there first.", :whale) and mentions("Look, a sunsprat!", :sprat)
expect not mentions("It has long feelers.", :eel)

fn gives_away(advice: Advice, species: Species) -> Bool {
  if advice.named() is some(met) and kind_of(met) == kind_of(species) { return false }
  mentions(advice.words(), species)
}

fn is_plainly_worded(advice: Advice) -> Bool {
  Lamp.all.all(lamp => says_to_use(advice.words(), lamp) == asks_for(advice, lamp))
}

fn is_discreet(advice: Advice) -> Bool { not Species.all.any(it => gives_away(advice, it)) }

// The hints that pass a check. Those that name a species pass or fail together, since one list of
// them all would be too long for the prover to read.
data Passes { nameless: List<Advice>, named: List<Species> }

fn passes_of(check: fn(Advice) -> Bool) -> Passes {
  Passes {
    nameless: nameless_advice.filter(check),
    named: Species.all.filter(species => advice_naming(species).all(check)),
  }
}

spec fn has_passed(advice: Advice, passes: Passes) -> Bool {
  species = advice.named() else return passes.nameless.has(advice)
  passes.named.has(species) and advice_naming(species).has(advice)
}

// The build reads every hint's words to make these.
const plainly_worded = passes_of(is_plainly_worded)
const discreet = passes_of(is_discreet)

pub proof fn the_words_ask_for_just_those_lamps(advice: Advice) {
  claim has_passed(advice, plainly_worded)
}

pub proof fn the_words_name_no_other_animal(advice: Advice) { claim has_passed(advice, discreet) }
