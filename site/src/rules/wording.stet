// Claims about the very words of the hints. None of this runs on the page.
import ./advice { Advice, asks_for }
import ./light { Lamp }
import ./species { Species }
import ./stamps { DayPart }

// If any but `following` is left out of these two lists, the claims below are false. With that
// one's 84 forms, or as one list, they would be too long for the prover to read.
const all_advice: List<Advice> = [
  :dive, :try_red, :red_is_seen, :tap_it, :needs_light, :needs_white, :needs_dark, :dawn, :dusk,
  :floor, :follow_one, :met_them_all, :explore,
]
  + Species.all.map(species => Advice.admire(species))
  + Species.all.map(species => Advice.tell_secret(species))

const all_waiting = Species.all.map(species => Advice.waiting(species))

fn says_to_use(words: Str, lamp: Lamp) -> Bool {
  match lamp {
    :white => words.contains("Try white") or words.contains("Try a lamp")
    :red => words.contains("Try the red one") or words.contains("Try a lamp")
    :off => words.contains("Turn your lamp off")
  }
}

// The last word of a name, such as "whale", is enough to give it away.
fn kind_of(species: Species) -> Text {
  (first, rest) = species.label.cut_last(' ')
  (rest else first).lower_ascii()
}

fn mentions(words: Str, species: Species) -> Bool {
  " {words.lower_ascii()}".contains(" {kind_of(species)}")
}

expect mentions("Whales were there first.", :whale) and mentions("Look, a sunsprat!", :sprat)
expect not mentions("It has long feelers.", :eel)

fn gives_away(advice: Advice, species: Species) -> Bool {
  if advice.named() is some(met) and kind_of(met) == kind_of(species) { return false }
  mentions(advice.words(), species)
}

fn is_plainly_worded(advice: Advice) -> Bool {
  Lamp.all.all(lamp => says_to_use(advice.words(), lamp) == asks_for(advice, lamp))
}

fn is_discreet(advice: Advice) -> Bool { not Species.all.any(it => gives_away(advice, it)) }

fn questions_about(species: Species) -> List<Advice> {
  DayPart.all.map(part => Advice.following(species, part))
}

// The build reads every hint's words to make these lists.
const plainly_worded = all_advice.filter(is_plainly_worded)
const plainly_awaited = all_waiting.filter(is_plainly_worded)
const plainly_followed = Species.all.filter(it => questions_about(it).all(is_plainly_worded))
const discreet = all_advice.filter(is_discreet)
const discreetly_awaited = all_waiting.filter(is_discreet)
const discreetly_followed = Species.all.filter(it => questions_about(it).all(is_discreet))

pub proof fn the_words_ask_for_just_those_lamps(advice: Advice) {
  claim match advice {
    :following(it, _) => plainly_followed.has(it)
    :waiting(_) => plainly_awaited.has(advice)
    else => plainly_worded.has(advice)
  }
}

pub proof fn the_words_name_no_other_animal(advice: Advice) {
  claim match advice {
    :following(it, _) => discreetly_followed.has(it)
    :waiting(_) => discreetly_awaited.has(advice)
    else => discreet.has(advice)
  }
}
