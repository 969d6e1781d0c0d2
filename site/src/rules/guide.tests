import ./dive { can_catch }
import ./samples { frame_rates, noon }

test "every species can be met by day and by night, with the lamp that the guide suggests" {
  set_time_limit(2m)
  species = each(Species.all)
  expect can_catch(species, best_lamp(species), each(0, noon), each(frame_rates))
}
