import ./dive { can_catch, frame_rates }

test "every species can be met by day and by night, with the lamp that the guide suggests" {
  set_time_limit(2m)
  species = each(Species.all)
  expect can_catch(species, best_lamp(species), each(0, 12 * 60), each(frame_rates))
}
