// A lemma for the code that lists a stowage's vehicles.
part of stowage

// Any ordering of a place's occupants has each vehicle that's there once, and no others.
pub proof fn occupants_are_listed_once(stowage: Stowage, place: Size, vehicles: [Size]) {
  require place < stowage.occupants.size, is_permutation(vehicles, stowage.occupants[place])
  claim every vehicle in vehicles {
    vehicle < stowage.place_of.size and stowage.place_of[vehicle] == place
  }

  claim every vehicle, its_place in stowage.place_of {
    vehicles.count(listed => listed == vehicle) == Int(its_place == place)
  }
}
