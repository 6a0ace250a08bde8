stet 55 sha384:26ddffcae810c9e652173bd82c143449b901fbec22662ef3d37be99e9c436ea6b13803723d2f2c6d0cbd96cded67af8a

// All that this program may access. If its code needs more, stet check says what to add.
limits src/main.stet
  may run nothing

  // Only the water and the storm know where the holes are, or how many. She has to touch a surface
  // to learn how wet it is.
  only src/storm may use src/house.House.secret_leaks
  only src/storm may use src/house.House.has_hole
  only src/water may use src/house.House.lets_in
  only src/job may use src/water.Water.dampness
  only src/storm may use src/water.Water.drained
  only src/storm may use src/water.Water.longest_soak
  only src/app may use src/storm.assess
