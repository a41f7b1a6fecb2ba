# Which evidence prevails, strongest first.
reading customary: natural > artificial > adjoiner > bearing > distance
reading taped: distance > natural > artificial > adjoiner > bearing
reading paper: bearing > distance > natural > artificial > adjoiner

# Where the field crew found things.
landmark "white oak" natural at north 0 east 0
landmark "iron pin" artificial at north 310 east 280
landmark stone artificial at north -100 east 620

parcel Miller
  begin at stone
  thence N 5 W 220 feet
  thence N 10 E 260 feet
  thence east 300 feet
  thence south 475.21 feet
  thence west 325.97 feet to beginning

parcel Harlan
  begin at "white oak"
  thence northeast 400 feet to "iron pin"
  thence east 346.84 feet to line of Miller
  thence along Miller backward 386.20 feet to corner 1 of Miller
  thence west 396.39 feet
  thence curve right tangent, radius 300 feet, arc 252.32 feet, to beginning
  containing 4.3 acres
  except Graveyard

parcel Graveyard
  commence at corner 2 of Harlan
  thence south 2 chains
  begin
  thence east 5 rods
  thence south 4 rods
  thence west 5 rods
  thence north 4 rods to beginning
