reading customary: natural > artificial > adjoiner > bearing > distance
reading paper: bearing > distance > natural > artificial > adjoiner

landmark oak natural at north 0 east 0
landmark pin artificial at north 110 east 0

parcel Lot
  begin at oak
  thence north 100 feet to pin
  thence east 100 feet
  thence south 110 feet
  thence west 100 feet to beginning
