part of conversion

spec fn is_level(curve: Curve, first: Int, last: Int) -> Bool {
  not curve.moves(:below, first, last) and not curve.moves(:above, first, last)
}

proof fn splits(curve: Curve, first: Int, middle: Int, last: Int) {
  require first <= middle <= last
  claim every side: Side {
    curve.moves(side, first, last)
      == (curve.moves(side, first, middle) or curve.moves(side, middle, last))
  }
}
