// Why a visit's share is never negative.
part of load

pub proof fn more_never_needs_less(county: County, less: Usage, more: Usage) {
  require every material: Material { less.amount(material) <= more.amount(material) }
  claim every figure: Figure {
    rounded(county, less.amount(figure.material), figure)
      <= rounded(county, more.amount(figure.material), figure)
  }
}
