// What a sheet says, in its caller's terms: by name, and with no positions or equations. The claims
// on Sheet's methods are written in these words. Nothing here is compiled.

part of rounded

// A true value for each name.
pub spec data Truth { names: List<Text>, numbers: List<Number> }

pub spec fn Truth.of(self, name: Text) -> Number {
  @numbers.get(@names.find(name) else -1) else number.whole(0)
}

// The sum of the named figures.
pub spec fn Truth.total(self, names: [Text]) -> Number {
  last = names.last() else return number.whole(0)
  plus(@total(names[..names.size - 1]), @of(last))
}

pub spec fn Relation.holds(self, truth: Truth) -> Bool {
  opaque

  match self {
    :sum(total, parts, minus) =>
      same(truth.of(total), plus(truth.total(parts), negative_of(truth.total(minus))))
    :ratio(quotient, part, whole, per) => truth.of(whole).top != 0
      and same(times(truth.of(quotient), truth.of(whole)), times(truth.of(part), number.whole(per)))
  }
}

// Whether the true values fit all of these figures and relations.
pub spec fn Truth.fits(self, figures: [Figure], relations: [Relation]) -> Bool {
  (every figure in figures { figure.range.holds(@of(figure.name)) })
    and every relation in relations { relation.holds(self) }
}

// The figures that have been added, in order, each with its limits.
pub spec fn Sheet.figures(self) -> List<Figure> {
  claim result.size == @labels.size
  claim every at, figure in result { figure == @figure_at(at) }

  range_list(0, @labels.size).map(at => @figure_at(at))
}

// Whether these true values would make all of the sheet honest.
pub spec fn Sheet.allows(self, truth: Truth) -> Bool { truth.fits(@figures(), @relations) }

// Whether all that it names is on the sheet, and no true values fit that.
pub spec fn Contradiction.refutes(self, sheet: Sheet) -> Bool {
  (every figure in @figures { sheet.figures().has(figure) })
    and (every relation in @relations { sheet.relations.has(relation) })
    and every truth: Truth { not truth.fits(@figures, @relations) }
}
