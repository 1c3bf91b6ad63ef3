// What a sheet says, in its caller's terms: by name, and with no positions or equations. The claims
// on Sheet's methods are written in these words. Nothing here is compiled.

part of rounded

// A true value for each name.
pub spec data Truth { names: List<Text>, numbers: List<Number> }

pub spec fn Truth.of(self, name: Text) -> Number {
  @numbers.get(@names.find(name) else -1) else number.whole(0)
}

// The sum of the named figures.
pub spec fn Truth.total(self, names: [Text]) -> Number {
  last = names.last() else return number.whole(0)
  plus(@total(names[..names.size - 1]), @of(last))
}

pub spec fn Relation.holds(self, truth: Truth) -> Bool {
  opaque

  match self {
    :sum(total, parts, minus) =>
      same(truth.of(total), plus(truth.total(parts), negative_of(truth.total(minus))))
    :ratio(quotient, part, whole, per) => truth.of(whole).top != 0
      and same(times(truth.of(quotient), truth.of(whole)), times(truth.of(part), number.whole(per)))
  }
}

// Whether the figure could be `x`, by its own range and mark.
pub spec fn Figure.allows(self, x: Number) -> Bool {
  @range.holds(x) and if @is_count { number.is_count(x) }
}

// Whether the true values fit all of these figures and relations.
pub spec fn Truth.fits(self, figures: [Figure], relations: [Relation]) -> Bool {
  (every figure in figures { figure.allows(@of(figure.name)) })
    and every relation in relations { relation.holds(self) }
}

// The figures that have been added, in order, each with its limits and its mark.
pub spec fn Sheet.figures(self) -> List<Figure> {
  claim result.size == @labels.size
  claim every at, figure in result { figure == @figure_at(at) }

  range_list(0, @labels.size).map(at => @figure_at(at))
}

pub spec fn Sheet.has_figure(self, name: Text) -> Bool {
  @figures().any(figure => figure.name == name)
}

// Whether this is the sheet `before`, with one more figure.
pub spec fn Sheet.adds_figure(self, before: Sheet, name: Text, printed: Text?) -> Bool {
  claim every truth: Truth {
    if result {
      @allows(truth) == (before.allows(truth) and @states(name, truth.of(name)))
    }
  }

  @figures().last() is some(figure)
    and figure.name == name
    and figure.printed == printed
    and @figures() == before.figures() + [figure]
    and @relations == before.relations
}

// Whether this is the sheet `before`, with one more relation.
pub spec fn Sheet.adds_relation(self, before: Sheet, relation: Relation) -> Bool {
  claim every truth: Truth {
    if result {
      @allows(truth) == (before.allows(truth) and relation.holds(truth))
    }
  }

  @figures() == before.figures() and @relations == before.relations + [relation]
}

// Whether this is the sheet `before`, but for the range of one figure.
pub spec fn Sheet.changes_only_range(self, before: Sheet, name: Text) -> Bool {
  claim every truth: Truth {
    if result and before.allows(truth) { @allows(truth) == @states(name, truth.of(name)) }
  }

  @relations == before.relations
    and @figures().size == before.figures().size
    and every at, figure in before.figures() {
      @figures()[at]
        == if figure.name == name {
          Figure { ..figure, range: @figures()[at].range }
        } else {
          figure
        }
    }
}

// Whether this is the sheet `before`, with one figure marked as a count.
pub spec fn Sheet.marks_count(self, before: Sheet, name: Text) -> Bool {
  claim every truth: Truth {
    if result and before.has_figure(name) {
      @allows(truth) == (before.allows(truth) and number.is_count(truth.of(name)))
    }
  }

  @relations == before.relations
    and @figures().size == before.figures().size
    and every at, figure in before.figures() {
      @figures()[at] == Figure { ..figure, is_count: figure.is_count or figure.name == name }
    }
}

// Whether the figure with this name could be `x`, before any narrowing.
pub spec fn Sheet.states(self, name: Text, x: Number) -> Bool {
  @figures().all(figure => figure.name != name or figure.allows(x))
}

// Whether these true values would make all of the sheet honest.
pub spec fn Sheet.allows(self, truth: Truth) -> Bool { truth.fits(@figures(), @relations) }

// Whether the figure is on the sheet. Only a sum's total may be shown as a count without a mark.
pub spec fn Sheet.shows(self, figure: Figure) -> Bool {
  @figures().has(figure)
    or (figure.is_count
      and @figures().has(Figure { ..figure, is_count: false })
      and any relation in @relations { relation is :sum(total, _, _) and total == figure.name })
}

// Whether all that it names is on the sheet, and no true values fit that.
pub spec fn Contradiction.refutes(self, sheet: Sheet) -> Bool {
  (every figure in @figures { sheet.shows(figure) })
    and (every relation in @relations { sheet.relations.has(relation) })
    and every truth: Truth { not truth.fits(@figures, @relations) }
}

// Whether the true values fit the sheet's marks and relations, whatever was printed.
pub spec fn Sheet.describes(self, truth: Truth) -> Bool {
  (every figure in @figures() {
    if figure.is_count { number.is_count(truth.of(figure.name)) }
  }) and every relation in @relations { relation.holds(truth) }
}

// Whether it names a figure whose printed value or limits are wrong, if the sheet's marks and
// relations are right.
pub spec fn Contradiction.names_typo(self, sheet: Sheet) -> Bool {
  every truth: Truth {
    if sheet.describes(truth) {
      any figure in @figures { not figure.range.holds(truth.of(figure.name)) }
    }
  }
}

// The exact value of a limit, if it's given and can be read.
pub spec fn Sheet.number_in(self, text: Str?) -> Number? {
  limit = written.read(try text, @limits.digits) catch _ { return none }
  limit.number()
}

pub spec fn Sheet.can_read(self, text: Str?) -> Bool {
  text is none or @number_in(text) is not none
}
