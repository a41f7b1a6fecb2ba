pub fn overridden(step: Step) -> List<Discrepancy> { step.overrides.map(each => each.discrepancy) }
