// What follows from the claims in ../basin.stet, about backups, least flows and rounding.
part of basin

spec fn Basin.without_backup(self) -> Basin { Basin { ..self, backup_residual: none } }

// So a backup can't hide a low reading from the usual analyzer.
pub proof fn a_backup_changes_nothing_while_the_usual_analyzer_is_good(
  basin: Basin,
  credits: CreditTable,
  now: Moment,
) {
  require has_residual(basin.sensors.residual, now)

  claim not basin.uses_backup(now)
  claim basin.all_rounded_in_use(now) == basin.without_backup().all_rounded_in_use(now)
  claim basin.outcome(credits, now) == basin.without_backup().outcome(credits, now)
}

// Whatever the usual analyzer logs, other than a blank, may mean "low". So no backup can hide it
// before it has reached the age limit.
pub proof fn a_backup_hides_nothing_that_was_logged(
  basin: Basin,
  credits: CreditTable,
  now: Moment,
  latest: Reading,
) {
  require basin.sensors.residual.readings.has(latest)
  require basin.sensors.residual.is_latest(latest, now)
  require latest.status is not :bad(:missing | :stale)  // read_status gives these only for a blank
  require now - latest.at < basin.sensors.residual.stale_after

  claim basin.outcome(credits, now) == basin.without_backup().outcome(credits, now)
}

// While the usual analyzer is missing or stale, the basin is shown and rated just as if a good
// backup were that analyzer.
pub proof fn a_good_backup_stands_in(
  basin: Basin,
  swapped: Basin,
  credits: CreditTable,
  now: Moment,
) {
  require is_missing_or_stale(basin.sensors.residual, now)
  require basin.backup_residual is some(backup)
    and has_residual(backup, now)
    and identical(swapped, Basin {
      ..basin,
      sensors: PerQuantity { ..basin.sensors, residual: backup },
      backup_residual: none,
    })

  claim basin.all_rounded_in_use(now) == swapped.all_rounded_in_use(now)
  claim basin.outcome(credits, now) == swapped.outcome(credits, now)
}

// Naming a backup can't cost the plant credit, whatever it logs.
pub proof fn a_backup_never_lowers_the_credit(basin: Basin, credits: CreditTable, now: Moment) {
  claim basin.outcome(credits, now).credit()
    >= basin.without_backup().outcome(credits, now).credit()
}

// Whether `raised` is the same basin, with the same least flow or a higher one.
pub spec fn Basin.is_raised_to(self, raised: Basin) -> Bool {
  raised.tank.least_flow >= @tank.least_flow
    and raised.tank == Tank { ..@tank, least_flow: raised.tank.least_flow }
    and identical(raised.sensors, @sensors)
    and identical(raised.backup_residual, @backup_residual)
}

pub proof fn raised_earns_no_more(basin: Basin, raised: Basin, credits: CreditTable, now: Moment) {
  require basin.is_raised_to(raised)

  claim raised.outcome(credits, now).credit() <= basin.outcome(credits, now).credit()
}

// Whatever was rounded, the readings as they were logged support the CT that a basin is rated at.
pub proof fn ct_holds_as_logged(
  basin: Basin,
  credits: CreditTable,
  now: Moment,
  ct: Ct,
  level: Measured,
  flow: Measured,
  residual: Measured,
) {
  require basin.outcome(credits, now) is :rated(rated_ct, _) and rated_ct == ct
  require basin.sensors.level.status(now) == :good(level)
  require basin.sensors.flow.status(now) == :good(flow)
  require basin.unrounded_in_use(:residual, now) == :good(residual)

  claim flow > 0 and measured.excess(level, basin.tank.depth) <= 0
  claim basin.tank.achieves_as_logged(ct, level, flow, residual)

  if basin.rounded_in_use(:level, now) is :good(used_level)
      and basin.rounded_in_use(:flow, now) is :good(used_flow)
      and basin.rounded_in_use(:residual, now) is :good(used_residual) {
    contact.rounding_adds_no_ct(
      basin.tank, used_level, used_flow, used_residual, level, flow, residual,
    )
  }
}

// Nor is a temperature or a pH ever rounded into the table.
pub proof fn table_covers_what_was_logged(
  basin: Basin,
  credits: CreditTable,
  now: Moment,
  temperature: Measured,
  ph: Measured,
) {
  require basin.outcome(credits, now) is :rated(_, _)
  require basin.sensors.temperature.status(now) == :good(temperature)
  require basin.sensors.ph.status(now) == :good(ph)

  claim is_within_as_logged(credits.temperatures, temperature)
  claim is_within_as_logged(credits.phs, ph)
}

spec fn is_within_as_logged(listed: [Number], reading: Measured) -> Bool {
  (any value in listed { measured.excess(reading, value) >= 0 })
    and (any value in listed { measured.excess(reading, value) <= 0 })
}
