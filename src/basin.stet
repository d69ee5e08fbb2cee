// What one basin earns at one moment.
//
// An analyzer is a sensor of residual. A basin has a usual analyzer, and may have a backup. The
// sensor that's "in use" is the backup while that stands in, and otherwise the one in `sensors`.
import ./contact { Tank }
import ./credit_table { CreditTable }
import ./measured { Measured }
import ./quantities { Credit, Ct, Number, PerQuantity, Quantity }
import ./series { Fault, Reading, Series, Status }

part proofs/basin

// Basins can share a sensor, such as the plant's flow meter.
pub data Basin {
  name: Text,
  tank: Tank,
  sensors: PerQuantity<Frozen<Series>>,
  backup_residual: Frozen<Series>? = none,
}

// Why a basin can't earn anything.
pub type Cause = sensors(PerQuantity<Fault?>) | no_flow | overfull | outside_table

pub type Outcome = rated(ct: Ct, credit: Credit) | gap(Cause)

pub fn Outcome.credit(self) -> Credit {
  // The claims about a day all count credit by this, so they'd miss a slip in it.
  claim if self is :rated(_, credit) { result == credit } else { result == 0 }

  match self {
    :rated(_, credit) => credit
    :gap(_) => 0
  }
}

// The reading is rounded here, since basins with different limits can share a sensor. An impossible
// value, such as a historian's -9999, counts as a fault.
fn Basin.rounded_from(self, sensor: Series, quantity: Quantity, now: Moment) -> Status<Number> {
  match sensor.status(now) {
    :good(reading) => :good(
      measured.round(reading, quantity, @tank.depth, @tank.least_flow) else return :bad(:invalid)
    )
    :bad(fault) => :bad(fault)
  }
}

// The backup's reading, if it's in use: it has to be good while the usual analyzer is missing or
// stale. Any other fault may mean that the residual is low, as `<0.05` does.
fn Basin.backup_reading(self, now: Moment) -> Number? {
  backup = try @backup_residual
  if @sensors.residual.status(now) is not :bad(:missing | :stale) { return none }
  if @rounded_from(backup, :residual, now) is :good(residual) { residual } else { none }
}

pub fn Basin.uses_backup(self, now: Moment) -> Bool {
  claim result == (is_missing_or_stale(@sensors.residual, now) and @has_good_backup(now))

  @backup_reading(now) is not none
}

// The usual analyzer and its backup count as one, whose fault is the usual one's.
fn Basin.rounded_in_use(self, quantity: Quantity, now: Moment) -> Status<Number> {
  claim match @unrounded_in_use(quantity, now) {
    :good(reading) => match measured.round(reading, quantity, @tank.depth, @tank.least_flow) {
      some(value) => result == :good(value)
      none => result == :bad(:invalid)
    }
    :bad(fault) => result == :bad(fault)
  }

  if quantity is :residual and @backup_reading(now) is some(residual) { return :good(residual) }
  @rounded_from(@sensors.get(quantity), quantity, now)
}

pub fn Basin.all_rounded_in_use(self, now: Moment) -> PerQuantity<Status<Number>> {
  claim every quantity: Quantity { result.get(quantity) == @rounded_in_use(quantity, now) }

  PerQuantity {
    flow: @rounded_in_use(:flow, now),
    level: @rounded_in_use(:level, now),
    temperature: @rounded_in_use(:temperature, now),
    ph: @rounded_in_use(:ph, now),
    residual: @rounded_in_use(:residual, now),
  }
}

// Whether the flow meter shows that nothing flows. One that's at fault shows nothing either way.
pub fn Basin.is_idle(self, now: Moment) -> Bool {
  // It goes by the flow as it was logged, however that's rounded.
  claim result
    == (@sensors.flow.status(now) is :good(flow)
      and (flow == 0 or (flow > 0 and measured.excess(flow, @tank.least_flow) < 0)))

  @rounded_in_use(:flow, now) is :good(flow) and not @tank.has_flow(flow)
}

pub fn Basin.outcome(self, credits: CreditTable, now: Moment) -> Outcome {
  claim never panics

  // A basin earns nothing while any of its sensors is missing or stale, and that sensor is named.
  // Only a good backup can make up for one, and only for the residual.
  claim every quantity: Quantity {
    if not @sensors.get(quantity).is_fresh(now)
        and not (quantity is :residual and @has_good_backup(now)) {
      result.credit() == 0 and result is :gap(:sensors(faults)) and faults.get(quantity) is not none
    }
  }

  // Nor while neither analyzer has a fresh, valid reading, and the gap has the usual one's cause.
  claim if not has_residual(@sensors.residual, now) and not @has_good_backup(now) {
    result.credit() == 0
      and result is :gap(:sensors(faults))
      and faults.residual == residual_fault(@sensors.residual, now)
  }

  // Nor while the usual analyzer is invalid, conflicting or ambiguous, whatever the backup shows.
  claim if residual_fault(@sensors.residual, now) is some(fault)
      and fault is :invalid | :conflicting | :ambiguous {
    result.credit() == 0 and result is :gap(:sensors(faults)) and faults.residual == fault
  }

  // Nor while its flow, as it was logged, is below its least flow by however little.
  claim if @sensors.flow.status(now) is :good(flow)
      and measured.excess(flow, @tank.least_flow) < 0 {
    result.credit() == 0 and result is :gap(:no_flow | :sensors(_))
  }

  // The gap names just the sensors that are at fault, each with its own fault.
  claim every quantity: Quantity {
    match @rounded_in_use(quantity, now) {
      :bad(fault) => result is :gap(:sensors(faults)) and faults.get(quantity) == fault
      :good(_) => if result is :gap(:sensors(faults)) { faults.get(quantity) is none }
    }
  }

  // With five good readings, it earns what the table gives for their CT, or the gap says why not.
  claim if @rounded_in_use(:flow, now) is :good(flow)
      and @rounded_in_use(:level, now) is :good(level)
      and @rounded_in_use(:temperature, now) is :good(temperature)
      and @rounded_in_use(:ph, now) is :good(ph)
      and @rounded_in_use(:residual, now) is :good(residual) {
    is_flowing = flow > 0 and flow >= @tank.least_flow
    match result {
      :rated(ct, credit) => is_flowing
        and level <= @tank.depth
        and ct == @tank.ct(level, flow, residual)
        and credits.credit(temperature, ph, ct) == credit
      :gap(:no_flow) => not is_flowing
      :gap(:overfull) => is_flowing and level > @tank.depth
      :gap(:outside_table) =>
        is_flowing and level <= @tank.depth and not credits.covers(temperature, ph)
      :gap(:sensors(_)) => false
    }
  }

  statuses = @all_rounded_in_use(now)
  PerQuantity {
    flow: :good(flow),
    level: :good(level),
    temperature: :good(temperature),
    ph: :good(ph),
    residual: :good(residual),
  } = statuses else return :gap(:sensors(statuses.map(status => status.fault())))

  if @flow_or_level_gap(flow, level) is some(cause) { return :gap(cause) }
  ct = @tank.ct(level, flow, residual)
  credit = credits.credit(temperature, ph, ct) else return :gap(:outside_table)
  :rated(ct, credit)
}

// There's a contact time whenever the flow and the level allow one, even during a gap.
pub fn Basin.contact_minutes(self, now: Moment) -> Number? {
  claim @is_shown_time(result, now)

  :good(flow) = @rounded_in_use(:flow, now) else return none
  :good(level) = @rounded_in_use(:level, now) else return none
  if @flow_or_level_gap(flow, level) is not none { return none }
  @tank.contact_minutes(level, flow)
}

// Returns the reason, if this flow and level give no contact time.
fn Basin.flow_or_level_gap(self, flow: Number, level: Number) -> Cause? {
  if not @tank.has_flow(flow) { return :no_flow }
  if level > @tank.depth { return :overfull }
  none
}

// Returns the next moment at which the outcome may change, or `limit` if that comes first.
pub fn Basin.next_change(self, now: Moment, limit: Moment) -> Moment {
  proved require now < limit
  claim now < result <= limit
  claim every later: Moment {
    if now <= later < result { @all_rounded_in_use(later) == @all_rounded_in_use(now) }
  }

  var change = @sensors.flow.next_change(now, limit)
  change = @sensors.level.next_change(now, change)
  change = @sensors.temperature.next_change(now, change)
  change = @sensors.ph.next_change(now, change)
  if @backup_residual is some(backup) { change = backup.next_change(now, change) }
  @sensors.residual.next_change(now, change)
}

// The rest of this file defines the terms that the claims use. It repeats some of the code above on
// purpose, so that a slip in one doesn't change the other.

// Whether an analyzer has a fresh, valid reading.
spec fn has_residual(sensor: Series, now: Moment) -> Bool {
  sensor.status(now) is :good(reading) and 0 <= reading <= 100
}

// Why it has none. A fresh number that's out of range is invalid.
spec fn residual_fault(sensor: Series, now: Moment) -> Fault? {
  if has_residual(sensor, now) { none } else { some(sensor.status(now).fault() else :invalid) }
}

spec fn is_missing_or_stale(sensor: Series, now: Moment) -> Bool {
  sensor.status(now) is :bad(:missing | :stale)
}

spec fn Basin.has_good_backup(self, now: Moment) -> Bool {
  @backup_residual is some(backup) and has_residual(backup, now)
}

// What was logged by the sensor that's in use at this moment.
spec fn Basin.unrounded_in_use(self, quantity: Quantity, now: Moment) -> Status<Measured> {
  if quantity is :residual
      and is_missing_or_stale(@sensors.residual, now)
      and @backup_residual is some(backup)
      and has_residual(backup, now) {
    backup.status(now)
  } else {
    @sensors.get(quantity).status(now)
  }
}

// Whether `shown` is the contact time, or is none because the flow or the level doesn't allow one.
pub spec fn Basin.is_shown_time(self, shown: Number?, moment: Moment) -> Bool {
  statuses = @all_rounded_in_use(moment)
  if statuses.level is :good(level)
      and statuses.flow is :good(flow)
      and flow > 0
      and flow >= @tank.least_flow
      and level <= @tank.depth {
    shown is some(minutes) and @tank.is_contact_time(minutes, level, flow)
  } else {
    shown is none
  }
}
