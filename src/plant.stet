// Reads the plant's description from its JSON file.
import json { Json }
import tzdata
import unicode
import zone
import ./contact { BafflingFactor, Length, Tank }
import ./input { BadInput }
import ./quantities { Flow, PerQuantity, Quantity, RequiredCredit }

type Name = Text
  where not it.is_empty() and it == unicode.trim(it), "can't be blank or have spaces around it"

type Seconds = Int where it >= 1

data PlantFile {
  time_zone: Text,
  required_credit: RequiredCredit?,
  stale_after_seconds: PerQuantity<Seconds>,
  basins: List<BasinEntry>,
}

// A required credit of null is refused, or else it would quietly turn off the check. This setting
// covers the whole record, which has no other optional field.
PlantFile is Json { null_is_none = false }

data BasinEntry {
  name: Name,
  length_m: Length?,
  width_m: Length?,
  diameter_m: Length?,
  depth_m: Length,
  baffling_factor: BafflingFactor,
  least_flow_m3h: Flow = 0,
  // A dimension may be null, so this record can't use `null_is_none`. A null backup is read as
  // some(none) instead, which `backup` refuses.
  backup_residual: Name??,
  sensors: PerQuantity<Name>,
}

pub data BasinPlan {
  name: Text,
  tank: Tank,
  sensor_names: PerQuantity<Text>,
  backup_residual: Text?,
}

pub data SensorPlan { quantity: Quantity, stale_after: Duration }

// `sensors` has every sensor that a basin names.
pub type Plant {
  pub readonly time_zone: zone.Zone,
  pub readonly required_credit: RequiredCredit?,
  pub readonly basins: List<BasinPlan>,
  pub readonly sensors: Map<Text, SensorPlan>,
}
  // Residual is measured at each basin's own outlet, so no analyzer earns twice.
  claim share_no_analyzer(@basins)

spec fn share_no_analyzer(basins: [BasinPlan]) -> Bool {
  every j in 0..basins.size {
    every i in 0..j {
      not basins[i].has_analyzer(basins[j].sensor_names.residual)
        and if basins[j].backup_residual is some(backup) { not basins[i].has_analyzer(backup) }
    }
  }
}

spec fn BasinPlan.has_analyzer(self, sensor: Text) -> Bool {
  @sensor_names.residual == sensor or @backup_residual == sensor
}

pub fn parse(text: Str) -> Plant {
  file = json.decode_strict<PlantFile>(text) catch e { fail BadInput { message: "{e}" } }
  time_zone = load_zone(file.time_zone)
  basins = plan_basins(file.basins)
  sensors = plan_sensors(basins, file.stale_after_seconds)
  Plant { time_zone, required_credit: file.required_credit, basins, sensors }
}

fn load_zone(name: Str) -> zone.Zone {
  tzdata.load(name)
    else fail BadInput { message: "\"{name}\" isn't a time zone, such as America/Chicago" }
}

fn plan_basins(entries: [BasinEntry]) -> List<BasinPlan> {
  claim if succeeds { share_no_analyzer(result) }

  if entries.is_empty() { fail BadInput { message: "the plant has no basins" } }

  var basins = List<BasinPlan>(), names = Set<Text>(), basin_by_analyzer = Map<Text, Text>()
  for entry in entries {
    // Every analyzer so far is in the map, so one that isn't there is new.
    invariant every basin in basins {
      basin_by_analyzer.has(basin.sensor_names.residual)
        and if basin.backup_residual is some(backup) { basin_by_analyzer.has(backup) }
    }

    reserve_name(edit names, entry.name)
    backup = entry.backup()
    reserve_analyzers(edit basin_by_analyzer, entry.name, entry.sensors.residual, backup)
    basins.push(entry.plan(backup))
  }

  basins
}

// A basin that's listed twice would earn its credit twice.
fn reserve_name(edit names: Set<Text>, name: Text) {
  if names.has(name) {
    fail BadInput { message: "basin \"{name}\" is listed twice" }
  }

  names.add(name)
}

// Both are checked before either is added, since a basin may name its usual analyzer as its backup.
fn reserve_analyzers(
  edit basin_by_analyzer: Map<Text, Text>,
  basin: Text,
  usual: Text,
  backup: Text?,
) {
  claim if succeeds {
    every analyzer: Text {
      if analyzer == usual or backup == analyzer {
        basin_by_analyzer.has(analyzer) and not (old basin_by_analyzer).has(analyzer)
      } else {
        basin_by_analyzer.has(analyzer) == (old basin_by_analyzer).has(analyzer)
      }
    }
  }

  var analyzers: List<Text> = [usual]
  if backup is some(analyzer) { analyzers.push(analyzer) }
  for analyzer in analyzers {
    if basin_by_analyzer.get(analyzer) is some(other) {
      fail BadInput {
        message: "sensor \"{analyzer}\" can't measure the residual of both \"{other}\" and \"{basin}\"",
      }
    }
  }

  for analyzer in analyzers { basin_by_analyzer[analyzer] = basin }
}

fn BasinEntry.plan(self, take backup_residual: Text?) -> BasinPlan {
  BasinPlan {
    name: @name,
    tank: @tank(),
    sensor_names: @sensors.map(name => Text(name)),
    backup_residual,
  }
}

fn BasinEntry.backup(self) -> Text? {
  given = try @backup_residual
  name = given else fail BadInput {
    message: "basin \"{@name}\" needs a sensor's name for backup_residual, and not null",
  }

  Text(name)
}

fn BasinEntry.tank(self) -> Tank {
  claim if succeeds {
    result.depth == @depth_m
      and result.baffling_factor == @baffling_factor
      and result.least_flow == @least_flow_m3h
      and if @diameter_m is some(diameter) {
        result.floor_area == contact.circle_area(diameter)
      } else {
        @length_m is some(length)
          and @width_m is some(width)
          and result.floor_area == contact.rectangle_area(length, width)
      }
  }

  floor_area = match (@length_m, @width_m, @diameter_m) {
    (some(length), some(width), none) => contact.rectangle_area(length, width)
    (none, none, some(diameter)) => contact.circle_area(diameter)
    else => fail BadInput {
      message: "basin \"{@name}\" needs either length_m and width_m, or diameter_m",
    }
  }

  Tank {
    floor_area,
    depth: @depth_m,
    baffling_factor: @baffling_factor,
    least_flow: @least_flow_m3h,
  }
}

fn plan_sensors(
  basins: [BasinPlan],
  stale_after_seconds: PerQuantity<Seconds>,
) -> Map<Text, SensorPlan> {
  var sensors = Map<Text, SensorPlan>()
  for basin in basins {
    var named = Quantity.all.map(quantity => (quantity, Text(basin.sensor_names.get(quantity))))
    if basin.backup_residual is some(backup) { named.push((:residual, backup)) }
    for (quantity, name) in named {
      if sensors.get(name) is some(known) and known.quantity != quantity {
        fail BadInput {
          message: "sensor \"{name}\" can't measure both {known.quantity.label} and {quantity.label}",
        }
      }

      sensors[name] = SensorPlan {
        quantity,
        stale_after: Duration.from_seconds(stale_after_seconds.get(quantity)),
      }
    }
  }

  sensors
}
