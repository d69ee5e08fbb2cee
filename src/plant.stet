// Reads the plant's description from its JSON file.
import json { Json }
import tzdata
import unicode
import zone
import ./contact { BafflingFactor, Length, Tank }
import ./input { BadInput }
import ./quantities { Flow, PerQuantity, Quantity, RequiredCredit }

type Name = Text
  where not it.is_empty() and it == unicode.trim(it), "can't be blank or have spaces around it"

type Seconds = Int where it >= 1

data PlantFile {
  time_zone: Text,
  required_credit: RequiredCredit?,
  stale_after_seconds: PerQuantity<Seconds>,
  basins: List<BasinEntry>,
}

// A required credit of null is refused, or else it would quietly turn off the check.
PlantFile is Json { null_is_none = false }

data BasinEntry {
  name: Name,
  length_m: Length?,
  width_m: Length?,
  diameter_m: Length?,
  depth_m: Length,
  baffling_factor: BafflingFactor,
  least_flow_m3h: Flow = 0,
  backup_residual: Name??,  // some(none) is a null, which is refused
  sensors: PerQuantity<Name>,
}

pub data BasinPlan {
  name: Text,
  tank: Tank,
  sensor_names: PerQuantity<Text>,
  backup_residual: Text?,
}

pub data SensorPlan { quantity: Quantity, stale_after: Duration }

// `sensors` has every sensor that a basin names.
pub type Plant {
  pub readonly time_zone: zone.Zone,
  pub readonly required_credit: RequiredCredit?,
  pub readonly basins: List<BasinPlan>,
  pub readonly sensors: Map<Text, SensorPlan>,
}
  // Residual is measured at each basin's own outlet, so no analyzer earns twice.
  claim every j in 0..@basins.size {
    every i in 0..j {
      not @basins[i].has_analyzer(@basins[j].sensor_names.residual)
        and if @basins[j].backup_residual is some(backup) { not @basins[i].has_analyzer(backup) }
    }
  }

spec fn BasinPlan.has_analyzer(self, sensor: Text) -> Bool {
  @sensor_names.residual == sensor or @backup_residual == sensor
}

pub fn parse(text: Str) -> Plant {
  file = json.decode_strict<PlantFile>(text) catch e { fail BadInput { message: "{e}" } }
  time_zone = tzdata.load(file.time_zone) else fail BadInput {
    message: "\"{file.time_zone}\" isn't a time zone, such as America/Chicago",
  }

  if file.basins.is_empty() { fail BadInput { message: "the plant has no basins" } }

  var basins = List<BasinPlan>(), names = Set<Text>(), basin_by_residual = Map<Text, Text>()
  for entry in file.basins {
    // Every analyzer so far is in the map, so one that isn't there is new.
    invariant every basin in basins {
      basin_by_residual.has(basin.sensor_names.residual)
        and if basin.backup_residual is some(backup) { basin_by_residual.has(backup) }
    }

    // A basin that's listed twice would earn its credit twice.
    if names.has(entry.name) {
      fail BadInput { message: "basin \"{entry.name}\" is listed twice" }
    }

    backup_residual = entry.backup()
    var residuals: List<Text> = [entry.sensors.residual]
    if backup_residual is some(backup) { residuals.push(backup) }
    for residual in residuals {
      if basin_by_residual.get(residual) is some(other) {
        fail BadInput {
          message: "sensor \"{residual}\" can't measure the residual of both \"{other}\" and \"{entry.name}\"",
        }
      }
    }

    names.add(entry.name)
    for residual in residuals { basin_by_residual[residual] = entry.name }
    basins.push(BasinPlan {
      name: entry.name,
      tank: entry.tank(),
      sensor_names: entry.sensors.map(name => Text(name)),
      backup_residual,
    })
  }

  Plant { time_zone, required_credit: file.required_credit, basins, sensors: file.sensors() }
}

fn BasinEntry.backup(self) -> Text? {
  given = try @backup_residual
  name = given else fail BadInput {
    message: "basin \"{@name}\" needs a sensor's name for backup_residual, and not null",
  }

  Text(name)
}

fn BasinEntry.tank(self) -> Tank {
  claim if succeeds {
    result.depth == @depth_m
      and result.baffling_factor == @baffling_factor
      and result.least_flow == @least_flow_m3h
      and if @diameter_m is some(diameter) {
        result.floor_area == contact.circle_area(diameter)
      } else {
        @length_m is some(length)
          and @width_m is some(width)
          and result.floor_area == contact.rectangle_area(length, width)
      }
  }

  floor_area = match (@length_m, @width_m, @diameter_m) {
    (some(length), some(width), none) => contact.rectangle_area(length, width)
    (none, none, some(diameter)) => contact.circle_area(diameter)
    else => fail BadInput {
      message: "basin \"{@name}\" needs either length_m and width_m, or diameter_m",
    }
  }

  Tank {
    floor_area,
    depth: @depth_m,
    baffling_factor: @baffling_factor,
    least_flow: @least_flow_m3h,
  }
}

fn PlantFile.sensors(self) -> Map<Text, SensorPlan> {
  var sensors = Map<Text, SensorPlan>()
  for basin in @basins {
    var named = Quantity.all.map(quantity => (quantity, Text(basin.sensors.get(quantity))))
    if basin.backup() is some(backup) { named.push((:residual, backup)) }
    for (quantity, name) in named {
      if sensors.get(name) is some(known) and known.quantity != quantity {
        fail BadInput {
          message: "sensor \"{name}\" can't measure both {known.quantity.label} and {quantity.label}",
        }
      }

      sensors[name] = SensorPlan {
        quantity,
        stale_after: Duration.from_seconds(@stale_after_seconds.get(quantity)),
      }
    }
  }

  sensors
}
