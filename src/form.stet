// The form that edits the name and figures of a rack, a feed or a device.
import unicode
import ./edits
import ./plan { Plan, Refusal }
import ./room { Cable, Device, Feed, Name, Rack, Room, max_kg, max_sockets, max_units, max_watts }

pub type Subject = rack(Size) | feed(Name) | device(Name)

pub table Field | label: Str {
  name          | "Name"
  model         | "Model"
  units         | "Height (U)"
  kg            | "Weight (kg)"
  watts         | "Draw (W)"
  cords         | "Power cords"
  outlets       | "Outlets"
  ports         | "Ports"
  limit_kg      | "Weight limit (kg)"
  limit_watts   | "Power limit (W)"
  upstream      | "Fed from"
}

// `entries` has what's typed in each field, in the order that they're shown.
pub data Form { subject: Subject, entries: Map<Field, Text>, error: Text = "" }

pub fn Form.new(built: Room, subject: Subject) -> Form {
  entries = match subject {
    :rack(position) => rack_entries(built.racks[position])
    :feed(name) => feed_entries(name, built.feeds[name])
    :device(name) => device_entries(name, built.devices[name])
  }

  Form { subject, entries: Map.of_pairs(entries) }
}

fn rack_entries(rack: Rack) -> List<(Field, Text)> {
  [
    (:name, rack.name),
    (:units, "{rack.units}"),
    (:limit_kg, "{rack.limit_kg}"),
    (:limit_watts, "{rack.limit_watts}"),
  ]
}

fn feed_entries(name: Name, feed: Feed) -> List<(Field, Text)> {
  [(:name, name), (:limit_watts, "{feed.limit_watts}"), (:upstream, "{feed.upstream else ""}")]
}

fn device_entries(name: Name, device: Device) -> List<(Field, Text)> {
  var entries: List<(Field, Text)> = [
    (:name, name),
    (:model, device.model),
    (:units, "{device.units}"),
    (:kg, "{device.kg}"),
  ]
  (watts, sockets) = ("{device.watts}", "{device.sockets}")
  cords = if device.second_cord is none { "1" } else { "2" }
  match device.kind {
    :server => entries.append([(:watts, watts), (:cords, cords)])
    :switch => entries.append([(:watts, watts), (:cords, cords), (:ports, sockets)])
    :strip => entries.append([(:limit_watts, watts), (:outlets, sockets)])
  }

  entries
}

// Returns the plan with the form's entries, or fails with the first that's wrong.
pub fn Form.applied_to(self, current: Plan) -> Plan {
  name = @name_in(:name)
  match @subject {
    :rack(position) => edits.set_rack(current, position, @read_rack(name))
    :feed(old_name) => edits.rename(edits.set_feed(current, old_name, @read_feed()), old_name, name)
    :device(old_name) => {
      device = @read_device(current.room.devices[old_name])
      edits.rename(edits.set_device(current, old_name, device), old_name, name)
    }
  }
}

fn Form.read_rack(self, name: Name) -> Rack {
  Rack {
    name,
    units: @number_in(:units, 1, max_units),
    limit_kg: @number_in(:limit_kg, 0, max_kg),
    limit_watts: @number_in(:limit_watts, 0, max_watts),
  }
}

fn Form.read_feed(self) -> Feed {
  upstream: Name? = if @entries[:upstream].is_blank() { none } else { @name_in(:upstream) }
  Feed { limit_watts: @number_in(:limit_watts, 0, max_watts), upstream }
}

fn Form.read_device(self, take device: Device) -> Device {
  device.model = @name_in(:model)
  device.units = @number_in(:units, 1, max_units)
  device.kg = @number_in(:kg, 0, max_kg)
  if device.kind is :strip {
    device.watts = @number_in(:limit_watts, 0, max_watts)
    device.sockets = @number_in(:outlets, 0, max_sockets)
    return device
  }

  device.watts = @number_in(:watts, 0, max_watts)
  if @number_in(:cords, 1, 2) == 1 {
    device.second_cord = none
  } else if device.second_cord is none {
    device.second_cord = Cable { cm: device.first_cord.cm }
  }

  if device.kind is :switch { device.sockets = @number_in(:ports, 0, max_sockets) }
  device
}

pub fn Form.name_in(self, field: Field) -> Name {
  Name.of(unicode.trim(@entries[field]))
    else fail Refusal { reason: "{field.label} must be 1 to 24 printable characters." }
}

fn Form.number_in(self, field: Field, low: Int, high: Int) -> Int {
  claim if succeeds { low <= result <= high }

  if @entries[field].trim().to_int() is some(number) and low <= number <= high { return number }
  fail Refusal { reason: "{field.label} must be a whole number from {low} to {high}." }
}
