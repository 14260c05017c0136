// The equipment that can be added to a rack. Each figure can be edited afterward.
import ./room { Cable, Device, Kilograms, Kind, Name, Place, Sockets, Units, Watts }

pub table Model | title: Name | kind: Kind | units: Units | kg: Kilograms | watts: Watts
    | sockets: Sockets | cords: Int {
  web          | "Web server"   | :server | 1 | 14 | 400  | 0  | 2
  database     | "Database"     | :server | 2 | 28 | 800  | 0  | 2
  gpu          | "GPU server"   | :server | 4 | 62 | 2400 | 0  | 2
  storage      | "Disk array"   | :server | 3 | 75 | 700  | 0  | 2
  appliance    | "Appliance"    | :server | 1 | 6  | 150  | 0  | 1
  small_switch | "Small switch" | :switch | 1 | 4  | 60   | 24 | 1
  large_switch | "Large switch" | :switch | 1 | 9  | 250  | 48 | 2
  strip_16a    | "16 A strip"   | :strip  | 1 | 3  | 3600 | 8  | 1
  strip_32a    | "32 A strip"   | :strip  | 1 | 5  | 7300 | 24 | 1
}

// A new device comes with its cables, none of which is plugged in.
pub fn Model.device(self, place: Place) -> Device {
  cable = Cable { cm: 200 }
  Device {
    kind: @kind,
    model: @title,
    place,
    units: @units,
    kg: @kg,
    watts: @watts,
    sockets: @sockets,
    first_cord: cable,
    second_cord: if @cords == 2 { cable } else { none },
    network: if @kind is :server { cable } else { none },
  }
}
