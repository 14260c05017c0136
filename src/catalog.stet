// The equipment that can be added to a rack. Each figure can be edited afterward.
import ./room { Device, Kilograms, Kind, Name, Place, Units, Watts }

pub table Model | title: Name     | kind: Kind | units: Units | kg: Kilograms | watts: Watts {
  web           | "Web server"    | :server    | 1            | 14            | 400
  database      | "Database host" | :server    | 2            | 28            | 800
  gpu           | "GPU server"    | :server    | 4            | 62            | 2400
  storage       | "Storage array" | :server    | 3            | 75            | 700
  appliance     | "Appliance"     | :server    | 1            | 6             | 150
  small_switch  | "Small switch"  | :switch    | 1            | 4             | 60
  large_switch  | "Large switch"  | :switch    | 1            | 9             | 250
  strip_16a     | "16 A strip"    | :strip     | 1            | 3             | 3600
  strip_32a     | "32 A strip"    | :strip     | 1            | 5             | 7300
}

pub fn Model.device(self, place: Place) -> Device {
  Device { kind: @kind, model: @title, place, units: @units, kg: @kg, watts: @watts }
}
