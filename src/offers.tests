import random
import ./model
import ./random_room { random_room }

test "the first offer is the nearest socket, unless one in the rack gives redundancy" (seed: Int) {
  var rng = random.new(seed)
  built = random_room(edit rng)
  for name, device in built.devices {
    for jack in Jack.all {
      if device.cable(jack) is none { continue }
      sockets = sockets_for(built, name, jack)
      better = sockets.filter(target => {
        var plugged = copy device
        plugged.set_cable(jack, Cable { cm: 1, to: target })
        built.devices.get(target) is some(strip)
          and strip.kind is :strip
          and strip.place.rack == device.place.rack
          and model.survives_any_loss(built, plugged)
      })

      expect first_offer(built, name, jack) == (better + sockets).first()
    }
  }
}
