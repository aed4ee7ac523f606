// dispatcher --top-floor N --keypads ADDRESS --cars ADDRESS --office ADDRESS CAR...
import cli
import io
import net
import sockets
import ./building { Building, CarName }
import ./car { Capacity }
import ./floors { Floor }
import ./links { Links }
import ./tower { Tower }
import ./worker { Worker }

// Assigns a tower's elevators to the calls from its keypads.
data Options {
  car_names: List<CarName>,  // the name of each car, such as A B C
  top_floor: Floor,
  lowest_floor: Floor = 1,
  capacity: Capacity = 630,  // the rated load of each car
  keypads: net.Address,      // where keypads connect
  cars: net.Address,         // where cars connect
  office: net.Address,       // where the office connects, to reserve cars and lock floors
}
  where lowest_floor < top_floor, "--top-floor has to be above --lowest-floor",
    not car_names.is_empty(), "name at least one car",
    Set.of(car_names).size == car_names.size, "two cars have the same name"

Options is cli.Cli { car_names as "CAR", capacity as "--capacity KG" }

fn listen(options: Options) -> Links {
  var links = Links()
  links.listen(:keypad, options.keypads)
  links.listen(:car, options.cars)
  links.listen(:office, options.office)
  links
}

fn serve(edit worker: Worker, signals: sockets.SignalQueue) -> u8 {
  Log.line("taking calls")
  ending = worker.run(signals)
  worker.log_undelivered()
  worker.disconnect()
  io.write_stdout(worker.tower.wait_report()) catch e {
    return io.report(3, "dispatcher: the report was lost: {e}")
  }

  match ending {
    :delivered => 0
    :abandoned => io.report(1, "dispatcher: people may still be aboard")
  }
}

fn main() -> u8 {
  options = cli.read<Options>("dispatcher") catch e { return cli.report(e) }
  links = listen(options) catch e { return io.report(2, "dispatcher: {e}") }
  Options { car_names, lowest_floor, top_floor, capacity, .. } = options
  building = Building { lowest_floor, top_floor, car_names, capacity }
  var worker = Worker(building, Tower(car_names.size, capacity), links)
  sockets.receive_signals([:term, :int, :hup], signals => serve(edit worker, signals))
}
