fn trip(from: Floor, to: Floor) -> Trip { Trip { from, to } }

fn Car.at(edit self, floor: Floor, activity: Activity, load: Kilograms = 0) {
  @observe(Report { floor, load, activity }, 0s)
}

// Returns a car for four, with its doors open at floor 5 and one person aboard for floor 9.
fn loaded_car() -> Car {
  var car = Car(300)
  car.at(5, :open)
  expect car.steer([trip(5, 9)], 0s) == :stop(5, :up, none)
  car.at(5, :open)
  expect car.board([trip(5, 9), trip(5, 1), trip(6, 7)]) == :up
  expect car.drop_offs == [9]
  car
}

test "a car takes passengers while it has room for one and its doors are free" {
  var car = Car(300)
  expect car.condition() == :offline
  car.at(1, :closed, 225)
  expect car.condition() == :in_service
  car.at(1, :closed, each(226, 300, 900))
  expect car.condition() == :full
  car.at(1, :blocked)
  expect car.condition() == :blocked
}

test "a car delivers its rider before it turns for a caller" {
  var car = loaded_car()
  expect car.steer([trip(4, 1)], 0s) == :stop(9, none, none)
  car.at(6, :moving(:up))
  expect car.steer([trip(4, 1)], 0s) is none
  car.at(9, :closed)
  expect car.steer([trip(4, 1)], 0s) is none
  car.at(9, :open)
  expect car.steer([trip(4, 1)], 0s) == :stop(4, :down, none)
}

test "a latecomer boards until the doors have closed on someone" {
  var car = loaded_car()
  expect car.steer([trip(5, 8)], 0s) == :stop(5, :up, none)
  car.at(5, :closed)
  expect car.steer([trip(5, 8)], 0s) == :stop(9, none, none)
}

test "a car that misses a stop comes to rest, and then goes back" {
  var car = loaded_car()
  car.at(9, :moving(:up))
  expect car.steer([], 0s) == :idle
  car.at(10, :closed)
  expect car.steer([], 0s) == :stop(9, none, none)
}

test "a car that comes back online is given its stop again" {
  var car = loaded_car()
  expect car.steer([], 0s) == :stop(9, none, none)
  car.go_offline()
  expect car.steer([], 0s) is none
  car.at(7, :closed)
  expect car.steer([], 0s) == :stop(9, none, none)
}

test "room is limited by both the load and the count of riders" {
  var car = loaded_car()
  expect car.plan([]).room == 3
  car.at(5, :open, 200)
  expect car.plan([]).room == 1
}
