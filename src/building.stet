// The tower's floors, and the names and capacity of its cars.
import ./car { Capacity }
import ./floors { Floor }

pub type CarName = Text where is_word(it), "has to be letters and digits"

pub data Building {
  lowest_floor: Floor,
  top_floor: Floor,
  car_names: List<CarName>,
  capacity: Capacity,
}

fn is_word(text: Str) -> Bool {
  not text.is_empty() and text.bytes.all(byte => byte.is_letter() or byte.is_digit())
}
