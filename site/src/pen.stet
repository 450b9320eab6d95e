// Whether a drag on the grid draws or selects, and what it draws with.
import ./sheet { Content }
import ./volts { Voltage }

pub var is_drawing = false
pub var ink = Content.typed(Voltage { hundredths: 0 })

pub fn set_drawing(is_on: Bool) { @is_drawing = is_on }

pub fn set_ink(content: Content) { @ink = content }
