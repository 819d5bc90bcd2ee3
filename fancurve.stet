// Reads the temperature files in a sensor tree, and writes its fans' duty files.

pub module

must not panic

import ./curves
import ./layouts
import ./sensors

pub type Degrees = curves.Degrees

pub type Celsius = curves.Celsius
pub type Duty = curves.Duty
pub type Curve = curves.Curve
pub type CurveError = curves.CurveError
pub type Step = layouts.Step
pub type Sensor = layouts.Sensor
pub type Fan = layouts.Fan
pub type LayoutError = layouts.LayoutError
pub type Reading = sensors.Reading
