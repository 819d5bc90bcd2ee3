// Reads the temperature files in a sensor tree, and writes its fans' duty files.

pub module

must not panic

import ./curves

pub type Celsius = curves.Celsius
pub type Duty = curves.Duty
pub type Curve = curves.Curve
pub type CurveError = curves.CurveError
