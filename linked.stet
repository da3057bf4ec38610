// Keeps box, range and lasso selections consistent among charts of the same records.

pub module

import ./scale

pub type Scale = scale.Scale
pub type ScaleKind = scale.Kind
pub type ScaleError = scale.ScaleError
