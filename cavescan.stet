// Codes a laser scanner's sweep as distances by angle, with more error allowed far away.

pub module

import ./coder/settings

pub type PartsPerMillion = settings.PartsPerMillion

pub type Allowance = settings.Allowance
