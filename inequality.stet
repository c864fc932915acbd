// Measures how unevenly something is spread, with Lorenz curves and the Gini and Theil indexes.

pub module

import ./fraction

pub type Fraction = fraction.Fraction
