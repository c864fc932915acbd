// Measures how unevenly something is spread, with Lorenz curves and the Gini and Theil indexes.

pub module

import ./brackets
import ./curve
import ./fraction
import ./groups
import ./population
import ./problem

pub type Row = population.Row
pub type FloatRow = population.FloatRow
pub type Population = population.Population
pub type Curve = curve.Curve
pub type Point = curve.Point
pub type Ranking = curve.Ranking
pub type Crossing = curve.Crossing
pub type Split = groups.Split
pub type Group = groups.Group
pub type GiniParts = groups.GiniParts
pub type TheilParts = groups.TheilParts
pub type Band = population.Band
pub type GroupShare = population.GroupShare
pub type Bracket = brackets.Bracket
pub type Brackets = brackets.Brackets
pub type Bounds = brackets.Bounds
pub type TheilBounds = brackets.TheilBounds
pub type PercentileBounds = brackets.PercentileBounds
pub type PercentBounds = brackets.PercentBounds
pub type Fraction = fraction.Fraction
pub type Problem = problem.Problem
