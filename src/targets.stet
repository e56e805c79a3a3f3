// The pictures that she wants to make.
import json { Json }
import ./filters { Filter }
import ./schedule { Row, TargetId }
import ./sky { Coordinates }
import ./spans { Exposure }

// Ten thousand hours is far beyond any picture, and keeps sums of these in range.
pub type Wanted = Int where 1 <= it <= 10_000 * 3600

// How many seconds she wants through one filter, and how long each exposure is.
pub data Goal { filter: Filter, wanted: Wanted, exposure: Exposure }

pub data Target { id: TargetId, name: Text, coordinates: Coordinates, goals: List<Goal> = [] }

pub Target is Json

pub fn Target.row(self, goal: Goal) -> Row { Row { target: @id, filter: goal.filter } }

pub fn Target.goal(self, filter: Filter) -> Goal? {
  @goals.first_where(goal => goal.filter == filter)
}
