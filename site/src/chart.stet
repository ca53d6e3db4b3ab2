// The numbers behind the tally's chart.
import ./rules/town { Town }

const winters_shown = 23

// The percentage of the children who were warm in each recent winter, and then who are now.
pub fn bars(town: Town) -> List<Int> {
  require town.children.size > 0
  claim result.size == min(town.winters.size, winters_shown) + 1
  claim every ago in 1..result.size {
    result[result.size - 1 - ago]
      == town.winters[town.winters.size - ago] * 100 / town.children.size
  }

  claim result[result.size - 1]
    == town.coats.count(coat => coat.place is :worn(_)) * 100 / town.children.size

  recent = town.winters[max(town.winters.size - winters_shown, 0)..]
  (recent + [town.census().worn]).map(warm => warm * 100 / town.children.size)
}

// The year of the first bar's winter. The last bar is this year's.
pub fn first_year(town: Town) -> Int { town.year - min(town.winters.size, winters_shown) }
