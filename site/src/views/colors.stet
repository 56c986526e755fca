// Each branch of the family has a color, which its houses and its figures share.
import ../rules/family { Family, HouseholdId }
import ../state/project

const branch_hues: List<Int> = [36, 8, 165, 215, 290, 95, 330, 190]

pub live hues = household_hues(project.settled.family)

fn household_hues(family: Family) -> Map<HouseholdId, Int> {
  var branches = Map<HouseholdId, Int>(), found = Map<HouseholdId, Int>()
  for id, _ in family.households {
    // The households at the top, and those just below them, each start a branch.
    above = family.ancestors(id)
    branch = if above.size >= 2 { above[above.size - 2] } else { id }
    found[id] = branches.get_or_insert(branch, branch_hues[branches.size % branch_hues.size])
  }

  found
}
