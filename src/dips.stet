// Descends from many starts, and keeps the ends that are worth rounding to lots.
import parallel
import ./aim { Aim }
import ./descent { Region }

// The starts take turns at how many steps they first take toward the least risk.
const calming_steps: List<Int> = [0, 0, 30, 3, 0, 10]

// Where a descent ends, and the region that it kept to.
pub data Dip { region: Region, aim: Aim, distance: F64 }

// Returns at most `count` dips: the one that the first start leads to, and then the deepest others.
pub fn deepest(regions: [Region], starts: [List<F64>], count: Size) -> List<Dip> {
  var found = List<Dip>()
  for region in regions {
    ends = parallel.filled_by(starts.size, at => {
      region.descend(region.calmed(starts[at], calming_steps[at % calming_steps.size]))
    })

    // Of the ends that are as deep as each other, this keeps the first.
    for (aim, distance) in take ends {
      if not found.any(dip => (dip.distance - distance).abs() < 1e-5) {
        found.push(Dip { region, aim, distance })
      }
    }
  }

  found[1..].sort_by(dip => dip.distance)
  found.truncate(count)
  found
}
