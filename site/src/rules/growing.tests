// Generated outlines and deadlines, for tests of any rule.
import ./build { branch, item, nothing }
import ./entry { Hundredths, Rule, Weight }
import ./outline { Edit, Outline }

pub const gems: List<Text> = ["ruby", "opal", "jade"]

// A deadline that a few dozen sample chests reach more than once, and whose exact fractions are
// short enough for a slow model to write out.
pub type Soon = Int where 1 <= it <= 12

pub type Few = Int where 0 <= it <= 2
pub type Sprout = gem(which: Few, extra: Few) | blank | picks | gives | draws

// `under` chooses among the tables that there are so far.
pub data Growth { sprout: Sprout, under: u8, weight: Few }

pub fn grown(steps: [Growth], most: Int = 20) -> Outline {
  var outline = Outline(branch("Chest", 1, :pick_one, []))
  for step in steps[..min(steps.size, most)] {
    tables = outline.chest.all().filter(entry => entry.is_table())
    weight: Weight = Hundredths.units(step.weight * 150)
    added = match step.sprout {
      :gem(which, extra) => item(gems[which], weight: weight, up_to: 1 + extra)
      :blank => nothing(weight: weight)
      :picks => branch("Pick", weight, :pick_one, [])
      :gives => branch("Bundle", weight, :give_all, [])
      :draws => branch("Draw", weight, :draw(2), [])
    }

    parent = tables[Int(step.under) % tables.size]
    outline = outline.after(:add(parent.id, added)) catch :too_deep { continue }
  }

  outline
}
