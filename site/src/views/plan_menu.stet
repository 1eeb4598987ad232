import icons { Icon }
import widgets/menus { Menu, MenuItem }
import ../dialogs { Replacement }
import ../document
import ../rules/plan { Plan }
import ../rules/sample { sample_plan }
import ./plan_file
import ./replacement { propose }

pub view PlanMenu() {
  <Menu class="ghost">
    view label() { <Icon name={icons.calendar_range}/>"Plan" }
    <MenuItem on.click={dialogs.open(:carry)}>"Carry forward…"</MenuItem>
    <MenuItem on.click={dialogs.open(:calendar)}>"Start and length…"</MenuItem>
    <hr/>
    <MenuItem on.click={plan_file.download()}>"Download"</MenuItem>
    <MenuItem on.click={dialogs.open(:file)}>"Open a file…"</MenuItem>
    <hr/>
    <MenuItem on.click={start_over(Plan(document.coming_monday(), 12))}>
      "Start an empty plan"
    </MenuItem>
    <MenuItem on.click={start_over(sample_plan(document.coming_monday()))}>
      "Start from the sample"
    </MenuItem>
  </Menu>
}

fn start_over(plan: Plan) {
  propose(Replacement { plan, notice: "Started over. Undo brings your plan back." })
}
