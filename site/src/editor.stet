// The page's state.
import ./project { Project }
import ./version { Version }

pub var project = project.sample
var selected_id: u8 = 2

pub live shot = @project.shot
pub live plans = @project.plans()
pub live selected = @plans.first_where(plan => plan.version.id == @selected_id) else @plans.first()

pub fn is_selected(id: u8) -> Bool { @selected?.version.id == id }

pub fn select(id: u8) { @selected_id = id }

pub fn change(make_change: fn(edit Project)) { make_change(edit @project) }

pub fn change_version(id: u8, make_change: fn(edit Version)) {
  change(it => it.change_version(id, make_change))
}
