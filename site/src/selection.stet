// The version that's selected in this tab. If it's removed, the first one stands in.
import ./open_shot
import ./version

var id: u8 = version.vertical.id

pub live plan = open_shot.plans.first_where(it => it.version.id == @id) else open_shot.plans[0]

pub fn is_selected(version_id: u8) -> Bool { @plan.version.id == version_id }

pub fn select(version_id: u8) { @id = version_id }
