// How the tests spell a setting, as in "Alt/W1 straight".
import ./listing { NamedSetting }
import ./plan { Plan, Position, Setting }

fn spelled(switch: Str, position: Position) -> Text { "{switch} {position.name}" }

pub fn spelled_settings(plan: Plan, settings: [Setting]) -> List<Text> {
  settings.map(setting => spelled(plan.full_name(setting.switch), setting.position))
}

pub fn spelled_named_settings(settings: [NamedSetting]) -> List<Text> {
  settings.map(setting => spelled(setting.switch, setting.position))
}
