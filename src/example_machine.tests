pub const cup_tray = Int(Example.cup_tray)
pub const side_panels = Int(Example.side_panels)
pub const group_solenoid = Int(Example.group_solenoid)
pub const heating_element = Int(Example.element)
pub const safety_thermostat = Int(Example.thermostat)
pub const boiler_insulation = Int(Example.insulation)
pub const pressure_switch = Int(Example.pressure_switch)
pub const pump_motor = Int(Example.motor)
pub const rotary_pump = Int(Example.pump)
pub const steam_wand = Int(Example.steam_wand)
pub const steam_valve = Int(Example.steam_valve)
pub const level_probe = Int(Example.level_probe)
