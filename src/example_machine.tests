pub const cup_tray = Int(Example.cup_tray)
pub const side_panels = Int(Example.side_panels)
pub const group_solenoid = Int(Example.group_solenoid)
pub const heating_element = Int(Example.element)
pub const safety_thermostat = Int(Example.thermostat)
pub const boiler_insulation = Int(Example.insulation)
pub const pressure_switch = Int(Example.pressure_switch)
