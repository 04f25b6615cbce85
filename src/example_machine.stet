// A made-up machine, which an assessor can load to try the desk before typing in a real list.
import ../share/machine { Machine, Model }
import ../share/parts { Part, PartDetails, Section }
import ../share/values { Euros }

table Example     | label: Str          | section: Section | price: Euros | minutes: Int {
  cup_tray        | "Cup tray"          | :body            | 64.00        | 3
  side_panels     | "Side panels"       | :body            | 118.00       | 8
  drip_tray       | "Drip tray"         | :body            | 47.50        | 2
  front_panel     | "Front panel"       | :body            | 142.00       | 14
  group_cover     | "Group cover"       | :brew_group      | 38.20        | 4
  shower_screen   | "Shower screen"     | :brew_group      | 7.90         | 3
  group_gasket    | "Group gasket"      | :brew_group      | 4.60         | 6
  group_solenoid  | "Group solenoid"    | :brew_group      | 54.80        | 18
  drain_plug      | "Boiler drain plug" | :boiler          | 6.40         | 25
  insulation      | "Boiler insulation" | :boiler          | 29.00        | 12
  element         | "Heating element"   | :boiler          | 126.50       | 35
  thermostat      | "Safety thermostat" | :boiler          | 21.30        | 10
  level_probe     | "Level probe"       | :boiler          | 16.75        | 7
  motor           | "Pump motor"        | :hydraulics      | 189.00       | 22
  pump            | "Rotary pump"       | :hydraulics      | 134.00       | 16
  flow_meter      | "Flow meter"        | :hydraulics      | 58.60        | 15
  steam_wand      | "Steam wand"        | :steam           | 72.00        | 6
  steam_valve     | "Steam valve"       | :steam           | 86.40        | 20
  pressure_switch | "Pressure switch"   | :electrics       | 61.90        | 17
  control_board   | "Control board"     | :electrics       | 312.00       | 24
}

table Example.behind(self) -> List<Example> {
  :side_panels or :group_cover or :level_probe => [:cup_tray]
  :front_panel or :motor                       => [:side_panels, :drip_tray]
  :drain_plug or :insulation or :pressure_switch => [:side_panels]
  :group_gasket                                => [:shower_screen]
  :group_solenoid                              => [:group_cover, :front_panel]
  :element                                     => [:drain_plug, :insulation]
  :thermostat                                  => [:insulation]
  :pump                                        => [:motor]
  :flow_meter or :control_board                => [:front_panel]
  :steam_valve                                 => [:steam_wand, :front_panel]
  else                                         => []
}

fn Example.part(self) -> Part {
  details = PartDetails {
    number: "{4_010 + Int(self) * 10}",
    name: @label,
    section: @section,
    price: @price,
    minutes: @minutes,
    behind: @behind().map(other => Int(other)),
  }

  Part { id: Int(self), details }
}

pub fn example_machine() -> Machine {
  Machine {
    model: Model { name: "Esempio Due" },
    parts: Example.all.map(example => example.part()),
    next_part_id: Example.all.size,
  }
}
